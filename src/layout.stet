// The corral's pens and gates, and which family owns what. The operator writes it as a JSON file.
import json { Json }
import ./refusal { Refusal }
import ./reports { Kind, Name, Report }

// The open range, where animals come from and are released to. It isn't a pen, and isn't counted.
pub const outside: Name = "outside"

// A gate leads one way, and each end is a pen or `outside`.
pub data Gate is Json { from: Name, to: Name }

pub data Layout is Json {
  earmarks: Map<Name, Name>,  // the family that owns each earmark
  working_pens: List<Name>,
  family_pens: Map<Name, Name>,  // the family that each pen is for
  gates: Map<Name, Gate>,
}

pub fn Layout.pens(self) -> List<Name> { @working_pens + @family_pens.keys() }

fn Layout.has_pen(self, name: Name) -> Bool { @family_pens.has(name) or @working_pens.has(name) }

// Whether a pen is a family's, and an animal isn't.
pub fn Layout.is_stray(self, pen: Name, kind: Kind) -> Bool {
  @family_pens.get(pen) is some(family) and @earmarks.get(kind.earmark) != family
}

// Describes the first mistake in the layout, if it has one.
pub fn Layout.mistake(self) -> LogLine? {
  if @has_pen(outside) { return "a pen can't be called {outside}" }

  var seen = Set<Name>()
  for pen in @pens() {
    if not seen.add(pen) { return "the pen {pen} is listed twice" }
  }

  for pen, family in @family_pens {
    if not @earmarks.any((_, owner) => owner == family) {
      return "the pen {pen} is for the family {family}, which has no earmark"
    }
  }

  for name, gate in @gates {
    if gate.from == gate.to { return "the gate {name} leads back to where it starts" }
    for end in [gate.from, gate.to] {
      if end != outside and not @has_pen(end) {
        return "the gate {name} names {end}, which isn't a pen"
      }
    }
  }

  none
}

// Says why a report can't be about this corral. Any earmark is allowed, since an animal
// that strayed from another district has to be counted too.
pub fn Layout.refusal(self, report: Report) -> Refusal? {
  event = match report {
    :observation(observation) => observation.event
    :correction(correction) => try correction.replacement?.event
  }

  match event {
    :pass(gate, _, _) | :shift(gate, _) => if @gates.has(gate) { none } else { :no_such_gate }
    :merge(from, into) => if @has_pen(from) and @has_pen(into) { none } else { :no_such_pen }
    :recount(pen, _) => if @has_pen(pen) { none } else { :no_such_pen }
    :part(_, _, _) => none
  }
}
