// Works out the pens from all of the reports, taken in the order that things happened. Nothing
// carries over from one replay to the next, so a late report falls into its place like any other.
import ./corral { Corral }
import ./layout { Gate, Layout, outside }
import ./reports { Heads, Kind, Name, ReportId }
import ./roster { has_shifts, sort_into_shifts }
import ./shift { Shift }
import ./timeline { Timeline }

pub data Roundup { corral: Corral, shifts: List<Shift> }

// Something that happens to the pens.
data Step { at: Moment, id: ReportId, action: Action }

type Action =
  | move(Gate, Kind, Heads)
  | merge(from: Name, into: Name)
  | dispute(name: Name, gate: Gate)

// How much the total grows when animals pass a gate, which is 0 for a gate between two pens.
pub spec fn gain_at(gate: Gate, heads: Int) -> Int {
  (if gate.from == outside { heads } else { 0 }) - (if gate.to == outside { heads } else { 0 })
}

spec fn Step.gain(self) -> Int {
  if @action is :move(gate, _, heads) { gain_at(gate, heads) } else { 0 }
}

pub spec fn gain_in(layout: Layout, shift: Shift) -> Int {
  gate = layout.gates.get(shift.gate) else return 0
  gain_at(gate, shift.counted_heads())
}

// The layout has to have every gate that the timeline names.
pub fn replay(layout: Layout, take timeline: Timeline) -> Roundup {
  // The total is what came in less what went out, by one helper's tally for each shift. No move
  // between pens and no merger has any part in it.
  claim result.corral.sum_of_pens() == result.shifts.sum(shift => gain_in(layout, shift))
  claim has_shifts(old timeline, result.shifts)

  var steps = mergers(timeline)
  shifts = sort_into_shifts(timeline)
  for done, shift in shifts {
    invariant steps.sum(step => step.gain()) == shifts[..done].sum(each => gain_in(layout, each))

    gate = layout.gates.get(shift.gate) else panic("an observation's gate is in the layout")
    steps.append(moves(shift, gate))
    steps.append(disputes(shift, gate))
  }

  Roundup { corral: run(steps), shifts }
}

fn mergers(timeline: Timeline) -> List<Step> {
  claim result.sum(step => step.gain()) == 0

  var steps = List<Step>()
  for (id, observation) in timeline.entries {
    if observation.event is :merge(from, into) {
      steps.push(Step { at: observation.at, id, action: :merge(from, into) })
    }
  }

  steps
}

fn moves(shift: Shift, gate: Gate) -> List<Step> {
  claim result.sum(step => step.gain()) == gain_at(gate, shift.counted_heads())

  tally = shift.counted() else return []
  tally.sightings.map(seen => Step {
    at: seen.at,
    id: seen.id,
    action: :move(gate, seen.kind, seen.heads),
  })
}

// Any sighting of a disputed kind may be the wrong one, whether or not its tally is counted. Each
// is a step of its own, so that the dispute follows those animals through later mergers.
fn disputes(shift: Shift, gate: Gate) -> List<Step> {
  claim result.sum(step => step.gain()) == 0

  var steps = List<Step>()
  for tally in shift.tallies {
    for seen in tally.sightings {
      if shift.disputes(seen.kind) {
        steps.push(Step { at: seen.at, id: seen.id, action: :dispute(shift.gate, gate) })
      }
    }
  }

  steps
}

fn run(take steps: List<Step>) -> Corral {
  claim result.sum_of_pens() == (old steps).sum(step => step.gain())

  steps.sort_by(step => (step.at, step.id.helper[..], step.id.number))
  var corral = Corral()
  for done, step in steps {
    invariant corral.sum_of_pens() == steps[..done].sum(each => each.gain())

    match step.action {
      :move(gate, kind, heads) => corral.move(gate.from, gate.to, kind, heads)
      :merge(from, into) => corral.merge(from, into)
      :dispute(name, gate) => {
        corral.dispute(gate.from, name)
        corral.dispute(gate.to, name)
      }
    }
  }

  corral
}
