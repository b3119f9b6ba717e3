// What helpers report, in the form that's saved.

pub const max_name_size = 32

// The name of a helper, an earmark, a gate or a pen. It may have letters such as á, č and ŋ.
pub type Name = Text where is_name(it), "must be 1 to 32 bytes of letters, digits, - and _"

fn is_name(text: Str) -> Bool {
  1 <= text.size <= max_name_size
    and text.bytes.all(b => b >= 128 or b.is_letter() or b.is_digit() or b == '-' or b == '_')
    and not text.char_list().any(c => c.is_unsafe_to_print())
}

expect Name.of("Áilu-2") is not none
expect Name.of(each("", "a b", "a=b", "a/b", "a\n", "a".repeat(33))) is none

pub type Age = calf | yearling | adult
pub type Sex = female | male

// All that a helper can tell about an animal. Two animals of one kind can't be told apart.
pub data Kind { earmark: Name, age: Age, sex: Sex }

pub fn Kind.words(self) -> Text { "{@earmark} {@age.name} {@sex.name}" }

// How many animals one report is about.
pub type Heads = Int where 1 <= it <= 10_000

// How many animals a recount finds in a pen.
pub type PenHeads = Int where 0 <= it <= 100_000

// A handheld numbers its own reports, and resends a report under the same number.
pub type ReportNumber = Int where it >= 1
pub data ReportId { helper: Name, number: ReportNumber }

pub fn ReportId.words(self) -> Text { "{@helper}/{@number}" }

// Where animals were reported. A recount stands in for a gate.
pub type Source = gate(Name) | recount(ReportId)

pub fn Source.words(self) -> Text {
  match self {
    :gate(name) => name
    :recount(id) => id.words()
  }
}

// The helpers who watch a gate together. Each has a line on the board for as long as the roundup
// lasts, so the limit keeps one report from adding hundreds.
pub type Crew = List<Name> where 1 <= it.size <= 4

pub type Event =
  | pass(gate: Name, kind: Kind, heads: Heads)  // Animals went through a gate.
  | merge(from: Name, into: Name)  // One pen was emptied into another.
  | shift(gate: Name, crew: Crew)  // These helpers took over a gate, and count afresh.
  | recount(pen: Name, heads: PenHeads)  // A pen held this many animals.
  | part(recount: ReportNumber, kind: Kind, heads: Heads)  // So many of those were of one kind.

// `at` is when it happened, which may be long before the server hears of it. A part belongs to the
// same helper's recount, and goes by that one's time.
pub data Observation { at: Moment, event: Event }

// Replaces an observation, or takes it back if there's no replacement. `at` is when the correction
// was made.
pub data Correction { at: Moment, target: ReportId, replacement: Observation? }

pub type Report = observation(Observation) | correction(Correction)

// The latest time that the report mentions.
pub fn Report.latest_time(self) -> Moment {
  match self {
    :observation(observation) => observation.at
    :correction(correction) => max(correction.at, correction.replacement?.at else correction.at)
  }
}
