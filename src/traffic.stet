// Counts the animals that go into one pen and those that leave it, by README.md's rules for
// left-over strays. This decides which sightings may be of the same animals, and matching.stet then
// pairs them up. Every index here is an entry's in the timeline.
import ./matching { Batch, Matcher }
import ./reports { Kind, ReportId }

// A sighting at one of the pen's gates, with the report that began its shift.
pub data Passage { index: Int, gate: Str, shift: read ReportId?, batch: Batch }

// What has been seen at a pen's gates. It stays with the pen when the animals are merged away.
pub type Traffic {
  flows: Map<Kind, Flow> = Map(),
  last_merged_away: Int? = none,
  last_refilled: Int? = none,
}

// The sightings of one kind, going either way.
type Flow { lanes: List<Lane> = [], last_in: Int? = none, last_out: Int? = none }

// The sightings of one kind at one gate, with the index and the shift of the latest.
type Lane { gate: Str, index: Int, shift: read ReportId?, matcher: Matcher = Matcher() }

pub fn Traffic.new() -> Traffic { Traffic {} }

// Returns how many of the animals that go in are new.
pub fn Traffic.count_going_in(edit self, kind: Kind, passage: Passage) -> Int {
  from passage

  edit flow = @flows.get_or_insert(kind, Flow {})
  flow.last_in = passage.index
  last_out = flow.last_out
  edit lane = flow.find_or_start_lane(passage)

  // An animal that's seen on both sides of a change of shift counts twice, however soon. So does
  // one that's seen on both sides of the pen's being merged away, since it may be in either pen.
  if lane.shift != passage.shift or lane.is_older_than(@last_merged_away) {
    lane.matcher = Matcher()
  } else if lane.is_older_than(last_out) {
    lane.matcher.end_run()
  }

  lane.add(passage)
}

// Returns how many of the strays that leave are new.
pub fn Traffic.count_leaving(edit self, kind: Kind, passage: Passage) -> Int {
  from passage

  edit flow = @flows.get_or_insert(kind, Flow {})
  flow.last_out = passage.index
  last_in = flow.last_in
  edit lane = flow.find_or_start_lane(passage)

  // These only end the run, so a stray that's seen on both sides within 10 seconds counts once.
  if lane.shift != passage.shift
      or lane.is_older_than(@last_merged_away)
      or lane.is_older_than(last_in)
      or lane.is_older_than(@last_refilled) {
    lane.matcher.end_run()
  }

  lane.add(passage)
}

// Animals that aren't strays here aren't counted as they leave, but they still go the other way.
pub fn Traffic.note_leaving(edit self, kind: Kind, index: Int) {
  if edit @flows.get(kind) is some(flow) { flow.last_out = index }
}

pub fn Traffic.note_merged_away(edit self, index: Int) { @last_merged_away = index }

// A merger into the pen, or a whole recount of it, may bring in animals of any kind.
pub fn Traffic.note_refilled(edit self, index: Int) { @last_refilled = index }

fn Flow.find_or_start_lane(edit self, passage: Passage) -> edit Lane {
  from passage

  if not @lanes.any(lane => lane.gate == passage.gate) {
    @lanes.push(Lane { gate: passage.gate, index: passage.index, shift: passage.shift })
  }

  @lanes.first_where(lane => lane.gate == passage.gate) else panic("it was just added")
}

// Whether the entry at an index, if there is one, came after the lane's latest sighting.
fn Lane.is_older_than(self, index: Int?) -> Bool { index is some(other) and @index < other }

fn Lane.add(edit self, passage: Passage) -> Int {
  from passage

  (@index, @shift) = (passage.index, passage.shift)
  @matcher.add(passage.batch)
}
