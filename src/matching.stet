// Works out how many animals there were, from several helpers' sightings of one kind at one gate.
//
// A sighting is of animals that its helper hasn't reported yet. Those that others reported at most
// 10 seconds ago come first, and then any that were reported in the same run. The rest are new.
import ./handover { max_clock_gap }

pub data Seen { helper: Str, at: Moment, heads: Int }

// Animals whose latest report is the same. When another helper reports some, those move to a new
// lot, whose `earlier` is the place of this one.
data Lot { seen: Seen, earlier: Int? = none }

// Where to start looking in the list of lots.
data Places { recent: Int = 0, in_run: Int = 0 }

pub type Matcher {
  lots: List<Lot> = [],  // in the order of time
  run_start: Int = -1,
  first: Places = Places {},
  reached: Map<Str, Places> = Map(),  // how far each helper has looked, so no lot is tried again
}

pub fn Matcher.new() -> Matcher { Matcher {} }

// Takes the next sighting in time, and returns how many of its animals are new. `run_start` is the
// place in the timeline of whatever last ended a run.
pub fn Matcher.add(edit self, seen: Seen, run_start: Int) -> Int {
  from seen

  if run_start != @run_start { (@run_start, @first.in_run) = (run_start, @lots.size) }
  while @lots.get(@first.recent) is some(lot) and seen.at - lot.seen.at > max_clock_gap {
    @first.recent += 1
  }

  edit reached = @reached.get_or_insert(seen.helper, Places {})
  var rest = seen
  reached.recent = match_from(edit @lots, max(reached.recent, @first.recent), edit rest)
  reached.in_run = match_from(edit @lots, max(reached.in_run, @first.in_run), edit rest)
  if rest.heads > 0 { @lots.push(Lot { seen: rest }) }
  rest.heads
}

// Takes the animals that are matched off a sighting's heads, and returns where to go on next time.
// The oldest are matched first, which leaves the others for this helper's next sighting.
fn match_from(edit lots: List<Lot>, first: Int, edit seen: Seen) -> Int {
  from seen

  var place = first
  while seen.heads > 0 and place < lots.size {
    if lots[place].seen.heads == 0 or has_reported(lots, place, seen.helper) {
      place += 1
      continue
    }

    heads = min(lots[place].seen.heads, seen.heads)
    lots[place].seen.heads -= heads
    seen.heads -= heads
    lots.push(Lot { seen: Seen { ..seen, heads }, earlier: place })
  }

  place
}

fn has_reported(lots: [Lot], place: Int, helper: Str) -> Bool {
  var next: Int? = place
  while next is some(at) {
    if lots[at].seen.helper == helper { return true }
    next = lots[at].earlier
  }

  false
}
