// Works out how many animals there were, from several helpers' sightings of one kind at one gate.
//
// A sighting is of animals that its helper hasn't reported yet. Those that others reported at most
// 10 seconds ago come first, and then any that were reported in the same run. The rest are new.
//
// A *run* is a series of sightings with nothing between them to suggest that the later ones are of
// other animals, however far apart they are. traffic.stet says what ends one.
import ./handover { max_clock_gap }

// Animals that one helper reported at one moment.
pub data Batch { helper: Str, at: Moment, heads: Int }

// Animals whose latest report is the same. When another helper reports some, those move to a new
// lot, whose `earlier` is the number of this one.
data Lot { batch: Batch, earlier: LotNumber? = none }

// Lots are numbered from 0, in the order of time.
type LotNumber = Int

// Where to start looking for a match, among the recent lots and among those of this run.
data Bookmarks { recent: LotNumber = 0, in_run: LotNumber = 0 }

pub type Matcher {
  lots: List<Lot> = [],
  first: Bookmarks = Bookmarks {},
  reached: Map<Str, Bookmarks> = Map(),  // how far each helper has looked, so no lot is tried again
}

pub fn Matcher.new() -> Matcher { Matcher {} }

// From now on, the animals so far are matched only while they're recent.
pub fn Matcher.end_run(edit self) { @first.in_run = @lots.size }

// Takes the next sighting in time, and returns how many of its animals are new.
pub fn Matcher.add(edit self, batch: Batch) -> Int {
  from batch

  while @lots.get(@first.recent) is some(lot) and batch.at - lot.batch.at > max_clock_gap {
    @first.recent += 1
  }

  edit reached = @reached.get_or_insert(batch.helper, Bookmarks {})
  var rest = batch
  reached.recent = match_from(edit @lots, max(reached.recent, @first.recent), edit rest)
  reached.in_run = match_from(edit @lots, max(reached.in_run, @first.in_run), edit rest)
  if rest.heads > 0 { @lots.push(Lot { batch: rest }) }
  rest.heads
}

// Takes the animals that are matched off a batch's heads, and returns where to go on next time.
// The oldest are matched first, which leaves the others for this helper's next sighting.
fn match_from(edit lots: List<Lot>, first: LotNumber, edit batch: Batch) -> LotNumber {
  from batch

  var number = first
  while batch.heads > 0 and number < lots.size {
    if lots[number].batch.heads == 0 or has_reported(lots, number, batch.helper) {
      number += 1
      continue
    }

    heads = min(lots[number].batch.heads, batch.heads)
    lots[number].batch.heads -= heads
    batch.heads -= heads
    lots.push(Lot { batch: Batch { ..batch, heads }, earlier: number })
  }

  number
}

fn has_reported(lots: [Lot], lot: LotNumber, helper: Str) -> Bool {
  var next: LotNumber? = lot
  while next is some(number) {
    if lots[number].batch.helper == helper { return true }
    next = lots[number].earlier
  }

  false
}
