// Works out how many animals there were, from several helpers' sightings of one kind at one gate.
//
// The sightings fall into runs, and in each run the helper who saw the most is believed. But what
// two helpers report at most 10 seconds apart is the same animals, so it all goes in the run of the
// first report, even if that run has ended.
import ./handover { max_clock_gap }

pub data Seen { helper: Str, at: Moment, heads: Int }

// Animals that have all been reported by the same helpers. `run` is a place in the list of runs.
data Lot { heads: Int, last_seen: Moment, run: Int }

// The animals are numbered in the order that they were first reported.
pub type Matcher {
  lots: Map<Int, Lot> = Map(),     // by the number of their first animal
  oldest: Int = 0,                 // The animals before this one can no longer be matched.
  reached: Map<Str, Int> = Map(),  // the first animal that each helper may not have reported
  runs: List<Run> = [],
}

pub fn Matcher.new() -> Matcher { Matcher {} }

// Takes the next sighting in time, and returns how many animals it adds. `run_start` is the place
// in the timeline of whatever last ended a run.
pub fn Matcher.add(edit self, seen: Seen, run_start: Int) -> Int {
  from seen

  if @runs.last()?.start != run_start { @runs.push(Run { start: run_start }) }
  while @lots.get(@oldest) is some(lot) and lot.is_too_old_for(seen) {
    after = @oldest + lot.heads
    @lots.swap_remove(@oldest)
    @oldest = after
  }

  // The oldest are matched first, which leaves the others for this helper's next sighting.
  edit next = @reached.get_or_insert(seen.helper, 0)
  next = max(next, @oldest)
  var unmatched = seen.heads, added = 0
  while unmatched > 0 {
    edit lot =
      @lots.get_or_insert(next, Lot { heads: unmatched, last_seen: seen.at, run: @runs.size - 1 })
    if lot.is_too_old_for(seen) {
      next += lot.heads
      continue
    }

    rest = Lot { ..lot, heads: lot.heads - unmatched }
    lot.heads = min(lot.heads, unmatched)
    lot.last_seen = seen.at
    added += @runs[lot.run].add(seen.helper, lot.heads)
    unmatched -= lot.heads
    next += lot.heads
    if rest.heads > 0 { @lots[next] = rest }
  }

  added
}

fn Lot.is_too_old_for(self, seen: Seen) -> Bool { seen.at - @last_seen > max_clock_gap }

// How many animals each helper has seen in a run, and the most that any has.
type Run { start: Int, sums: Map<Str, Int> = Map(), most: Int = 0 }

// Returns how many of these animals no other helper has already reported.
fn Run.add(edit self, helper: Str, heads: Int) -> Int {
  from helper

  edit sum = @sums.get_or_insert(helper, 0)
  sum += heads
  added = max(sum - @most, 0)
  @most += added
  added
}
