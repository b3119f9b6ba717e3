// Two helpers' clocks can put one animal on both sides of a change of shift, and it then counts in
// both. The reports can't settle whether it was one animal or two, so such sightings are in doubt.
// Each is called a *double*, and the later of two is also a *repeat*.
import ./doubts { Doubt, Doubts }
import ./reports { Kind, Name, ReportId }
import ./roster { Roster, shift_at }
import ./timeline { Entry, Timeline }

part proofs/handover

// How far apart two helpers' clocks may put one animal.
pub const max_clock_gap = 10s

spec fn may_be_one_animal(timeline: Timeline, a: Entry, b: Entry) -> Bool {
  a.1.event is :pass(gate, kind, _)
    and b.1.event is :pass(its_gate, its_kind, _)
    and its_gate == gate
    and its_kind == kind
    and a.0.helper != b.0.helper
    and shift_at(timeline, gate, a.1.at) != shift_at(timeline, gate, b.1.at)
    and a.1.at - b.1.at <= max_clock_gap
    and b.1.at - a.1.at <= max_clock_gap
}

pub spec fn may_count_twice(timeline: Timeline, entry: Entry) -> Bool {
  opaque

  any other in timeline.entries { may_be_one_animal(timeline, entry, other) }
}

pub spec fn are_doubles(timeline: Timeline, doubts: Doubts) -> Bool {
  every entry in timeline.entries { doubts.has(entry.0) == may_count_twice(timeline, entry) }
}

// Whether a sighting is the later of two that may be of one animal.
spec fn may_be_a_repeat(timeline: Timeline, entry: Entry) -> Bool {
  opaque

  any other in timeline.entries {
    may_be_one_animal(timeline, entry, other) and other.1.at < entry.1.at
  }
}

// A sighting that may turn out to be a double, with its index in the timeline and the report that
// began its shift.
data Candidate { index: Int, shift: read ReportId?, helper: Str, at: Moment }

// The sightings of each kind at each gate, in the order of time.
type Groups = Map<(Name, Kind), List<Candidate>>

pub fn find_doubles(timeline: Timeline, roster: Roster) -> Doubts {
  proved require roster.covers(timeline, timeline.entries.size)
  claim are_doubles(timeline, result)
  claim every entry in timeline.entries {
    is_repeat(result, entry.0) == may_be_a_repeat(timeline, entry)
  }

  marks = mark_pairs(timeline, group_sightings(timeline, roster))
  var doubles = Map<ReportId, Doubt>()
  doubles.reserve(marks.count_paired())
  for index, (id, observation) in timeline.entries {
    invariant every i, entry in timeline.entries {
      doubles.has(entry.0) == (i < index and may_count_twice(timeline, entry))
    }

    invariant every i, entry in timeline.entries {
      is_repeat(doubles, entry.0) == (i < index and may_be_a_repeat(timeline, entry))
    }

    if marks.is_paired(index) and observation.event is :pass(gate, _, _) {
      doubles[id] = Doubt { source: :gate(gate), reason: :twice(marks.is_later[index]) }
    }
  }

  doubles
}

pub fn is_repeat(doubles: Doubts, id: ReportId) -> Bool {
  doubles.get(id)?.reason is some(:twice(true))
}

// For each of the timeline's entries, whether it's the earlier of some pair, and whether the later.
data Marks { is_earlier: List<Bool>, is_later: List<Bool> }

fn Marks.is_paired(self, index: Int) -> Bool { @is_earlier[index] or @is_later[index] }

fn Marks.count_paired(self) -> Size {
  var count = 0
  for index in 0..@is_later.size {
    if @is_paired(index) { count += 1 }
  }

  count
}

fn mark_pairs(timeline: Timeline, groups: Groups) -> Marks {
  proved require are_grouped(timeline, timeline.entries.size, groups)
  claim result.is_earlier.size == result.is_later.size == timeline.entries.size
  claim every i, entry in timeline.entries {
    result.is_paired(i) == may_count_twice(timeline, entry)
  }

  claim every i, entry in timeline.entries {
    result.is_later[i] == may_be_a_repeat(timeline, entry)
  }

  size = timeline.entries.size
  var is_earlier = List.filled(size, false), is_later = List.filled(size, false)
  for at in 0..groups.size {
    invariant every i in 0..size {
      (is_earlier[i] or is_later[i]) == any done in 0..at { has_pair(groups.value_at(done), i) }
    }

    invariant every i in 0..size {
      is_later[i] == any done in 0..at {
        is_second(groups.value_at(done), groups.value_at(done).size, i)
      }
    }

    group = groups.value_at(at)
    backward = group.reversed()
    proof shifts_are_unbroken(timeline, groups.key_at(at), group)
    mark_second_of_each_pair(group, edit is_later)
    mark_second_of_each_pair(backward, edit is_earlier)
  }

  prove every i, entry in timeline.entries {
    (is_earlier[i] or is_later[i]) == may_count_twice(timeline, entry)
  } by {
    pairs_are_doubles(timeline, groups, i)
  }

  prove every i, entry in timeline.entries { is_later[i] == may_be_a_repeat(timeline, entry) } by {
    seconds_are_repeats(timeline, groups, i)
  }

  Marks { is_earlier, is_later }
}

fn group_sightings(timeline: Timeline, roster: Roster) -> Groups {
  proved require roster.covers(timeline, timeline.entries.size)
  claim are_grouped(timeline, timeline.entries.size, result)

  var groups = Map<(Name, Kind), List<Candidate>>()
  for index, (id, observation) in timeline.entries {
    invariant are_grouped(timeline, index, groups)

    :pass(gate, kind, _) = observation.event else continue
    sighting = Candidate {
      index,
      shift: roster.shift_of(index),
      helper: id.helper,
      at: observation.at,
    }

    groups.get_or_insert((gate, kind), []).push(sighting)
  }

  groups
}

fn is_pair(a: Candidate, b: Candidate) -> Bool {
  a.shift != b.shift
    and a.at - b.at <= max_clock_gap
    and b.at - a.at <= max_clock_gap
    and a.helper != b.helper
}

// However many sightings are near, only two of those before each need be tried: the last one before
// its shift, and in case that's its own helper's, the last one before that by somebody else.
fn mark_second_of_each_pair(group: [Candidate], edit is_marked: [Bool]) {
  proved require is_in_order(group) or is_in_reverse(group), has_unbroken_shifts(group)
  claim every i in 0..is_marked.size {
    is_marked[i] == ((old is_marked)[i] or is_second(group, group.size, i))
  }

  var last = 0, last_by_another = 0, by_another = 0
  for at, sighting in group {
    invariant by_another == before_helper(group, at - 1)
    invariant last == before_shift(group, at - 1) and last_by_another == before_helper(group, last)

    if at == 0 { continue }
    if sighting.shift != group[at - 1].shift { (last, last_by_another) = (at - 1, by_another) }
    if sighting.helper != group[at - 1].helper { by_another = at - 1 }

    // Any other sighting that pairs with this one is at least as far off as one of those two.
    proof two_are_enough(group, at)
    if is_pair(sighting, group[last]) or is_pair(sighting, group[last_by_another]) {
      is_marked[sighting.index] = true
    }
  }
}
