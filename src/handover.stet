// Two helpers' clocks can put one animal on both sides of a change of shift, and it then counts in
// both. The reports can't settle whether it was one animal or two, so such sightings are in doubt.
import ./reports { Kind, Name, ReportId, Source }
import ./roster { begins_shift, shift_at }
import ./timeline { Doubts, Entry, Timeline }

part proofs/handover

// How far apart two helpers' clocks may put one animal.
pub const max_clock_gap = 10s

spec fn may_be_one_animal(timeline: Timeline, a: Entry, b: Entry) -> Bool {
  a.1.event is :pass(gate, kind, _)
    and b.1.event is :pass(its_gate, its_kind, _)
    and its_gate == gate
    and its_kind == kind
    and a.0.helper != b.0.helper
    and shift_at(timeline, gate, a.1.at) != shift_at(timeline, gate, b.1.at)
    and a.1.at - b.1.at <= max_clock_gap
    and b.1.at - a.1.at <= max_clock_gap
}

pub spec fn may_count_twice(timeline: Timeline, entry: Entry) -> Bool {
  opaque

  any other in timeline.entries { may_be_one_animal(timeline, entry, other) }
}

pub spec fn are_doubles(timeline: Timeline, doubts: Doubts) -> Bool {
  every entry in timeline.entries { doubts.has(entry.0) == may_count_twice(timeline, entry) }
}

// Whether a sighting is the later of two that may be of one animal.
spec fn may_be_a_repeat(timeline: Timeline, entry: Entry) -> Bool {
  opaque

  any other in timeline.entries {
    may_be_one_animal(timeline, entry, other) and other.1.at < entry.1.at
  }
}

data Seen {
  index: Int,  // the sighting's place in the timeline
  shift: Int,  // the place of the report that began its shift, or -1 in the first
  helper: Str,
  at: Moment,
}

// The sightings of each kind at each gate, in the order of time.
type Groups = Map<(Name, Kind), List<Seen>>

// Also returns whether each of the timeline's entries is the later of two such sightings.
pub fn find_doubles(timeline: Timeline) -> (Doubts, List<Bool>) {
  claim are_doubles(timeline, result.0)
  claim result.1.size == timeline.entries.size
  claim every i, entry in timeline.entries { result.1[i] == may_be_a_repeat(timeline, entry) }

  groups = group_sightings(timeline)
  is_doubted = mark_doubles(timeline, groups)
  var doubts = Map<ReportId, Source>()
  for index, (id, observation) in timeline.entries {
    invariant every i, entry in timeline.entries {
      doubts.has(entry.0) == (i < index and may_count_twice(timeline, entry))
    }

    if is_doubted[index] and observation.event is :pass(gate, _, _) { doubts[id] = :gate(gate) }
  }

  (doubts, mark_repeats(timeline, groups))
}

fn mark_doubles(timeline: Timeline, groups: Groups) -> List<Bool> {
  proved require are_grouped(timeline, timeline.entries.size, groups)
  claim result.size == timeline.entries.size
  claim every i, entry in timeline.entries { result[i] == may_count_twice(timeline, entry) }

  var is_doubted = List.filled(timeline.entries.size, false)
  for at in 0..groups.size {
    invariant every i in 0..is_doubted.size {
      is_doubted[i] == any done in 0..at { has_pair(groups.value_at(done), i) }
    }

    mark_pairs(groups.value_at(at), edit is_doubted)
  }

  prove every i, entry in timeline.entries {
    is_doubted[i] == may_count_twice(timeline, entry)
  } by {
    pairs_are_doubles(timeline, groups, i)
  }

  is_doubted
}

fn mark_repeats(timeline: Timeline, groups: Groups) -> List<Bool> {
  proved require are_grouped(timeline, timeline.entries.size, groups)
  claim result.size == timeline.entries.size
  claim every i, entry in timeline.entries { result[i] == may_be_a_repeat(timeline, entry) }

  var is_repeat = List.filled(timeline.entries.size, false)
  for at in 0..groups.size {
    invariant every i in 0..is_repeat.size {
      is_repeat[i] == any done in 0..at {
        is_second(groups.value_at(done), groups.value_at(done).size, i)
      }
    }

    mark_second_of_each_pair(groups.value_at(at), edit is_repeat)
  }

  prove every i, entry in timeline.entries { is_repeat[i] == may_be_a_repeat(timeline, entry) } by {
    seconds_are_repeats(timeline, groups, i)
  }

  is_repeat
}

fn group_sightings(timeline: Timeline) -> Groups {
  claim are_grouped(timeline, timeline.entries.size, result)

  var shifts = Map<Name, Int>(), groups = Map<(Name, Kind), List<Seen>>()
  for index, (id, observation) in timeline.entries {
    invariant are_grouped(timeline, index, groups)
    invariant every gate: Name {
      shifts.get(gate)
        == timeline.entries[..index].find_last_where(entry => begins_shift(entry, gate))
    }

    match observation.event {
      :pass(gate, kind, _) => {
        seen = Seen {
          index,
          shift: shifts.get(gate) else -1,
          helper: id.helper,
          at: observation.at,
        }

        prove seen.shift == shift_place(timeline, gate, observation.at)
        groups.get_or_insert((gate, kind), []).push(seen)
      }
      :shift(gate, _) => shifts[gate] = index
      :merge(_, _) | :recount(_, _) | :part(_, _, _) => {}
    }
  }

  groups
}

fn is_pair(a: Seen, b: Seen) -> Bool {
  a.shift != b.shift
    and a.at - b.at <= max_clock_gap
    and b.at - a.at <= max_clock_gap
    and a.helper != b.helper
}

fn mark_pairs(group: [Seen], edit is_doubted: [Bool]) {
  proved require is_in_order(group)
  claim every i in 0..is_doubted.size {
    is_doubted[i] == ((old is_doubted)[i] or has_pair(group, i))
  }

  backward = group.reversed()
  mark_second_of_each_pair(group, edit is_doubted)
  mark_second_of_each_pair(backward, edit is_doubted)
}

// However many sightings are near, only two of those before each need be tried: the last one before
// its shift, and in case that's its own helper's, the last one before that by somebody else.
fn mark_second_of_each_pair(group: [Seen], edit is_doubted: [Bool]) {
  proved require is_in_order(group) or is_in_reverse(group)
  claim every i in 0..is_doubted.size {
    is_doubted[i] == ((old is_doubted)[i] or is_second(group, group.size, i))
  }

  var last = 0, last_by_another = 0, by_another = 0
  for at, seen in group {
    invariant by_another == before_helper(group, at - 1)
    invariant last == before_shift(group, at - 1) and last_by_another == before_helper(group, last)

    if at == 0 { continue }
    if seen.shift != group[at - 1].shift { (last, last_by_another) = (at - 1, by_another) }
    if seen.helper != group[at - 1].helper { by_another = at - 1 }

    // Any other sighting that pairs with this one is at least as far off as one of those two.
    proof two_are_enough(group, at)
    if is_pair(seen, group[last]) or is_pair(seen, group[last_by_another]) {
      is_doubted[seen.index] = true
    }
  }
}
