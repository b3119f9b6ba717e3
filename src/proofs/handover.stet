// Why trying two neighbors of each sighting, in each direction, finds all that may count twice.
part of handover

// Whether this is the timeline's sighting at its index, and belongs in the group with this key.
spec fn describes(timeline: Timeline, key: (Name, Kind), sighting: Candidate) -> Bool {
  (id, observation) = timeline.entries.get(sighting.index) else return false
  observation.event is :pass(gate, kind, _)
    and key == (gate, kind)
    and sighting.helper == id.helper
    and sighting.at == observation.at
    and sighting.shift == shift_at(timeline, gate, observation.at)
}

spec fn is_in_order(group: [Candidate]) -> Bool {
  every j in 0..group.size, i in 0..j { group[i].at <= group[j].at }
}

spec fn is_in_reverse(group: [Candidate]) -> Bool {
  every j in 0..group.size, i in 0..j { group[i].at >= group[j].at }
}

// Whether a sighting that's between two of one shift is in that shift too.
spec fn has_unbroken_shifts(group: [Candidate]) -> Bool {
  every a in group, b in group, c in group {
    if a.at <= b.at <= c.at and a.shift == c.shift { b.shift == a.shift }
  }
}

proof fn shifts_are_unbroken(timeline: Timeline, key: (Name, Kind), group: [Candidate]) {
  require every sighting in group { describes(timeline, key, sighting) }
  claim has_unbroken_shifts(group)
}

// Whether the groups have just the sightings among the first `done` entries.
spec fn are_grouped(timeline: Timeline, done: Int, groups: Groups) -> Bool {
  (every key, group in groups {
    is_in_order(group)
      and every sighting in group { sighting.index < done and describes(timeline, key, sighting) }
  })
    and every i, entry in timeline.entries {
      if i < done and entry.1.event is :pass(gate, kind, _) {
        groups.get((gate, kind)) is some(group) and any sighting in group { sighting.index == i }
      }
    }
}

spec fn has_pair(group: [Candidate], index: Int) -> Bool {
  any a in group, b in group { a.index == index and is_pair(a, b) }
}

// Whether a sighting is among the first `done`, and pairs with one before it.
spec fn is_second(group: [Candidate], done: Int, index: Int) -> Bool {
  any j in 0..group.size, i in 0..j {
    j < done and group[j].index == index and is_pair(group[j], group[i])
  }
}

// The last index in a group before `at` that has another helper, or else 0.
spec fn before_helper(group: [Candidate], at: Int) -> Int {
  require at <= 0 or at < group.size
  claim 0 <= result and (result == 0 or (result < at and group[result].helper != group[at].helper))
  claim every i in result + 1..at { group[i].helper == group[at].helper }

  if at <= 0 { return 0 }
  if group[at - 1].helper != group[at].helper { at - 1 } else { before_helper(group, at - 1) }
}

// The last index in a group before `at` that has another shift, or else 0.
spec fn before_shift(group: [Candidate], at: Int) -> Int {
  require at <= 0 or at < group.size
  claim 0 <= result and (result == 0 or (result < at and group[result].shift != group[at].shift))
  claim every i in result + 1..at { group[i].shift == group[at].shift }

  if at <= 0 { return 0 }
  if group[at - 1].shift != group[at].shift { at - 1 } else { before_shift(group, at - 1) }
}

proof fn two_are_enough(group: [Candidate], at: Int) {
  require 0 < at < group.size, is_in_order(group) or is_in_reverse(group)
  require has_unbroken_shifts(group)

  spec last = before_shift(group, at)
  claim (any i in 0..at { is_pair(group[at], group[i]) })
    == (is_pair(group[at], group[last]) or is_pair(group[at], group[before_helper(group, last)]))
}

proof fn pairs_are_doubles(timeline: Timeline, groups: Groups, index: Int) {
  require are_grouped(timeline, timeline.entries.size, groups), 0 <= index < timeline.entries.size
  claim may_count_twice(timeline, timeline.entries[index])
    == any at in 0..groups.size { has_pair(groups.value_at(at), index) }

  entries = timeline.entries
  prove every _, group in groups {
    every a in group, b in group {
      is_pair(a, b) == may_be_one_animal(timeline, entries[a.index], entries[b.index])
    }
  }

  if entries[index].1.event is :pass(gate, kind, _) and groups.position((gate, kind)) is some(at) {
    prove may_count_twice(timeline, entries[index]) == has_pair(groups.value_at(at), index)
  }
}

proof fn seconds_are_repeats(timeline: Timeline, groups: Groups, index: Int) {
  require are_grouped(timeline, timeline.entries.size, groups), 0 <= index < timeline.entries.size
  claim may_be_a_repeat(timeline, timeline.entries[index]) == any at in 0..groups.size {
    is_second(groups.value_at(at), groups.value_at(at).size, index)
  }

  entries = timeline.entries
  prove every _, group in groups {
    every a in group, b in group {
      is_pair(a, b) == may_be_one_animal(timeline, entries[a.index], entries[b.index])
    }
  }

  // Two sightings of one moment are in one shift, so a pair's order is that of its times.
  prove every _, group in groups {
    every j in 0..group.size, i in 0..group.size {
      if is_pair(group[j], group[i]) { (i < j) == (group[i].at < group[j].at) }
    }
  }

  if entries[index].1.event is :pass(gate, kind, _) and groups.position((gate, kind)) is some(at) {
    group = groups.value_at(at)
    prove may_be_a_repeat(timeline, entries[index]) == is_second(group, group.size, index)
  }
}
