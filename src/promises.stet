// What must never happen to a herder, stated from the reports and without the replay's own terms.
import ./layout { Layout, outside }
import ./replay { gain_in, replay }
import ./reports { Name }
import ./roster
import ./shift { Shift }
import ./timeline { Entry, Timeline }

// How many animals a helper says went through a gate.
spec fn reported_by(helper: Name, gate: Name, entries: [Entry]) -> Int {
  entries.sum(((id, observation)) => {
    if id.helper == helper and observation.event is :pass(it, _, heads) and it == gate {
      heads
    } else {
      0
    }
  })
}

// Whether an entry is a sighting at the entrance, or else is only about the pens.
spec fn is_at_entrance_or_inside(layout: Layout, entrance: Name, entry: Entry) -> Bool {
  match entry.1.event {
    :pass(gate, _, _) => gate == entrance or is_between_pens(layout, gate)
    :shift(gate, _) => is_between_pens(layout, gate)
    :merge(_, _) => true
  }
}

spec fn is_between_pens(layout: Layout, name: Name) -> Bool {
  layout.gates.get(name) is some(gate) and gate.from != outside and gate.to != outside
}

// However many helpers watch the entrance, and however the animals are then moved and merged, the
// total is the most that any one of those helpers saw.
pub proof fn watchers_never_add_up(layout: Layout, timeline: Timeline, entrance: Name) {
  require layout.gates.get(entrance) is some(gate) and gate.from == outside and gate.to != outside
  require every entry in timeline.entries { is_at_entrance_or_inside(layout, entrance, entry) }
  claim if replay(layout, timeline) returns roundup {
    is_most_reported(roundup.corral.sum_of_pens(), entrance, timeline.entries)
  }

  if replay(layout, timeline) returns roundup {
    only_the_entrance_counts(layout, timeline, entrance, roundup.shifts)
  }
}

spec fn is_most_reported(total: Int, gate: Name, entries: [Entry]) -> Bool {
  (any helper: Name { total == reported_by(helper, gate, entries) })
    and every helper: Name { total >= reported_by(helper, gate, entries) }
}

proof fn only_the_entrance_counts(
  layout: Layout,
  timeline: Timeline,
  entrance: Name,
  shifts: [Shift],
) {
  require layout.gates.get(entrance) is some(gate) and gate.from == outside and gate.to != outside
  require every entry in timeline.entries { is_at_entrance_or_inside(layout, entrance, entry) }
  require roster.has_shifts(timeline, shifts)
  claim is_most_reported(shifts.sum(shift => gain_in(layout, shift)), entrance, timeline.entries)

  entries = timeline.entries
  prove every at: Moment { roster.shift_at(timeline, entrance, at) is none }
  prove every shift in shifts {
    if shift.tallies.size > 0 { shift.has_tally(shift.tallies[0].helper) }
  }

  prove every shift in shifts {
    (shift.gate == entrance and shift.begun_by is none)
      or shift.tallies.size == 0
      or is_between_pens(layout, shift.gate)
  }

  prove every shift in shifts {
    (shift.gate == entrance and shift.begun_by is none) or gain_in(layout, shift) == 0
  }

  if shifts.find_where(shift => shift.gate == entrance and shift.begun_by is none) is some(index) {
    shift = shifts[index]
    prove every i in 0..shifts.size { i == index or gain_in(layout, shifts[i]) == 0 }
    prove shifts[..index].sum(each => gain_in(layout, each)) == 0
    prove shifts[index + 1..].sum(each => gain_in(layout, each)) == 0
    prove shifts.sum(each => gain_in(layout, each)) == shift.counted_heads()
    prove every helper: Name {
      shift.sightings_of(helper).sum(seen => seen.heads) == reported_by(helper, entrance, entries)
    } by {
      first_shift_has_all(timeline, entrance, helper, entries.size)
    }

    prove every tally in shift.tallies {
      tally.seen.heads == reported_by(tally.helper, entrance, entries)
    }

    prove shift.tallies.size > 0 or reported_by(entrance, entrance, entries) == 0
  } else {
    prove every entry in entries {
      not (entry.1.event is :pass(gate, _, _) and gate == entrance)
    }

    prove every helper: Name { reported_by(helper, entrance, entries) == 0 }
    prove reported_by(entrance, entrance, entries) == 0
  }
}

proof fn first_shift_has_all(timeline: Timeline, gate: Name, helper: Name, size: Int) {
  require 0 <= size <= timeline.entries.size
  require every at: Moment { roster.shift_at(timeline, gate, at) is none }
  claim roster.entries_of(timeline, gate, none, size)
      .filter_map(entry => roster.sighting_by(helper, entry))
      .sum(seen => seen.heads)
    == reported_by(helper, gate, timeline.entries[..size])

  if size > 0 { first_shift_has_all(timeline, gate, helper, size - 1) }
}
