// Why only the entrance's first shift adds to the total, and why it has all of the sightings.
part of counting

proof fn only_the_entrance_counts(
  layout: Layout,
  timeline: Timeline,
  entrance: Name,
  shifts: [Shift],
) {
  require layout.gates.get(entrance) is some(gate) and gate.from == outside and gate.to != outside
  require every entry in timeline.entries { is_at_entrance_or_inside(layout, entrance, entry) }
  require roster.has_shifts(timeline, shifts)
  claim is_most_reported(shifts.sum(shift => gain_in(layout, shift)), entrance, timeline.entries)

  entries = timeline.entries
  prove every at: Moment { roster.shift_at(timeline, entrance, at) is none }
  prove every shift in shifts {
    if shift.tallies.size > 0 { shift.has_tally(shift.tallies[0].helper) }
  }

  prove every shift in shifts {
    (shift.gate == entrance and shift.begun_by is none)
      or shift.tallies.size == 0
      or is_between_pens(layout, shift.gate)
  }

  prove every shift in shifts {
    (shift.gate == entrance and shift.begun_by is none) or gain_in(layout, shift) == 0
  }

  if shifts.find_where(shift => shift.gate == entrance and shift.begun_by is none) is some(index) {
    shift = shifts[index]
    prove every i in 0..shifts.size { i == index or gain_in(layout, shifts[i]) == 0 }
    prove shifts[..index].sum(each => gain_in(layout, each)) == 0
    prove shifts[index + 1..].sum(each => gain_in(layout, each)) == 0
    prove shifts.sum(each => gain_in(layout, each)) == shift.counted_heads()
    prove every helper: Name {
      shift.sightings_of(helper).sum(seen => seen.heads) == reported_by(helper, entrance, entries)
    } by {
      first_shift_has_all(timeline, entrance, helper, entries.size)
    }

    prove every tally in shift.tallies {
      tally.seen.heads == reported_by(tally.helper, entrance, entries)
    }

    prove shift.tallies.size > 0 or reported_by(entrance, entrance, entries) == 0
  } else {
    prove every entry in entries {
      not (entry.1.event is :pass(gate, _, _) and gate == entrance)
    }

    prove every helper: Name { reported_by(helper, entrance, entries) == 0 }
    prove reported_by(entrance, entrance, entries) == 0
  }
}

proof fn first_shift_has_all(timeline: Timeline, gate: Name, helper: Name, size: Int) {
  require 0 <= size <= timeline.entries.size
  require every at: Moment { roster.shift_at(timeline, gate, at) is none }
  claim roster.entries_of(timeline, gate, none, size)
      .filter_map(entry => roster.sighting_by(helper, entry))
      .sum(seen => seen.heads)
    == reported_by(helper, gate, timeline.entries[..size])

  if size > 0 { first_shift_has_all(timeline, gate, helper, size - 1) }
}
