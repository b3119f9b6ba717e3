// Why `sort_into_shifts` is right, an entry at a time.
part of roster

// The report that began the latest shift at a gate, among the first `done` entries.
spec fn latest_shift(timeline: Timeline, done: Int, gate: Name) -> ReportId? {
  require 0 <= done <= timeline.entries.size

  index = try timeline.entries[..done].find_last_where(entry => begins_shift(entry, gate))
  timeline.entries[index].0
}

spec fn is_up_to_date(timeline: Timeline, done: Int, shift: Shift) -> Bool {
  require 0 <= done <= timeline.entries.size

  is_made_of(shift, entries_of(timeline, shift.gate, shift.begun_by, done))
}

// Whether a shift had begun by then.
spec fn has_begun(timeline: Timeline, done: Int, begun_by: ReportId?) -> Bool {
  require 0 <= done <= timeline.entries.size

  every i in done..timeline.entries.size { begun_by != timeline.entries[i].0 }
}

spec fn is_sorted_so_far(
  timeline: Timeline,
  done: Int,
  ended: [Shift],
  current: Map<Name, Shift>,
) -> Bool {
  0 <= done <= timeline.entries.size
    and (every gate: Name {
      current.get(gate)?.begun_by == latest_shift(timeline, done, gate)
    })
    and (every gate: Name {
      if current.get(gate) is some(shift) {
        shift.gate == gate and is_up_to_date(timeline, done, shift)
      }
    })
    and (every shift in ended { is_up_to_date(timeline, done, shift) })
    and (every shift in ended { has_begun(timeline, done, shift.begun_by) })
    and (every shift in ended {
      current.get(shift.gate) is some(now) and now.begun_by != shift.begun_by
    })
    and ended.all_distinct(shift => (shift.gate, shift.begun_by))
    and every i in 0..done, gate: Name, begun_by: ReportId? {
      if is_part_of(timeline, timeline.entries[i], gate, begun_by) {
        current.get(gate) is some(now)
          and (now.begun_by == begun_by
            or any shift in ended { shift.gate == gate and shift.begun_by == begun_by })
      }
    }
}

// An entry adds to its own shift's entries, and to no other's.
proof fn one_more_entry(timeline: Timeline, done: Int) {
  require 0 <= done < timeline.entries.size

  spec entry = timeline.entries[done]
  claim every gate: Name, begun_by: ReportId? {
    entries_of(timeline, gate, begun_by, done + 1)
      == entries_of(timeline, gate, begun_by, done)
        + if is_part_of(timeline, entry, gate, begun_by) { [entry] } else { [] }
  }

  claim every gate: Name {
    latest_shift(timeline, done + 1, gate)
      == if begins_shift(entry, gate) { some(entry.0) } else { latest_shift(timeline, done, gate) }
  }
}

proof fn after_another_entry(
  timeline: Timeline,
  done: Int,
  ended: [Shift],
  current: Map<Name, Shift>,
) {
  require is_sorted_so_far(timeline, done, ended, current), done < timeline.entries.size
  require not is_at_a_gate(timeline.entries[done])
  claim is_sorted_so_far(timeline, done + 1, ended, current)
}

proof fn after_a_sighting(
  timeline: Timeline,
  done: Int,
  ended: [Shift],
  before: Map<Name, Shift>,
  current: Map<Name, Shift>,
  gate: Name,
) {
  require is_sorted_so_far(timeline, done, ended, before), done < timeline.entries.size

  spec entry = timeline.entries[done]

  require entry.1.event is :pass(it, _, _) and it == gate
  require every other: Name {
    other == gate or identical(current.get(other), before.get(other))
  }

  require current.get(gate) is some(now)
    and now.gate == gate
    and now.begun_by == before.get(gate)?.begun_by
    and (every helper: Name {
      now.has_tally(helper)
        == ((before.get(gate) is some(was) and was.has_tally(helper)) or involves(entry, helper))
    })
    and every helper: Name {
      now.sightings_of(helper)
        == (if before.get(gate) is some(was) { was.sightings_of(helper) } else { [] })
          + if sighting_by(helper, entry) is some(seen) { [seen] } else { [] }
    }

  claim is_sorted_so_far(timeline, done + 1, ended, current)
  claim current.get(gate)?.begun_by == shift_at(timeline, gate, entry.1.at)

  one_more_entry(timeline, done)
  prove shift_at(timeline, gate, entry.1.at) == latest_shift(timeline, done, gate)
  prove before.has(gate) or entries_of(timeline, gate, none, done).is_empty()
  prove current.get(gate) is some(now) and is_up_to_date(timeline, done + 1, now)
}

proof fn after_a_change_of_crew(
  timeline: Timeline,
  done: Int,
  ended_before: [Shift],
  before: Map<Name, Shift>,
  ended: [Shift],
  current: Map<Name, Shift>,
  gate: Name,
) {
  require is_sorted_so_far(timeline, done, ended_before, before), done < timeline.entries.size

  spec entry = timeline.entries[done]

  require begins_shift(entry, gate)
  require every other: Name {
    other == gate or identical(current.get(other), before.get(other))
  }

  require identical(ended, ended_before + if before.get(gate) is some(last) { [last] } else { [] })
  require current.get(gate) is some(now)
    and now.gate == gate
    and now.begun_by == entry.0
    and is_made_of(now, [entry])

  claim is_sorted_so_far(timeline, done + 1, ended, current)

  one_more_entry(timeline, done)
  prove has_begun(timeline, done, latest_shift(timeline, done, gate))
  prove every i in 0..done { not is_part_of(timeline, timeline.entries[i], gate, entry.0) }
  prove entries_of(timeline, gate, entry.0, done).is_empty()
  prove current.get(gate) is some(now) and is_up_to_date(timeline, done + 1, now)
}

proof fn at_the_end(timeline: Timeline, ended: [Shift], current: Map<Name, Shift>) {
  require is_sorted_so_far(timeline, timeline.entries.size, ended, current)
  claim has_shifts(timeline, ended + current.values())

  spec all = ended + current.values()
  prove every gate: Name {
    if current.get(gate) is some(now) {
      any shift in all { shift.gate == gate and shift.begun_by == now.begun_by }
    }
  }

  prove every entry in timeline.entries {
    if entry.1.event is :shift(gate, _) { is_part_of(timeline, entry, gate, entry.0) }
  }

  prove every i, entry in timeline.entries {
    not is_at_a_gate(entry)
      or any shift in all { is_part_of(timeline, entry, shift.gate, shift.begun_by) }
  } by {
    if entry.1.event is :pass(gate, _, _) {
      // A sighting belongs to the shift that was then at its gate.
      begun_by = shift_at(timeline, gate, entry.1.at)
      prove is_part_of(timeline, timeline.entries[i], gate, begun_by)
    } else if entry.1.event is :shift(gate, _) {
      // A change of crew belongs to the shift that it begins.
      prove is_part_of(timeline, timeline.entries[i], gate, entry.0)
    }
  }
}
