// Why the steps that `replay` gathers shift by shift are, once they're sorted, the script's. Both
// lists have the same steps, and neither has one twice.
part of replay

spec fn step_in_pens(layout: Layout, timeline: Timeline, entry: Entry) -> Step? {
  (id, at) = (entry.0, entry.1.at)
  match entry.1.event {
    :merge(from, into) => Step { at, id, action: :merge(from, into) }
    :recount(pen, heads) => Step { at, id, action: recount_in(layout, timeline, entry, pen, heads) }
    :pass(_, _, _) | :shift(_, _) | :part(_, _, _) => none
  }
}

spec fn move_of(gate: Gate, seen: Sighting) -> Step {
  Step { at: seen.at, id: seen.id, action: :move(gate, seen.kind, seen.heads) }
}

spec fn moves_in(shift: Shift, gate: Gate) -> [Step] {
  tally = shift.counted() else return []
  tally.sightings.map(seen => move_of(gate, seen))
}

spec fn dispute_of(
  shift: Shift,
  gate: Gate,
  stretches: Stretches,
  doubles: Doubts,
  seen: Sighting,
) -> Step? {
  if not shift.disputes(seen.kind) and not doubles.has(seen.id) { return none }
  reach = reach_of(shift, seen.kind, stretches.get(seen.id), doubles.has(seen.id))
  Step { at: seen.at, id: seen.id, action: :dispute(shift.gate, gate, reach) }
}

spec fn disputes_in(
  shift: Shift,
  gate: Gate,
  stretches: Stretches,
  doubles: Doubts,
  done: Int,
) -> [Step] {
  require 0 <= done <= shift.tallies.size

  if done == 0 { return [] }
  disputes_in(shift, gate, stretches, doubles, done - 1)
    + shift.tallies[done - 1].sightings.filter_map(
      seen => dispute_of(shift, gate, stretches, doubles, seen)
    )
}

spec fn has_no_repeats(steps: [Step]) -> Bool {
  steps.all_distinct(step => (step.id, step.action is :dispute(_, _, _)))
}

// Whatever is picked from a list with no id twice has no id twice.
proof fn picks_are_distinct<T: Exact, U: Exact>(
  items: [T],
  pick: fn(T) -> U?,
  id_of_item: fn(T) -> ReportId,
  id_of_pick: fn(U) -> ReportId,
) {
  require items.all_distinct(id_of_item)
  require every item in items {
    if pick(item) is some(it) { id_of_pick(it) == id_of_item(item) }
  }

  claim items.filter_map(pick).all_distinct(id_of_pick)

  if items.last() is some(last) {
    earlier = items[..items.size - 1]
    picks_are_distinct(earlier, pick, id_of_item, id_of_pick)
    prove every it in earlier.filter_map(pick) { id_of_pick(it) != id_of_item(last) }
  }
}

proof fn pens_come_first(layout: Layout, timeline: Timeline, shifts: [Shift]) {
  claim are_gathered(
    layout,
    timeline,
    shifts,
    0,
    timeline.entries.filter_map(entry => step_in_pens(layout, timeline, entry)),
  )

  picks_are_distinct(
    timeline.entries,
    entry => step_in_pens(layout, timeline, entry),
    entry => entry.0,
    step => step.id,
  )
}

// Whether an entry is about the pens alone, or belongs to one of the first `done` shifts.
spec fn is_done(timeline: Timeline, shifts: [Shift], done: Int, entry: Entry) -> Bool {
  require 0 <= done <= shifts.size

  not roster.is_at_a_gate(entry) or any i in 0..done {
    is_part_of(timeline, entry, shifts[i].gate, shifts[i].begun_by)
  }
}

spec fn are_gathered(
  layout: Layout,
  timeline: Timeline,
  shifts: [Shift],
  done: Int,
  steps: [Step],
) -> Bool {
  0 <= done <= shifts.size
    and has_no_repeats(steps)
    and (every step in steps {
      any entry in timeline.entries {
        is_done(timeline, shifts, done, entry)
          and steps_for(layout, timeline, shifts, entry).has(step)
      }
    })
    and every entry in timeline.entries {
      if is_done(timeline, shifts, done, entry) {
        every step in steps_for(layout, timeline, shifts, entry) { steps.has(step) }
      }
    }
}

// Whether an entry reports this sighting, in this shift.
spec fn is_source(timeline: Timeline, shift: Shift, entry: Entry, seen: Sighting) -> Bool {
  is_part_of(timeline, entry, shift.gate, shift.begun_by)
    and roster.sighting_by(entry.0.helper, entry) == seen
}

// A shift's tallies have the sightings of its entries, and none twice.
proof fn tallies_match_entries(timeline: Timeline, shift: Shift) {
  spec entries = roster.entries_of(timeline, shift.gate, shift.begun_by, timeline.entries.size)

  require roster.is_made_of(shift, entries)

  claim every tally in shift.tallies { tally.sightings.all_distinct(seen => seen.id) }
  claim every tally in shift.tallies {
    every seen in tally.sightings {
      any entry in timeline.entries { is_source(timeline, shift, entry, seen) }
    }
  }

  claim every entry in timeline.entries, seen: Sighting {
    if is_source(timeline, shift, entry, seen) {
      any tally in shift.tallies { tally.helper == seen.id.helper and tally.sightings.has(seen) }
    }
  }

  prove entries.all_distinct(entry => entry.0)
  prove every tally in shift.tallies {
    tally.sightings == entries.filter_map(entry => roster.sighting_by(tally.helper, entry))
  }

  prove every tally in shift.tallies { tally.sightings.all_distinct(seen => seen.id) } by {
    picks_are_distinct(
      entries,
      entry => roster.sighting_by(tally.helper, entry),
      entry => entry.0,
      seen => seen.id,
    )
  }
}

proof fn disputes_match_tallies(
  shift: Shift,
  gate: Gate,
  stretches: Stretches,
  doubles: Doubts,
  done: Int,
) {
  require 0 <= done <= shift.tallies.size
  require every tally in shift.tallies { tally.sightings.all_distinct(seen => seen.id) }

  spec steps = disputes_in(shift, gate, stretches, doubles, done)
  claim steps.all_distinct(step => step.id)
  claim every step in steps {
    any i in 0..done {
      any seen in shift.tallies[i].sightings {
        dispute_of(shift, gate, stretches, doubles, seen) == step
      }
    }
  }

  claim every i in 0..done {
    every seen in shift.tallies[i].sightings {
      if dispute_of(shift, gate, stretches, doubles, seen) is some(step) { steps.has(step) }
    }
  }

  if done > 0 {
    disputes_match_tallies(shift, gate, stretches, doubles, done - 1)
    tally = shift.tallies[done - 1]
    picks_are_distinct(
      tally.sightings,
      seen => dispute_of(shift, gate, stretches, doubles, seen),
      seen => seen.id,
      step => step.id,
    )
    prove every step in disputes_in(shift, gate, stretches, doubles, done - 1) {
      step.id.helper != tally.helper
    }
  }
}

// Whether these are the steps of a shift's entries, each once.
spec fn are_steps_of(
  layout: Layout,
  timeline: Timeline,
  shifts: [Shift],
  shift: Shift,
  steps: [Step],
) -> Bool {
  has_no_repeats(steps)
    and (every step in steps {
      any entry in timeline.entries {
        is_part_of(timeline, entry, shift.gate, shift.begun_by)
          and steps_for(layout, timeline, shifts, entry).has(step)
      }
    })
    and every entry in timeline.entries {
      if is_part_of(timeline, entry, shift.gate, shift.begun_by) {
        every step in steps_for(layout, timeline, shifts, entry) { steps.has(step) }
      }
    }
}

proof fn steps_of_a_shift(
  layout: Layout,
  timeline: Timeline,
  shifts: [Shift],
  index: Int,
  gate: Gate,
  stretches: Stretches,
  doubles: Doubts,
) {
  require has_shifts(timeline, shifts), are_doubles(timeline, doubles), 0 <= index < shifts.size
  require divides(layout, timeline, stretches)

  spec shift = shifts[index]

  require layout.gates.get(shift.gate) == gate

  spec moved = moves_in(shift, gate)
  spec disputed = disputes_in(shift, gate, stretches, doubles, shift.tallies.size)
  claim are_steps_of(layout, timeline, shifts, shift, moved + disputed)

  tallies_match_entries(timeline, shift)
  disputes_match_tallies(shift, gate, stretches, doubles, shift.tallies.size)
  prove every entry in timeline.entries, seen: Sighting {
    if is_source(timeline, shift, entry, seen) {
      steps_for(layout, timeline, shifts, entry)
        == (if shift.counts(seen.id.helper) { [move_of(gate, seen)] } else { [] })
          + if dispute_of(shift, gate, stretches, doubles, seen) is some(step) {
            [step]
          } else {
            []
          }
    }
  }

  prove has_no_repeats(moved + disputed)
  prove every step in moved {
    any entry in timeline.entries {
      is_part_of(timeline, entry, shift.gate, shift.begun_by)
        and steps_for(layout, timeline, shifts, entry).has(step)
    }
  }

  prove every step in disputed {
    any entry in timeline.entries {
      is_part_of(timeline, entry, shift.gate, shift.begun_by)
        and steps_for(layout, timeline, shifts, entry).has(step)
    }
  }

  prove every entry in timeline.entries {
    if is_part_of(timeline, entry, shift.gate, shift.begun_by) {
      every step in steps_for(layout, timeline, shifts, entry) { (moved + disputed).has(step) }
    }
  } by {
    if roster.sighting_by(entry.0.helper, entry) is some(seen) {
      prove is_source(timeline, shift, entry, seen)
      prove if shift.counts(seen.id.helper) { moved.has(move_of(gate, seen)) }
      prove if dispute_of(shift, gate, stretches, doubles, seen) is some(step) {
        disputed.has(step)
      }
    }
  }
}

proof fn one_more_shift(
  layout: Layout,
  timeline: Timeline,
  shifts: [Shift],
  done: Int,
  added: [Step],
  earlier: [Step],
) {
  require shifts.all_distinct(shift => (shift.gate, shift.begun_by)), done < shifts.size
  require are_gathered(layout, timeline, shifts, done, earlier)
  require are_steps_of(layout, timeline, shifts, shifts[done], added)
  claim are_gathered(layout, timeline, shifts, done + 1, earlier + added)
}

proof fn script_is_in_order(layout: Layout, timeline: Timeline, shifts: [Shift], size: Int) {
  require 0 <= size <= timeline.entries.size

  spec steps = script(layout, timeline, shifts, size)
  claim steps.strictly_sorted((a, b) => a.is_before(b))
  claim every step in steps {
    any i in 0..size {
      steps_for(layout, timeline, shifts, timeline.entries[i]).has(step)
    }
  }

  claim every i in 0..size {
    every step in steps_for(layout, timeline, shifts, timeline.entries[i]) { steps.has(step) }
  }

  if size > 0 { script_is_in_order(layout, timeline, shifts, size - 1) }
}

proof fn sorted_is_script(
  layout: Layout,
  timeline: Timeline,
  shifts: [Shift],
  gathered: [Step],
  sorted: [Step],
) {
  require has_shifts(timeline, shifts),
    are_gathered(layout, timeline, shifts, shifts.size, gathered)
  require is_permutation(sorted, gathered), sorted.sorted((a, b) => a.is_before(b))

  spec steps = script(layout, timeline, shifts, timeline.entries.size)
  claim identical(sorted, steps)

  script_is_in_order(layout, timeline, shifts, timeline.entries.size)
  prove has_no_repeats(sorted)
  prove every step in gathered { steps.has(step) }
  same_members_sorted(sorted, steps, (a, b) => a.is_before(b))
}
