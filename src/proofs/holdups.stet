// Why a dispute or an animal lasts through the rest of the script, an entry at a time.
part of holdups

spec fn is_disputed(timeline: Timeline, shifts: [Shift], entry: Entry) -> Bool {
  any shift in shifts {
    is_part_of(timeline, entry, shift.gate, shift.begun_by)
      and entry.1.event is :pass(_, kind, _)
      and (shift.disputes(kind) or may_count_twice(timeline, entry))
  }
}

proof fn tally_adds_up(helper: Name, kind: Kind, entries: [Entry]) {
  claim entries
      .filter_map(entry => sighting_by(helper, entry))
      .sum(seen => if seen.kind == kind { seen.heads } else { 0 })
    == seen_by(helper, kind, entries)

  if entries.size > 0 { tally_adds_up(helper, kind, entries[..entries.size - 1]) }
}

proof fn contest_is_found(timeline: Timeline, shifts: [Shift], entry: Entry) {
  require has_shifts(timeline, shifts), timeline.entries.has(entry), is_contested(timeline, entry)
  claim is_disputed(timeline, shifts, entry)

  if entry.1.event is :pass(_, kind, _)
      and shifts.find_where(it => is_part_of(timeline, entry, it.gate, it.begun_by))
        is some(index) {
    shift = shifts[index]
    entries = entries_of(timeline, shift.gate, shift.begun_by, timeline.entries.size)
    prove every tally in shift.tallies {
      tally.seen.count(kind) == seen_by(tally.helper, kind, entries)
    } by {
      tally_adds_up(tally.helper, kind, entries)
    }

    prove every helper: Name {
      if entries.any(each => involves(each, helper)) { shift.has_tally(helper) }
    }
  }
}

// An entry adds at most two steps to the script.
proof fn one_more_entry(layout: Layout, timeline: Timeline, shifts: [Shift], size: Int) {
  require 0 < size <= timeline.entries.size

  spec earlier = script(layout, timeline, shifts, size - 1)
  spec added = steps_for(layout, timeline, shifts, timeline.entries[size - 1])
  spec steps = script(layout, timeline, shifts, size)
  claim steps == earlier + added and added.size <= 2
  claim if added.size > 0 { steps[..steps.size - added.size] == earlier }
  claim if added.size == 2 { steps[..steps.size - 1] == earlier + [added[0]] }
}

proof fn dispute_is_kept(
  layout: Layout,
  timeline: Timeline,
  shifts: [Shift],
  index: Int,
  size: Int,
  pen: Name,
  name: Name,
) {
  require 0 <= index < size <= timeline.entries.size, pen != outside
  require shifts.all_distinct(shift => (shift.gate, shift.begun_by))

  spec entry = timeline.entries[index]

  require is_disputed(timeline, shifts, entry), entry.1.event is :pass(it, _, _) and it == name
  require layout.gates.get(name) is some(gate) and (pen == gate.from or pen == gate.to)

  claim is_disputed_after(
    script(layout, timeline, shifts, size),
    ends_up(pen, timeline.entries[index + 1..size]),
    name,
  )

  one_more_entry(layout, timeline, shifts, size)
  if size > index + 1 {
    dispute_is_kept(layout, timeline, shifts, index, size - 1, pen, name)
  }
}

proof fn animal_is_kept(
  layout: Layout,
  timeline: Timeline,
  shifts: [Shift],
  index: Int,
  size: Int,
  pen: Name,
  kind: Kind,
) {
  require 0 <= index < size <= timeline.entries.size, pen != outside
  require shifts.all_distinct(shift => (shift.gate, shift.begun_by))

  spec entry = timeline.entries[index]

  require is_counted(timeline, shifts, entry)
  require entry.1.event is :pass(name, it, _) and it == kind and layout.gates.get(name)?.to == pen
  require stays(layout, pen, kind, timeline.entries[index + 1..])

  claim held_after(
    script(layout, timeline, shifts, size),
    ends_up(pen, timeline.entries[index + 1..size]),
    kind,
  ) > 0

  one_more_entry(layout, timeline, shifts, size)
  if size > index + 1 {
    animal_is_kept(layout, timeline, shifts, index, size - 1, pen, kind)
    later = timeline.entries[index + 1..]
    prove later[..size - index - 2] == timeline.entries[index + 1..size - 1]
    prove later[size - index - 2] == timeline.entries[size - 1]
  }
}

// ## A sighting that isn't counted, and isn't disputed

// Whether an entry is a counted sighting of the same kind, at the same gate, in the same stretch.
spec fn is_twin(
  layout: Layout,
  timeline: Timeline,
  shifts: [Shift],
  index: Int,
  twin: Int,
) -> Bool {
  0 <= index < timeline.entries.size
    and 0 <= twin < timeline.entries.size
    and timeline.entries[index].1.event is :pass(name, kind, _)
    and timeline.entries[twin].1.event is :pass(its_name, its_kind, _)
    and its_name == name
    and its_kind == kind
    and is_counted(timeline, shifts, timeline.entries[twin])
    and stretch_at(layout, timeline, twin) == stretch_at(layout, timeline, index)
}

proof fn stretch_has_a_sighting(
  sightings: [Sighting],
  stretches: Stretches,
  kind: Kind,
  stretch: ReportId?,
) {
  claim heads_in(sightings, stretches, kind, stretch) >= 0
  claim (heads_in(sightings, stretches, kind, stretch) > 0)
    == any seen in sightings { seen.kind == kind and stretches.get(seen.id) == stretch }

  if sightings.size > 0 {
    stretch_has_a_sighting(sightings[..sightings.size - 1], stretches, kind, stretch)
  }
}

proof fn twin_is_found(
  layout: Layout,
  timeline: Timeline,
  shifts: [Shift],
  index: Int,
  stretches: Stretches,
) {
  require 0 <= index < timeline.entries.size, has_shifts(timeline, shifts)
  require divides(layout, timeline, stretches),
    every shift in shifts { shift.is_compared(stretches) }

  spec entry = timeline.entries[index]

  require entry.1.event is :pass(_, _, _), not is_disputed(timeline, shifts, entry)

  claim any twin in 0..timeline.entries.size { is_twin(layout, timeline, shifts, index, twin) }

  if sighting_by(entry.0.helper, entry) is some(seen)
      and shifts.find_where(it => is_part_of(timeline, entry, it.gate, it.begun_by)) is some(at) {
    shift = shifts[at]
    stretch = stretches.get(entry.0)
    tallies_match_entries(timeline, shift)
    prove any tally in shift.tallies { tally.sightings.has(seen) }
    prove every tally in shift.tallies {
      (heads_in(tally.sightings, stretches, seen.kind, stretch) > 0)
        == any it in tally.sightings { it.kind == seen.kind and stretches.get(it.id) == stretch }
    } by {
      stretch_has_a_sighting(tally.sightings, stretches, seen.kind, stretch)
    }

    if shift.counted() is some(counted) {
      prove not shift.disputes(seen.kind)
      prove heads_in(counted.sightings, stretches, seen.kind, stretch) > 0
      if counted.sightings.find_where(
        it => it.kind == seen.kind and stretches.get(it.id) == stretch
      ) is some(found) {
        other = counted.sightings[found]
        if timeline.entries.find_where(each => is_source(timeline, shift, each, other))
            is some(twin) {
          prove is_counted(timeline, shifts, timeline.entries[twin])
        }
      }
    }
  }
}

// Whether the entry at `i` takes such an animal out of the pen that `pen`'s at `low` are then in.
spec fn leaves_at(
  layout: Layout,
  pen: Name,
  kind: Kind,
  entries: [Entry],
  low: Int,
  i: Int,
) -> Bool {
  0 <= low <= i < entries.size
    and entries[i].1.event is :pass(name, it, _)
    and it == kind
    and layout.gates.get(name)?.from == ends_up(pen, entries[low..i])
}

// Between twins the pen isn't merged away, so their animals end up together, and stay there alike.
proof fn twins_stay_together(
  layout: Layout,
  timeline: Timeline,
  shifts: [Shift],
  index: Int,
  twin: Int,
  pen: Name,
  kind: Kind,
) {
  require is_twin(layout, timeline, shifts, index, twin)

  spec entries = timeline.entries

  require entries[index].1.event is :pass(name, it, _)
    and it == kind
    and layout.gates.get(name)?.to == pen
  require stays(layout, pen, kind, entries[index + 1..])
  require layout.is_stray(pen, kind) or not has_left(layout, pen, kind, entries[..index])

  claim stays(layout, pen, kind, entries[twin + 1..])
  claim ends_up(pen, entries[twin + 1..]) == ends_up(pen, entries[index + 1..])

  if entries[index].1.event is :pass(name, _, _) and layout.gates.get(name) is some(gate) {
    (low, high) = (min(index, twin), max(index, twin))

    // They're in one stretch, so nothing between them begins another.
    prove every i in low..high { not begins_stretch(layout, gate, kind, entries[i]) }
    prove every i in low + 1..entries.size {
      ends_up(pen, entries[low + 1..i])
        == if i <= high + 1 { pen } else { ends_up(pen, entries[high + 1..i]) }
    }

    prove every i in twin + 1..entries.size {
      not leaves_at(layout, pen, kind, entries, twin + 1, i)
    } by {
      prove not leaves_at(layout, pen, kind, entries, index + 1, i)
    }
  }
}

proof fn twin_is_kept(
  layout: Layout,
  timeline: Timeline,
  shifts: [Shift],
  index: Int,
  pen: Name,
  kind: Kind,
) {
  require 0 <= index < timeline.entries.size, pen != outside
  require has_shifts(timeline, shifts), are_compared(layout, timeline, shifts)

  spec entries = timeline.entries

  require not is_disputed(timeline, shifts, entries[index])
  require entries[index].1.event is :pass(name, it, _)
    and it == kind
    and layout.gates.get(name)?.to == pen
  require stays(layout, pen, kind, entries[index + 1..])
  require layout.is_stray(pen, kind) or not has_left(layout, pen, kind, entries[..index])

  claim held_after(
    script(layout, timeline, shifts, entries.size),
    ends_up(pen, entries[index + 1..]),
    kind,
  ) > 0

  prove every stretches: Stretches {
    if divides(layout, timeline, stretches)
        and every shift in shifts { shift.is_compared(stretches) } {
      any twin in 0..entries.size { is_twin(layout, timeline, shifts, index, twin) }
    }
  } by {
    twin_is_found(layout, timeline, shifts, index, stretches)
  }

  prove every twin in 0..entries.size {
    if is_twin(layout, timeline, shifts, index, twin) {
      held_after(
        script(layout, timeline, shifts, entries.size),
        ends_up(pen, entries[index + 1..]),
        kind,
      ) > 0
    }
  } by {
    twins_stay_together(layout, timeline, shifts, index, twin, pen, kind)
    animal_is_kept(layout, timeline, shifts, twin, entries.size, pen, kind)
  }
}
