// Why a dispute lasts through the rest of the script, an entry at a time.
part of holdups

spec fn is_disputed(timeline: Timeline, shifts: [Shift], entry: Entry) -> Bool {
  any shift in shifts {
    is_part_of(timeline, entry, shift.gate, shift.begun_by)
      and entry.1.event is :pass(_, kind, _)
      and (shift.disputes(kind) or may_count_twice(timeline, entry))
  }
}

proof fn tally_adds_up(helper: Name, kind: Kind, entries: [Entry]) {
  claim entries
      .filter_map(entry => sighting_by(helper, entry))
      .sum(seen => if seen.kind == kind { seen.heads } else { 0 })
    == seen_by(helper, kind, entries)

  if entries.size > 0 { tally_adds_up(helper, kind, entries[..entries.size - 1]) }
}

proof fn contest_is_found(timeline: Timeline, shifts: [Shift], entry: Entry) {
  require has_shifts(timeline, shifts), timeline.entries.has(entry), is_contested(timeline, entry)
  claim is_disputed(timeline, shifts, entry)

  if entry.1.event is :pass(_, kind, _)
      and shifts.find_where(it => is_part_of(timeline, entry, it.gate, it.begun_by))
        is some(index) {
    shift = shifts[index]
    entries = entries_of(timeline, shift.gate, shift.begun_by, timeline.entries.size)
    prove every tally in shift.tallies {
      tally.seen.count(kind) == seen_by(tally.helper, kind, entries)
    } by {
      tally_adds_up(tally.helper, kind, entries)
    }

    prove every helper: Name {
      if entries.any(each => involves(each, helper)) { shift.has_tally(helper) }
    }
  }
}

// An entry adds at most two steps to the script.
pub proof fn one_more_entry(layout: Layout, timeline: Timeline, shifts: [Shift], size: Int) {
  require 0 < size <= timeline.entries.size

  spec earlier = script(layout, timeline, shifts, size - 1)
  spec added = steps_for(layout, timeline, shifts, timeline.entries[size - 1])
  spec steps = script(layout, timeline, shifts, size)
  claim steps == earlier + added and added.size <= 2
  claim if added.size > 0 { steps[..steps.size - added.size] == earlier }
  claim if added.size == 2 { steps[..steps.size - 1] == earlier + [added[0]] }
}

pub proof fn recounts_are_scripted(
  layout: Layout,
  timeline: Timeline,
  shifts: [Shift],
  size: Int,
  pen: Name,
) {
  require 0 <= size <= timeline.entries.size
  claim is_recounted(script(layout, timeline, shifts, size), pen)
    == any i in 0..size { is_whole_recount(timeline, timeline.entries[i], pen) }

  if size > 0 {
    one_more_entry(layout, timeline, shifts, size)
    recounts_are_scripted(layout, timeline, shifts, size - 1, pen)
  }
}

proof fn sighting_disputes(
  layout: Layout,
  timeline: Timeline,
  shifts: [Shift],
  index: Int,
  pen: Name,
  name: Name,
) {
  require 0 <= index < timeline.entries.size, pen != outside
  require shifts.all_distinct(shift => (shift.gate, shift.begun_by))

  spec entry = timeline.entries[index]

  require is_disputed(timeline, shifts, entry), entry.1.event is :pass(it, _, _) and it == name
  require layout.gates.get(name) is some(gate) and (pen == gate.from or pen == gate.to)
  require may_count_twice(timeline, entry)
    or differ_in_its_stretch(layout, timeline, shifts, entry)
    or not is_recounted(script(layout, timeline, shifts, index), pen)

  claim is_disputed_after(script(layout, timeline, shifts, index + 1), pen, :gate(name))

  one_more_entry(layout, timeline, shifts, index + 1)
}

pub proof fn dispute_is_kept(
  layout: Layout,
  timeline: Timeline,
  shifts: [Shift],
  index: Int,
  size: Int,
  pen: Name,
  source: Source,
) {
  require 0 <= index < size <= timeline.entries.size
  require is_disputed_after(script(layout, timeline, shifts, index + 1), pen, source)
  require not is_cleared(timeline, pen, timeline.entries[index + 1..size])

  claim is_disputed_after(
    script(layout, timeline, shifts, size),
    ends_up(pen, timeline.entries[index + 1..size]),
    source,
  )

  if size > index + 1 {
    dispute_is_kept(layout, timeline, shifts, index, size - 1, pen, source)
  }
}
