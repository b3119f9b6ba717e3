// Why `follow` is right, an entry at a time.
part of strays

spec fn are_followed(
  layout: Layout,
  timeline: Timeline,
  size: Int,
  pens: Map<Name, Arrivals>,
) -> Bool {
  every pen: Name, kind: Kind, i: Int {
    (pens.get(pen) is some(arrivals) and arrivals.has(kind, i))
      == is_left_in(layout, timeline, size, i, pen, kind)
  }
}

// Where an arrival is after the entry at `done`, given where it was before.
spec fn is_left_after(
  layout: Layout,
  timeline: Timeline,
  done: Int,
  i: Int,
  pen: Name,
  kind: Kind,
) -> Bool {
  require 0 <= done < timeline.entries.size

  was_there = is_left_in(layout, timeline, done, i, pen, kind)
  match timeline.entries[done].1.event {
    :pass(name, it, _) if it == kind => (was_there and layout.gates.get(name)?.from != pen)
      or (i == done and layout.gates.get(name)?.to == pen)
    :merge(from, into) => (was_there and pen != from)
      or (pen == into and is_left_in(layout, timeline, done, i, from, kind))
    :recount(it, _) if it == pen => was_there
      or any part in timeline.parts_of(timeline.entries[done].0) {
        part.kind == kind and part.index == i
      }
    else => was_there
  }
}

proof fn one_more_entry(layout: Layout, timeline: Timeline, done: Int) {
  require 0 <= done < timeline.entries.size
  claim every pen: Name, kind: Kind, i: Int {
    is_left_in(layout, timeline, done + 1, i, pen, kind)
      == is_left_after(layout, timeline, done, i, pen, kind)
  }
}
