// Why `follow` is right, an entry at a time.
part of strays

spec fn are_followed(layout: Layout, entries: [Entry], pens: Map<Name, Inside>) -> Bool {
  every pen: Name, kind: Kind, i: Int {
    (pens.get(pen) is some(inside) and inside.has(kind, i))
      == is_left_in(layout, entries, i, pen, kind)
  }
}

// Where a sighting is after the entry at `done`, given where it was before.
spec fn is_left_after(
  layout: Layout,
  entries: [Entry],
  done: Int,
  i: Int,
  pen: Name,
  kind: Kind,
) -> Bool {
  require 0 <= done < entries.size

  was_there = is_left_in(layout, entries[..done], i, pen, kind)
  match entries[done].1.event {
    :pass(name, it, _) if it == kind => (was_there and layout.gates.get(name)?.from != pen)
      or (i == done and layout.gates.get(name)?.to == pen)
    :merge(from, into) => (was_there and pen != from)
      or (pen == into and is_left_in(layout, entries[..done], i, from, kind))
    else => was_there
  }
}

proof fn one_more_entry(layout: Layout, entries: [Entry], done: Int) {
  require 0 <= done < entries.size
  claim every pen: Name, kind: Kind, i: Int {
    is_left_in(layout, entries[..done + 1], i, pen, kind)
      == is_left_after(layout, entries, done, i, pen, kind)
  } by {
    one_sighting(layout, entries, done, i, pen, kind)
  }
}

proof fn one_sighting(layout: Layout, entries: [Entry], done: Int, i: Int, pen: Name, kind: Kind) {
  require 0 <= done < entries.size
  claim is_left_in(layout, entries[..done + 1], i, pen, kind)
    == is_left_after(layout, entries, done, i, pen, kind)

  if 0 <= i < done
      and entries[i].1.event is :pass(name, _, _)
      and layout.gates.get(name) is some(gate) {
    (earlier, later) = (entries[..done][i + 1..], entries[..done + 1][i + 1..])
    prove later[..later.size - 1] == earlier and later[later.size - 1] == entries[done]
    prove every j in 0..earlier.size { later[..j] == earlier[..j] and later[j] == earlier[j] }
    prove stays(layout, gate.to, kind, later)
      == (stays(layout, gate.to, kind, earlier)
        and not (entries[done].1.event is :pass(exit, it, _)
          and it == kind
          and layout.gates.get(exit)?.from == ends_up(gate.to, earlier)))
  }
}
