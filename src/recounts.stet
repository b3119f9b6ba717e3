// A recount says what a pen held at one moment. It's whole once its parts add up to its heads.
import ./herd { Herd }
import ./layout { Layout }
import ./parts { Part, count_in, heads_in }
import ./reports { Kind, Name, PenHeads, ReportId }
import ./timeline { Entry, Timeline }

pub data Recount { pen: Name, heads: PenHeads, parts: List<Part>, contradicts_another: Bool }

pub fn is_whole(parts: [Part], heads: PenHeads) -> Bool { heads_in(parts) == heads }

pub fn Recount.is_whole(self) -> Bool { is_whole(@parts, @heads) }

pub spec fn is_whole_recount(timeline: Timeline, entry: Entry, pen: Name) -> Bool {
  entry.1.event is :recount(it, heads)
    and it == pen
    and heads_in(timeline.parts_of(entry.0)) == heads
}

// What came of a recount.
pub data Finding { id: ReportId, pen: Name, outcome: Outcome }

pub type Outcome =
  | whole(change: Int)  // It changed the pen's animals, less its shortages, by this much.
  | unfinished(sum: Int, heads: PenHeads)

pub fn Finding.change(self) -> Int {
  if @outcome is :whole(change) { change } else { 0 }
}

pub fn makeup(parts: [Part]) -> Herd {
  claim every kind: Kind { result.count(kind) == count_in(parts, kind) }

  var herd = Herd()
  for part in parts { herd.add(part.kind, part.heads) }

  herd
}

// Whether an entry is a sighting at one of a pen's gates, or a merger with it.
pub spec fn disturbs(layout: Layout, entry: Entry, pen: Name) -> Bool {
  match entry.1.event {
    :pass(name, _, _) =>
      layout.gates.get(name) is some(gate) and (gate.from == pen or gate.to == pen)
    :merge(from, into) => from == pen or into == pen
    :shift(_, _) | :recount(_, _) | :part(_, _, _) => false
  }
}

// Whether one of these entries is a recount of a pen that has since had no whole one, and hasn't
// been disturbed.
spec fn is_standing_recount(
  layout: Layout,
  timeline: Timeline,
  entries: [Entry],
  index: Int,
  pen: Name,
) -> Bool {
  entries.get(index)?.1.event is some(:recount(it, _))
    and it == pen
    and every i in index + 1..entries.size {
      not (is_whole_recount(timeline, entries[i], pen) or disturbs(layout, entries[i], pen))
    }
}

// Whether an earlier recount is another helper's, and has other heads, or is whole and differs in
// some kind.
spec fn is_at_odds(timeline: Timeline, earlier: Entry, id: ReportId, heads: PenHeads) -> Bool {
  :recount(pen, its_heads) = earlier.1.event else return false
  earlier.0.helper != id.helper
    and (its_heads != heads
      or (is_whole_recount(timeline, earlier, pen) and any kind: Kind {
        count_in(timeline.parts_of(earlier.0), kind) != count_in(timeline.parts_of(id), kind)
      }))
}

// Whether a whole recount differs from another helper's of the same animals.
pub spec fn contradicts_another(layout: Layout, timeline: Timeline, entry: Entry) -> Bool {
  opaque

  :recount(pen, heads) = entry.1.event else return false
  earlier = timeline.before(entry)
  is_whole_recount(timeline, entry, pen) and any i in 0..earlier.size {
    is_standing_recount(layout, timeline, earlier, i, pen)
      and is_at_odds(timeline, earlier[i], entry.0, heads)
  }
}

pub fn find_contradictions(layout: Layout, timeline: Timeline) -> Set<ReportId> {
  claim every entry in timeline.entries {
    result.has(entry.0) == contradicts_another(layout, timeline, entry)
  }

  var standing = Map<Name, List<Int>>(), found = Set<ReportId>()
  for index, (id, observation) in timeline.entries {
    invariant every pen: Name, i: Int {
      (standing.get(pen) is some(indexes) and indexes.has(i))
        == is_standing_recount(layout, timeline, timeline.entries[..index], i, pen)
    }

    invariant every i, entry in timeline.entries {
      found.has(entry.0) == (i < index and contradicts_another(layout, timeline, entry))
    }

    match observation.event {
      :recount(pen, heads) => {
        edit indexes = standing.get_or_insert(pen, [])
        if is_whole(timeline.parts_of(id), heads) {
          if indexes.any(i => disagrees(timeline, timeline.entries[i], id, heads)) { found.add(id) }
          indexes.clear()
        }

        indexes.push(index)
      }
      :pass(name, _, _) if not standing.is_empty() => {
        gate = layout.gates.get(name) else panic("an observation's gate is in the layout")
        standing.swap_remove(gate.from)
        standing.swap_remove(gate.to)
      }
      :merge(from, into) => {
        standing.swap_remove(from)
        standing.swap_remove(into)
      }
      :pass(_, _, _) | :shift(_, _) | :part(_, _, _) => {}
    }
  }

  found
}

fn disagrees(timeline: Timeline, earlier: Entry, id: ReportId, heads: PenHeads) -> Bool {
  claim result == is_at_odds(timeline, earlier, id, heads)

  parts = timeline.parts_of(earlier.0)
  earlier.0.helper != id.helper
    and earlier.1.event is :recount(_, its_heads)
    and (its_heads != heads
      or (is_whole(parts, its_heads) and differ(parts, timeline.parts_of(id))))
}

fn differ(a: [Part], b: [Part]) -> Bool {
  claim result == any kind: Kind { count_in(a, kind) != count_in(b, kind) }

  makeup(a).counts != makeup(b).counts
}
