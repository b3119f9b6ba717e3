// A recount says what a pen held at one moment. It's whole once its parts add up to its heads.
import ./herd { Herd }
import ./layout { Layout }
import ./parts { Part, count_in, heads_in }
import ./reports { Kind, Name, PenHeads, ReportId }
import ./timeline { Entry, Timeline }

pub data Recount { pen: Name, heads: PenHeads, parts: List<Part>, contradicts_another: Bool }

pub fn Recount.is_whole(self) -> Bool { heads_in(@parts) == @heads }

pub spec fn is_whole_recount(timeline: Timeline, entry: Entry, pen: Name) -> Bool {
  entry.1.event is :recount(it, heads)
    and it == pen
    and heads_in(timeline.parts_of(entry.0)) == heads
}

// What came of a recount.
pub data Finding { id: ReportId, pen: Name, outcome: Outcome }

pub type Outcome =
  | whole(change: Int)  // It changed the pen's animals, less its shortages, by this much.
  | unfinished(sum: Int, heads: PenHeads)

pub fn Finding.change(self) -> Int {
  if @outcome is :whole(change) { change } else { 0 }
}

pub fn makeup(parts: [Part]) -> Herd {
  claim every kind: Kind { result.count(kind) == count_in(parts, kind) }

  var herd = Herd()
  for part in parts { herd.add(part.kind, part.heads) }

  herd
}

// Whether an entry is a sighting at one of a pen's gates, or a merger with it.
pub spec fn disturbs(layout: Layout, entry: Entry, pen: Name) -> Bool {
  match entry.1.event {
    :pass(name, _, _) =>
      layout.gates.get(name) is some(gate) and (gate.from == pen or gate.to == pen)
    :merge(from, into) => from == pen or into == pen
    :shift(_, _) | :recount(_, _) | :part(_, _, _) => false
  }
}

// The place of a pen's last whole recount among these entries, unless it was disturbed afterward.
spec fn standing_recount(layout: Layout, timeline: Timeline, entries: [Entry], pen: Name) -> Int? {
  index = try entries.find_last_where(
    entry => is_whole_recount(timeline, entry, pen) or disturbs(layout, entry, pen)
  )
  if disturbs(layout, entries[index], pen) { none } else { index }
}

// Whether a whole recount differs from another helper's of the same animals.
pub spec fn contradicts_another(layout: Layout, timeline: Timeline, entry: Entry) -> Bool {
  opaque

  :recount(pen, _) = entry.1.event else return false
  earlier = timeline.before(entry)
  index = standing_recount(layout, timeline, earlier, pen) else return false
  other = earlier[index].0
  is_whole_recount(timeline, entry, pen) and other.helper != entry.0.helper and any kind: Kind {
    count_in(timeline.parts_of(other), kind) != count_in(timeline.parts_of(entry.0), kind)
  }
}

pub fn find_contradictions(layout: Layout, timeline: Timeline) -> Set<ReportId> {
  claim every entry in timeline.entries {
    result.has(entry.0) == contradicts_another(layout, timeline, entry)
  }

  var standing = Map<Name, Int>(), found = Set<ReportId>()
  for index, (id, observation) in timeline.entries {
    invariant every pen: Name {
      standing.get(pen) == standing_recount(layout, timeline, timeline.entries[..index], pen)
    }

    invariant every i, entry in timeline.entries {
      found.has(entry.0) == (i < index and contradicts_another(layout, timeline, entry))
    }

    match observation.event {
      :recount(pen, heads) if heads_in(timeline.parts_of(id)) == heads => {
        previous = standing.put(pen, index) else continue
        other = timeline.entries[previous].0
        if other.helper != id.helper and differ(timeline.parts_of(other), timeline.parts_of(id)) {
          found.add(id)
        }
      }
      :pass(name, _, _) if not standing.is_empty() => {
        gate = layout.gates.get(name) else panic("an observation's gate is in the layout")
        standing.swap_remove(gate.from)
        standing.swap_remove(gate.to)
      }
      :merge(from, into) => {
        standing.swap_remove(from)
        standing.swap_remove(into)
      }
      :pass(_, _, _) | :shift(_, _) | :recount(_, _) | :part(_, _, _) => {}
    }
  }

  found
}

fn differ(a: [Part], b: [Part]) -> Bool {
  claim result == any kind: Kind { count_in(a, kind) != count_in(b, kind) }

  makeup(a).counts != makeup(b).counts
}
