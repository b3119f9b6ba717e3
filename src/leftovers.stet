// A stray is followed only until one of its kind leaves, and after that just the pen's count shows
// that there are more. A recount replaces that count, so this keeps its own, from the reports.
import ./corral { Corral }
import ./doubts { Doubt, Doubts }
import ./handover
import ./layout { Layout }
import ./lists
import ./matching { Batch }
import ./parts { Part }
import ./recounts { is_whole, makeup }
import ./release { status }
import ./reports { Kind, Name, ReportId, Source }
import ./roster { Roster }
import ./strays { source_of }
import ./timeline { Timeline }
import ./traffic { Passage, Traffic }

// Disputes each recounted pen that would be ready, though more strays were reported going in than
// leaving. Returns those reports.
pub fn dispute_leftovers(
  layout: Layout,
  timeline: Timeline,
  roster: Roster,
  doubles: Doubts,
  edit corral: Corral,
) -> Doubts {
  claim corral.has_counts_of(old corral)
  claim result.is_empty() or any entry in timeline.entries { entry.1.event is :recount(_, _) }
  claim every pen: Name, source: Source {
    corral.is_disputed(pen, source)
      == ((old corral).is_disputed(pen, source) or has_leftover(result, pen, source))
  }

  if not timeline.entries.any(entry => entry.1.event is :recount(_, _)) { return Map() }

  pens = count_heads(layout, timeline, roster, doubles)
  leftovers = find_leftovers(layout, timeline, pens, corral)
  for _, doubt in leftovers {
    invariant every pen: Name, source: Source {
      corral.is_disputed(pen, source)
        == ((old corral).is_disputed(pen, source) or any key, done in leftovers {
          not _rest.has(key) and done.reason == :stray(pen) and done.source == source
        })
    }

    if doubt.reason is :stray(pen) { corral.dispute(pen, doubt.source) }
  }

  leftovers
}

pub spec fn has_leftover(leftovers: Doubts, pen: Name, source: Source) -> Bool {
  any _, doubt in leftovers { doubt.reason == :stray(pen) and doubt.source == source }
}

fn find_leftovers(
  layout: Layout,
  timeline: Timeline,
  pens: Map<Name, Ledger>,
  corral: Corral,
) -> Doubts {
  var leftovers = Map<ReportId, Doubt>()
  for pen, ledger in pens {
    if not ledger.stock.is_recounted { continue }
    if status(layout, pen, corral.pen(pen)) is not :ready { continue }
    for kind, group in ledger.stock.groups {
      if not layout.is_stray(pen, kind) { continue }
      for index in group.reports {
        entry = timeline.entries[index]
        source = source_of(entry) else panic("only sightings and parts are counted")
        leftovers[entry.0] = Doubt { source, reason: :stray(pen) }
      }
    }
  }

  leftovers
}

fn count_heads(
  layout: Layout,
  timeline: Timeline,
  roster: Roster,
  doubles: Doubts,
) -> Map<Name, Ledger> {
  // Most animals are where they belong, and those only matter if a merger can make strays of them.
  merged_away = Set.of(timeline.entries.filter_map(entry => if entry.1.event is :merge(from, _) {
    from
  } else {
    none
  }))

  var pens = Map<Name, Ledger>()
  for index, (id, observation) in timeline.entries {
    match observation.event {
      :pass(name, kind, heads) => {
        gate = layout.gates.get(name) else panic("an observation's gate is in the layout")
        batch = Batch { helper: id.helper, at: observation.at, heads }
        passage = Passage { index, gate: name, shift: roster.shift_of(index), batch }
        if layout.is_stray(gate.from, kind) {
          is_repeat = handover.is_repeat(doubles, id)
          pens.get_or_insert(gate.from, Ledger {}).let_out(kind, passage, is_repeat)
        } else if merged_away.has(gate.from) and edit pens.get(gate.from) is some(left) {
          left.forget(kind, index)
        }

        if layout.is_stray(gate.to, kind) or merged_away.has(gate.to) {
          pens.get_or_insert(gate.to, Ledger {}).let_in(kind, passage)
        }
      }
      :merge(from, into) => {
        moved = pens.get_or_insert(from, Ledger {}).merge_away(index)
        pens.get_or_insert(into, Ledger {}).take_in(moved, index)
      }
      :recount(pen, heads) => {
        edit ledger = pens.get_or_insert(pen, Ledger {})
        ledger.stock.add_parts(timeline.parts_of(id))
        if is_whole(timeline.parts_of(id), heads) { ledger.note_whole_recount(index) }
      }
      :shift(_, _) | :part(_, _, _) => {}
    }
  }

  pens
}

// ## One pen

// What the reports say of a pen. In a merger its stock goes to the other pen, and its traffic
// stays.
type Ledger { stock: Stock = Stock {}, traffic: Traffic = Traffic() }

fn Ledger.let_in(edit self, kind: Kind, passage: Passage) {
  from passage

  @stock.add(kind, @traffic.count_going_in(kind, passage), passage.index)
}

// A repeat accounts for none, but it's still matched, or another helper's sighting of the same
// animal would account for one.
fn Ledger.let_out(edit self, kind: Kind, passage: Passage, is_repeat: Bool) {
  from passage

  heads = @traffic.count_leaving(kind, passage)
  @stock.remove(kind, if is_repeat { 0 } else { heads })
}

// Where a kind isn't a stray, hundreds come and go, and those are the slips that a recount settles.
fn Ledger.forget(edit self, kind: Kind, index: Int) {
  @traffic.note_leaving(kind, index)
  @stock.groups.swap_remove(kind)
}

fn Ledger.merge_away(edit self, index: Int) -> Stock {
  @traffic.note_merged_away(index)
  replace(edit @stock, Stock {})
}

fn Ledger.take_in(edit self, take moved: Stock, index: Int) {
  @traffic.note_refilled(index)
  @stock.add_all(moved)
}

fn Ledger.note_whole_recount(edit self, index: Int) {
  @traffic.note_refilled(index)
  @stock.is_recounted = true
}

// ## Its animals

type Stock {
  groups: Map<Kind, Group> = Map(),
  is_recounted: Bool = false,  // Their pen, or one that was merged into it, had a whole recount.
}

// How many of a kind a pen has by the reports, with those reports' indexes in the timeline.
type Group { heads: Int = 0, reports: List<Int> = [] }

fn Stock.add(edit self, kind: Kind, heads: Int, report: Int) {
  edit group = @groups.get_or_insert(kind, Group {})
  group.heads += heads
  group.reports.push(report)
}

// Once none of a kind is left, its reports are all accounted for.
fn Stock.remove(edit self, kind: Kind, heads: Int) {
  edit group = @groups.get(kind) else return
  group.heads -= heads
  if group.heads <= 0 { @groups.swap_remove(kind) }
}

// A recount sees the same animals again, so it can only show that there are more.
fn Stock.add_parts(edit self, parts: [Part]) {
  counted = makeup(parts)
  for part in parts {
    edit group = @groups.get_or_insert(part.kind, Group {})
    group.heads = max(group.heads, counted.count(part.kind))
    group.reports.push(part.index)
  }
}

// Always moves the smaller of two, so that a long series of mergers stays fast.
fn Stock.add_all(edit self, take other: Stock) {
  @is_recounted = @is_recounted or other.is_recounted
  if other.groups.size > @groups.size { swap(edit @groups, edit other.groups) }
  for (kind, more) in take other.groups.into_list() {
    edit group = @groups.get_or_insert(kind, Group {})
    group.heads += more.heads
    lists.append_unordered(edit group.reports, take more.reports)
  }
}
