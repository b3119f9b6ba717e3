// A pen's makeup comes from the counted tallies alone, so it can lack a stray that another helper
// saw. This follows every arrival through the mergers, to find those that the pens don't show.
//
// An *arrival* is a report that puts animals in a pen. It's a sighting, or else a part, whose
// animals are taken to enter the pen at the time of its recount.
import ./corral { Corral }
import ./doubts { Doubt, Doubts }
import ./layout { Layout }
import ./lists
import ./parts { Part, is_part_for }
import ./reports { Kind, Name, ReportId, Source }
import ./timeline { Entry, Timeline }

part proofs/strays

// The pen that a pen's animals are in after these entries' mergers.
pub spec fn ends_up(pen: Name, entries: [Entry]) -> Name {
  last = entries.last() else return pen
  before = ends_up(pen, entries[..entries.size - 1])
  if last.1.event is :merge(from, into) and from == before { into } else { before }
}

// Whether no later sighting has an animal of this kind leave the pen that `pen`'s are then in.
pub spec fn stays(layout: Layout, pen: Name, kind: Kind, later: [Entry]) -> Bool {
  every i in 0..later.size {
    not (later[i].1.event is :pass(name, it, _)
      and it == kind
      and layout.gates.get(name)?.from == ends_up(pen, later[..i]))
  }
}

// The index from which the arrival at an index is followed. A sighting's is its own,
// and a part's is its recount's.
pub spec fn start_of(timeline: Timeline, index: Int) -> Int? {
  claim if result is some(start) { 0 <= start < timeline.entries.size }

  entry = try timeline.entries.get(index)
  if entry.1.event is :pass(_, _, _) { return index }
  timeline.entries.find_where(it => it.1.event is :recount(_, _) and is_part_for(entry, it.0))
}

// The pen that a sighting or a recount puts its animals in.
pub spec fn pen_entered(layout: Layout, entry: Entry) -> Name? {
  match entry.1.event {
    :pass(name, _, _) => layout.gates.get(name)?.to
    :recount(pen, _) => pen
    :merge(_, _) | :shift(_, _) | :part(_, _, _) => none
  }
}

pub spec fn is_of_kind(timeline: Timeline, index: Int, kind: Kind) -> Bool {
  timeline.entries.get(index)?.1.event is some(:pass(_, it, _) | :part(_, it, _)) and it == kind
}

// Whether the arrival at an index is of this kind, and is in this pen after the first `size`
// entries, with none like it leaving.
pub spec fn is_left_in(
  layout: Layout,
  timeline: Timeline,
  size: Int,
  index: Int,
  pen: Name,
  kind: Kind,
) -> Bool {
  opaque

  is_of_kind(timeline, index, kind)
    and start_of(timeline, index) is some(start)
    and start < size <= timeline.entries.size
    and pen_entered(layout, timeline.entries[start]) is some(first)
    and stays(layout, first, kind, timeline.entries[start + 1..size])
    and ends_up(first, timeline.entries[start + 1..size]) == pen
}

// Whether an arrival is left in a family's pen where it's a stray, and which shows none like it.
spec fn is_hidden_in(
  layout: Layout,
  timeline: Timeline,
  corral: Corral,
  index: Int,
  pen: Name,
) -> Bool {
  timeline.entries.get(index)?.1.event is some(:pass(_, kind, _) | :part(_, kind, _))
    and is_left_in(layout, timeline, timeline.entries.size, index, pen, kind)
    and layout.is_stray(pen, kind)
    and corral.held(pen, kind) == 0
}

// Whether a sighting at this gate, or a part of this recount, is hidden in this pen.
pub spec fn hides_stray(
  layout: Layout,
  timeline: Timeline,
  corral: Corral,
  pen: Name,
  source: Source,
) -> Bool {
  any i in 0..timeline.entries.size {
    is_at(timeline, i, source) and is_hidden_in(layout, timeline, corral, i, pen)
  }
}

spec fn is_at(timeline: Timeline, index: Int, source: Source) -> Bool {
  timeline.entries.get(index) is some(entry) and source_of(entry) == source
}

pub fn source_of(entry: Entry) -> Source? {
  match entry.1.event {
    :pass(gate, _, _) => :gate(gate)
    :part(number, _, _) => :recount(ReportId { helper: entry.0.helper, number })
    :merge(_, _) | :shift(_, _) | :recount(_, _) => none
  }
}

pub spec fn are_hidden(layout: Layout, timeline: Timeline, corral: Corral, doubts: Doubts) -> Bool {
  every i, entry in timeline.entries {
    doubts.has(entry.0) == any pen: Name { is_hidden_in(layout, timeline, corral, i, pen) }
  }
}

// Disputes each pen that hides a stray, and returns those arrivals.
pub fn dispute_hidden(layout: Layout, timeline: Timeline, edit corral: Corral) -> Doubts {
  claim corral.has_counts_of(old corral) and are_hidden(layout, timeline, corral, result)
  claim every pen: Name, source: Source {
    corral.is_disputed(pen, source)
      == ((old corral).is_disputed(pen, source)
        or hides_stray(layout, timeline, corral, pen, source))
  }

  hidden = find_hidden(layout, timeline, corral)
  var doubts = Map<ReportId, Doubt>()
  for done, (index, pen) in hidden {
    invariant every i, entry in timeline.entries {
      doubts.has(entry.0) == any j in 0..done { hidden[j].0 == i }
    }

    invariant every name: Name, source: Source {
      corral.is_disputed(name, source)
        == ((old corral).is_disputed(name, source)
          or any j in 0..done { hidden[j].1 == name and is_at(timeline, hidden[j].0, source) })
    }

    origin = source_of(timeline.entries[index]) else panic("only sightings and parts are followed")
    corral.dispute(pen, origin)
    doubts[timeline.entries[index].0] = Doubt { source: origin, reason: :stray(pen) }
  }

  prove every i: Int, pen: Name {
    hidden.has((i, pen)) == is_hidden_in(layout, timeline, corral, i, pen)
  }

  prove every (i, pen) in hidden { is_hidden_in(layout, timeline, corral, i, pen) }

  doubts
}

// Returns each such arrival's index in the timeline, with its pen.
fn find_hidden(layout: Layout, timeline: Timeline, corral: Corral) -> List<(Int, Name)> {
  claim every i: Int, pen: Name {
    result.has((i, pen)) == is_hidden_in(layout, timeline, corral, i, pen)
  }

  pens = follow(layout, timeline)
  var hidden = List<(Int, Name)>()
  for pen, arrivals in pens {
    invariant every i: Int, name: Name {
      hidden.has((i, name))
        == (not _rest.has(name) and is_hidden_in(layout, timeline, corral, i, name))
    }

    indexes = arrivals.unshown_strays(layout, corral, pen)
    hidden.append(indexes.map(index => (index, pen)))
  }

  hidden
}

fn follow(layout: Layout, timeline: Timeline) -> Map<Name, Arrivals> {
  claim are_followed(layout, timeline, timeline.entries.size, result)

  var pens = Map<Name, Arrivals>()
  for index, (id, observation) in timeline.entries {
    invariant are_followed(layout, timeline, index, pens)

    proof one_more_entry(layout, timeline, index)
    match observation.event {
      :pass(name, kind, _) => {
        gate = layout.gates.get(name) else panic("an observation's gate is in the layout")
        if edit pens.get(gate.from) is some(left) { left.let_out(kind) }
        pens.get_or_insert(gate.to, Arrivals {}).add(kind, index)
      }
      :merge(from, into) => {
        emptied = pens.swap_remove(from) else continue
        pens.get_or_insert(into, Arrivals {}).take_in(emptied)
      }
      :recount(pen, _) => pens.get_or_insert(pen, Arrivals {}).add_parts(timeline.parts_of(id))
      :shift(_, _) | :part(_, _, _) => {}
    }
  }

  pens
}

// The arrivals that have reached a pen and not left it, by their indexes in the timeline.
type Arrivals { indexes: Map<Kind, List<Int>> = Map() }

spec fn Arrivals.has(self, kind: Kind, index: Int) -> Bool {
  @indexes.get(kind) is some(indexes) and indexes.has(index)
}

fn Arrivals.add(edit self, kind: Kind, index: Int) {
  claim every each: Kind, i: Int {
    @has(each, i) == ((old self).has(each, i) or (each == kind and i == index))
  }

  @indexes.get_or_insert(kind, []).push(index)
}

fn Arrivals.add_parts(edit self, parts: [Part]) {
  claim every kind: Kind, i: Int {
    @has(kind, i)
      == ((old self).has(kind, i) or any part in parts { part.kind == kind and part.index == i })
  }

  for part in parts { @add(part.kind, part.index) }
}

// The animal that leaves could be any of its kind, so none of them is followed further.
fn Arrivals.let_out(edit self, kind: Kind) {
  claim every each: Kind, i: Int { @has(each, i) == ((old self).has(each, i) and each != kind) }

  @indexes.swap_remove(kind)
}

// Always moves the smaller of two, so that a long series of mergers stays fast.
fn Arrivals.take_in(edit self, take other: Arrivals) {
  claim every kind: Kind, i: Int {
    @has(kind, i) == ((old self).has(kind, i) or (old other).has(kind, i))
  }

  if other.indexes.size > @indexes.size { swap(edit self, edit other) }

  spec (larger, smaller) = (self, other)
  for done, (kind, indexes) in take other.indexes.into_list() {
    invariant every each: Kind, i: Int {
      @has(each, i)
        == (larger.has(each, i)
          or (smaller.indexes.position(each) is some(at) and at < done and smaller.has(each, i)))
    }

    lists.append_unordered(edit @indexes.get_or_insert(kind, []), indexes)
  }
}

fn Arrivals.unshown_strays(self, layout: Layout, corral: Corral, pen: Name) -> List<Int> {
  claim every i: Int {
    result.has(i) == any kind: Kind {
      @has(kind, i) and layout.is_stray(pen, kind) and corral.held(pen, kind) == 0
    }
  }

  var found = List<Int>()
  for kind, indexes in @indexes {
    invariant every i: Int {
      found.has(i) == any each: Kind {
        not _rest.has(each)
          and @has(each, i)
          and layout.is_stray(pen, each)
          and corral.held(pen, each) == 0
      }
    }

    if layout.is_stray(pen, kind) and not corral.holds(pen, kind) { found.extend(indexes) }
  }

  found
}
