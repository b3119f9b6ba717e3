// A stray is followed only until one of its kind leaves, and after that just the pen's count shows
// that there are more. A recount replaces that count, so this keeps its own, from the reports.
import ./corral { Corral }
import ./layout { Layout }
import ./matching { Matcher, Seen }
import ./parts { Part, heads_in }
import ./recounts { makeup }
import ./release { status }
import ./reports { Kind, Name, ReportId, Source }
import ./strays { join, source_of }
import ./timeline { Timeline }

// A sighting or a part that may be of a stray that's still in a pen.
pub data Leftover { pen: Name, id: ReportId, source: Source }

// Disputes each recounted pen that would be ready, though more strays were reported going in than
// leaving. Returns those reports. `is_repeat` marks each entry that's the later of two sightings
// across a change of shift.
pub fn dispute_leftovers(
  layout: Layout,
  timeline: Timeline,
  is_repeat: [Bool],
  edit corral: Corral,
) -> List<Leftover> {
  claim corral.has_counts_of(old corral)
  claim result.is_empty() or any entry in timeline.entries { entry.1.event is :recount(_, _) }
  claim every pen: Name, source: Source {
    corral.is_disputed(pen, source)
      == ((old corral).is_disputed(pen, source) or has_leftover(result, pen, source))
  }

  leftovers = find_leftovers(layout, timeline, is_repeat, corral)
  for leftover in leftovers { corral.dispute(leftover.pen, leftover.source) }

  leftovers
}

pub spec fn has_leftover(leftovers: [Leftover], pen: Name, source: Source) -> Bool {
  any leftover in leftovers { leftover.pen == pen and leftover.source == source }
}

fn find_leftovers(
  layout: Layout,
  timeline: Timeline,
  is_repeat: [Bool],
  corral: Corral,
) -> List<Leftover> {
  var leftovers = List<Leftover>()
  if not timeline.entries.any(entry => entry.1.event is :recount(_, _)) { return leftovers }

  for pen, inside in count_heads(layout, timeline, is_repeat) {
    if not inside.is_recounted or status(layout, pen, corral.pen(pen)) is not :ready { continue }
    for kind, group in inside.groups {
      if not layout.is_stray(pen, kind) { continue }
      for index in group.reports {
        entry = timeline.entries[index]
        source = source_of(entry) else panic("only sightings and parts are counted")
        leftovers.push(Leftover { pen, id: entry.0, source })
      }
    }
  }

  leftovers
}

fn count_heads(layout: Layout, timeline: Timeline, is_repeat: [Bool]) -> Map<Name, Inside> {
  // Most animals are where they belong, and those only matter if a merger can make strays of them.
  merged_away = Set.of(timeline.entries.filter_map(entry => if entry.1.event is :merge(from, _) {
    from
  } else {
    none
  }))

  var pens = Map<Name, Inside>(), shifts = Map<Name, Int>()
  for index, (id, observation) in timeline.entries {
    match observation.event {
      :pass(name, kind, heads) => {
        gate = layout.gates.get(name) else panic("an observation's gate is in the layout")
        seen = Seen { helper: id.helper, at: observation.at, heads }
        passage = Passage { index, gate: name, shift: shifts.get(name) else -1, seen }
        if layout.is_stray(gate.from, kind) {
          pens.get_or_insert(gate.from, Inside {}).let_out(kind, passage, is_repeat[index])
        } else if merged_away.has(gate.from) and edit pens.get(gate.from) is some(left) {
          left.forget(kind, index)
        }

        if layout.is_stray(gate.to, kind) or merged_away.has(gate.to) {
          pens.get_or_insert(gate.to, Inside {}).let_in(kind, passage)
        }
      }
      :merge(from, into) => {
        emptied = pens.get_or_insert(from, Inside {}).empty(index)
        pens.get_or_insert(into, Inside {}).take_in(emptied, index)
      }
      :recount(pen, heads) => {
        edit inside = pens.get_or_insert(pen, Inside {})
        inside.add_parts(timeline.parts_of(id))
        if heads_in(timeline.parts_of(id)) == heads {
          inside.is_recounted = true
          inside.last_refill = index
        }
      }
      :shift(gate, _) => shifts[gate] = index
      :part(_, _, _) => {}
    }
  }

  pens
}

// How many of a kind a pen has by the reports, with those reports' places in the timeline.
type Group { heads: Int = 0, reports: List<Int> = [] }

// A sighting, with its place in the timeline and that of the report that began its shift.
data Passage { index: Int, gate: Str, shift: Int, seen: Seen }

// The sightings of one kind at a pen's gates. Here and below, a place is -1 until there is one.
type Traffic { gates: List<AtGate> = [], last_in: Int = -1, last_out: Int = -1 }
type AtGate { gate: Str, since: Int, matcher: Matcher = Matcher() }

// Returns a gate's matcher, which has only the sightings after the place `since`.
fn Traffic.at_gate(edit self, gate: Str, since: Int) -> edit Matcher {
  from gate

  @gates.retain(it => it.gate != gate or it.since == since)
  if not @gates.any(it => it.gate == gate) { @gates.push(AtGate { gate, since }) }
  edit found = @gates.first_where(it => it.gate == gate) else panic("it was just added")
  found.matcher
}

// A run ends when animals go the other way. A merger or a whole recount may bring any kind in.
type Inside {
  groups: Map<Kind, Group> = Map(),
  is_recounted: Bool = false,  // It, or a pen that was merged into it, has had a whole recount.
  traffic: Map<Kind, Traffic> = Map(),
  last_emptied: Int = -1,  // when it was merged away
  last_refill: Int = -1,   // when it took in another pen, or had a whole recount
}

// An animal that's seen going in on both sides of the pen's being emptied may be in either pen, so
// it counts in both.
fn Inside.let_in(edit self, kind: Kind, passage: Passage) {
  from passage

  edit traffic = @traffic.get_or_insert(kind, Traffic {})
  traffic.last_in = passage.index
  run_start = traffic.last_out
  heads =
    traffic.at_gate(passage.gate, max(passage.shift, @last_emptied)).add(passage.seen, run_start)
  edit group = @groups.get_or_insert(kind, Group {})
  group.heads += heads
  group.reports.push(passage.index)
}

// A stray that leaves is matched across a change of shift too. A repeat accounts for none, but it's
// still matched, or another helper's sighting of the same animal would account for one.
fn Inside.let_out(edit self, kind: Kind, passage: Passage, is_repeat: Bool) {
  from passage

  edit traffic = @traffic.get_or_insert(kind, Traffic {})
  traffic.last_out = passage.index
  run_start = max(max(traffic.last_in, passage.shift), max(@last_emptied, @last_refill))
  heads = traffic.at_gate(passage.gate, since: -1).add(passage.seen, run_start)
  edit group = @groups.get(kind) else return
  if not is_repeat { group.heads -= heads }
  if group.heads <= 0 { @groups.swap_remove(kind) }
}

// Where a kind isn't a stray, hundreds come and go, and those are the slips that a recount settles.
fn Inside.forget(edit self, kind: Kind, index: Int) {
  @groups.swap_remove(kind)
  if edit @traffic.get(kind) is some(traffic) { traffic.last_out = index }
}

// A recount sees the same animals again, so it can only show that there are more.
fn Inside.add_parts(edit self, parts: [Part]) {
  counted = makeup(parts)
  for part in parts {
    edit group = @groups.get_or_insert(part.kind, Group {})
    group.heads = max(group.heads, counted.count(part.kind))
    group.reports.push(part.index)
  }
}

// Returns what goes with the pen's animals. What was seen at its gates stays.
fn Inside.empty(edit self, index: Int) -> Inside {
  @last_emptied = index
  Inside { groups: replace(edit @groups, Map()), is_recounted: replace(edit @is_recounted, false) }
}

// Always moves the smaller of two, so that a long series of mergers stays fast.
fn Inside.take_in(edit self, take other: Inside, index: Int) {
  @is_recounted = @is_recounted or other.is_recounted
  @last_refill = index
  if other.groups.size > @groups.size { swap(edit @groups, edit other.groups) }
  for (kind, more) in take other.groups.into_list() {
    edit group = @groups.get_or_insert(kind, Group {})
    group.heads += more.heads
    join(edit group.reports, take more.reports)
  }
}
