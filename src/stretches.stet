// Two tallies with the same sum can still leave different animals in a pen, if the pen lost some
// partway through. So a gate's sightings are divided into stretches, which are compared one by one.
import ./layout { Gate, Layout }
import ./recounts { is_whole, is_whole_recount }
import ./reports { Kind, Name, ReportId }
import ./timeline { Entry, Timeline }

// For each sighting that isn't in the first stretch, the report that began its stretch.
pub type Stretches = Map<ReportId, ReportId>

// A stretch begins when either of a gate's pens is merged away or has a whole recount, or when a
// stray of that kind is taken out of the family's pen that it leads to. Other animals leave all the
// time, and a second between two helpers' clocks would make a dispute of each.
spec fn begins_stretch(
  layout: Layout,
  timeline: Timeline,
  gate: Gate,
  kind: Kind,
  entry: Entry,
) -> Bool {
  starts_afresh(timeline, entry, gate.from)
    or starts_afresh(timeline, entry, gate.to)
    or removes_stray(layout, entry, gate.to, kind)
}

spec fn starts_afresh(timeline: Timeline, entry: Entry, pen: Name) -> Bool {
  (entry.1.event is :merge(from, _) and from == pen) or is_whole_recount(timeline, entry, pen)
}

spec fn removes_stray(layout: Layout, entry: Entry, pen: Name, kind: Kind) -> Bool {
  entry.1.event is :pass(name, it, _)
    and it == kind
    and layout.gates.get(name)?.from == pen
    and layout.is_stray(pen, kind)
}

// The report that began the stretch of a sighting, or none in the first stretch.
pub spec fn stretch_of(layout: Layout, timeline: Timeline, sighting: Entry) -> ReportId? {
  opaque

  :pass(name, kind, _) = sighting.1.event else return none
  gate = try layout.gates.get(name)
  earlier = timeline.before(sighting)
  start = try earlier.find_last_where(entry => begins_stretch(layout, timeline, gate, kind, entry))
  earlier[start].0
}

pub spec fn divides(layout: Layout, timeline: Timeline, stretches: Stretches) -> Bool {
  every entry in timeline.entries {
    stretches.get(entry.0) == stretch_of(layout, timeline, entry)
  }
}

pub fn divide(layout: Layout, timeline: Timeline) -> Stretches {
  claim divides(layout, timeline, result)

  // Where in the timeline each pen last started afresh, and last had each kind of stray taken out.
  var starts = Map<Name, Int>(), removals = Map<(Name, Kind), Int>()
  var stretches = Map<ReportId, ReportId>()
  for index, (id, observation) in timeline.entries {
    invariant every pen: Name {
      starts.get(pen)
        == timeline.entries[..index].find_last_where(entry => starts_afresh(timeline, entry, pen))
    }

    invariant every pen: Name, kind: Kind {
      removals.get((pen, kind)) == timeline.entries[..index].find_last_where(
        entry => removes_stray(layout, entry, pen, kind)
      )
    }

    invariant every i, entry in timeline.entries {
      stretches.get(entry.0) == if i < index { stretch_of(layout, timeline, entry) } else { none }
    }

    match observation.event {
      :merge(from, _) => starts[from] = index
      :pass(name, kind, _) => {
        gate = layout.gates.get(name) else panic("an observation's gate is in the layout")
        start =
          later(later(starts.get(gate.from), starts.get(gate.to)), removals.get((gate.to, kind)))
        prove start == timeline.entries[..index].find_last_where(
          entry => begins_stretch(layout, timeline, gate, kind, entry)
        )
        if start is some(at) {
          if stretches.is_empty() { stretches.reserve(timeline.entries.size - index) }
          stretches[id] = timeline.entries[at].0
        }

        if layout.is_stray(gate.from, kind) { removals[(gate.from, kind)] = index }
      }
      :recount(pen, heads) => if is_whole(timeline.parts_of(id), heads) { starts[pen] = index }
      :shift(_, _) | :part(_, _, _) => {}
    }
  }

  stretches
}

fn later(a: Int?, b: Int?) -> Int? {
  if a is some(first) and b is some(second) { max(first, second) } else { a else b }
}
