// Two tallies with the same sum can still leave different animals in a pen, if the pen lost some
// partway through. So a gate's sightings are divided into stretches, which are compared one by one.
import ./layout { Gate, Layout }
import ./reports { Kind, Name, ReportId }
import ./timeline { Entry, Timeline }

// For each sighting that isn't in the first stretch, the report that began its stretch.
pub type Stretches = Map<ReportId, ReportId>

// A stretch begins when either of a gate's pens is merged away, or when a stray of that kind is
// taken out of the family's pen that it leads to. Other animals leave all the time, and a second
// between two helpers' clocks would make a dispute of each.
spec fn begins_stretch(layout: Layout, gate: Gate, kind: Kind, entry: Entry) -> Bool {
  empties(entry, gate.from)
    or empties(entry, gate.to)
    or removes_stray(layout, entry, gate.to, kind)
}

spec fn empties(entry: Entry, pen: Name) -> Bool {
  entry.1.event is :merge(from, _) and from == pen
}

spec fn removes_stray(layout: Layout, entry: Entry, pen: Name, kind: Kind) -> Bool {
  entry.1.event is :pass(name, it, _)
    and it == kind
    and layout.gates.get(name)?.from == pen
    and layout.is_stray(pen, kind)
}

// The report that began the stretch of the sighting at an index, or none in the first stretch.
spec fn stretch_at(layout: Layout, timeline: Timeline, index: Int) -> ReportId? {
  require 0 <= index < timeline.entries.size

  :pass(name, kind, _) = timeline.entries[index].1.event else return none
  gate = try layout.gates.get(name)
  start = try timeline.entries[..index].find_last_where(
    entry => begins_stretch(layout, gate, kind, entry)
  )
  timeline.entries[start].0
}

pub spec fn divides(layout: Layout, timeline: Timeline, stretches: Stretches) -> Bool {
  every i, entry in timeline.entries { stretches.get(entry.0) == stretch_at(layout, timeline, i) }
}

pub fn divide(layout: Layout, timeline: Timeline) -> Stretches {
  claim divides(layout, timeline, result)

  // Where in the timeline each pen was last merged away, and last had each kind of stray taken out.
  var mergers = Map<Name, Int>(), removals = Map<(Name, Kind), Int>()
  var stretches = Map<ReportId, ReportId>()
  for index, (id, observation) in timeline.entries {
    invariant every pen: Name {
      mergers.get(pen) == timeline.entries[..index].find_last_where(entry => empties(entry, pen))
    }

    invariant every pen: Name, kind: Kind {
      removals.get((pen, kind)) == timeline.entries[..index].find_last_where(
        entry => removes_stray(layout, entry, pen, kind)
      )
    }

    invariant every i, entry in timeline.entries {
      stretches.get(entry.0) == if i < index { stretch_at(layout, timeline, i) } else { none }
    }

    match observation.event {
      :merge(from, _) => mergers[from] = index
      :pass(name, kind, _) => {
        gate = layout.gates.get(name) else panic("an observation's gate is in the layout")
        start =
          later(later(mergers.get(gate.from), mergers.get(gate.to)), removals.get((gate.to, kind)))
        prove start == timeline.entries[..index].find_last_where(
          entry => begins_stretch(layout, gate, kind, entry)
        )
        if start is some(at) { stretches[id] = timeline.entries[at].0 }
        if layout.is_stray(gate.from, kind) { removals[(gate.from, kind)] = index }
      }
      :shift(_, _) | :recount(_, _) | :part(_, _, _) => {}
    }
  }

  stretches
}

fn later(a: Int?, b: Int?) -> Int? {
  if a is some(first) and b is some(second) { max(first, second) } else { a else b }
}
