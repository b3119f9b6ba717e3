// A pen isn't ready while it holds another family's animal or a disputed count. This states that
// from the helpers' reports, and not from the marks that a replay leaves on the pens.
import ./handover { may_count_twice }
import ./layout { Layout, outside }
import ./release { is_ready }
import ./replay { replay, script, steps_for }
import ./reports { Kind, Name }
import ./roster { entries_of, has_shifts, involves, is_part_of, shift_at, sighting_by }
import ./shift { Shift }
import ./steps { is_disputed_after }
import ./strays { ends_up, is_left_in, stays }
import ./timeline { Entry, Timeline }

part proofs/holdups

// How many animals of a kind a helper reports in these entries.
spec fn seen_by(helper: Name, kind: Kind, entries: [Entry]) -> Int {
  entries.sum(((id, observation)) => {
    if id.helper == helper and observation.event is :pass(_, it, heads) and it == kind {
      heads
    } else {
      0
    }
  })
}

// Whether two helpers differ about the kind of animal in a sighting. Each reported in its shift, or
// was named in its crew.
spec fn is_contested(timeline: Timeline, entry: Entry) -> Bool {
  :pass(gate, kind, _) = entry.1.event else return false
  entries = entries_of(timeline, gate, shift_at(timeline, gate, entry.1.at), timeline.entries.size)
  any a: Name, b: Name {
    entries.any(each => involves(each, a))
      and entries.any(each => involves(each, b))
      and seen_by(a, kind, entries) != seen_by(b, kind, entries)
  }
}

// A contested sighting holds up the pen on each side of its gate, or the one that it's merged into.
pub proof fn a_dispute_holds_up_release(layout: Layout, timeline: Timeline, index: Int, pen: Name) {
  require 0 <= index < timeline.entries.size, pen != outside

  spec entry = timeline.entries[index]

  require is_contested(timeline, entry)
  require entry.1.event is :pass(name, _, _)
    and layout.gates.get(name) is some(gate)
    and (pen == gate.from or pen == gate.to)

  claim if replay(layout, timeline) returns roundup {
    not is_ready(layout, roundup.corral, ends_up(pen, timeline.entries[index + 1..]))
  }

  if replay(layout, timeline) returns roundup and entry.1.event is :pass(name, _, _) {
    contest_is_found(timeline, roundup.shifts, entry)
    dispute_is_kept(layout, timeline, roundup.shifts, index, timeline.entries.size, pen, name)

    // It's this gate's own dispute that holds the pen up.
    prove roundup.corral.is_disputed(ends_up(pen, timeline.entries[index + 1..]), :gate(name))
  }
}

// Two helpers' sightings of one kind, within 10 seconds across a change of shift, never both count
// without a dispute. It's on each side of the gate, or in the pen that that side is merged into.
pub proof fn a_change_of_shift_hides_no_double(
  layout: Layout,
  timeline: Timeline,
  index: Int,
  other: Entry,
  name: Name,
  pen: Name,
) {
  require 0 <= index < timeline.entries.size, timeline.entries.has(other), pen != outside

  spec entry = timeline.entries[index]

  require entry.1.event is :pass(its_gate, kind, _)
    and other.1.event is :pass(other_gate, other_kind, _)
    and its_gate == name
    and other_gate == name
    and kind == other_kind
  require entry.0.helper != other.0.helper
  require entry.1.at - other.1.at <= 10s, other.1.at - entry.1.at <= 10s
  require shift_at(timeline, name, entry.1.at) != shift_at(timeline, name, other.1.at)
  require layout.gates.get(name) is some(gate) and (pen == gate.from or pen == gate.to)

  claim if replay(layout, timeline) returns roundup {
    roundup.corral.is_disputed(ends_up(pen, timeline.entries[index + 1..]), :gate(name))
  }

  if replay(layout, timeline) returns roundup {
    dispute_is_kept(layout, timeline, roundup.shifts, index, timeline.entries.size, pen, name)
  }
}

// An animal that any helper saw go into a pen holds up any other family's pen that it ends up in,
// unless one like it is seen leaving on the way.
pub proof fn a_stray_holds_up_release(
  layout: Layout,
  timeline: Timeline,
  index: Int,
  pen: Name,
  kind: Kind,
) {
  require 0 <= index < timeline.entries.size, pen != outside

  spec entry = timeline.entries[index]
  spec later = timeline.entries[index + 1..]

  require entry.1.event is :pass(name, it, _) and it == kind and layout.gates.get(name)?.to == pen
  require stays(layout, pen, kind, later)
  require layout.earmarks.get(kind.earmark) != layout.family_pens.get(ends_up(pen, later))

  claim if replay(layout, timeline) returns roundup {
    not is_ready(layout, roundup.corral, ends_up(pen, later))
  }

  if replay(layout, timeline) returns roundup and entry.1.event is :pass(name, _, _) {
    end = ends_up(pen, later)
    prove is_left_in(layout, timeline, timeline.entries.size, index, end, kind)
    if layout.is_stray(end, kind) and roundup.corral.held(end, kind) == 0 {
      // Here it's the dispute that holds the pen up, and not the animal.
      prove roundup.corral.is_disputed(end, :gate(name))
    }
  }
}
