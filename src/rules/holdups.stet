// A pen isn't ready while it holds another family's animal or a disputed count. This states that
// from the helpers' reports, and not from the marks that a replay leaves on the pens.
import ../handover { may_count_twice }
import ../layout { Layout, outside }
import ../recounts { is_whole_recount }
import ../parts { is_part_for }
import ../release { is_ready }
import ../replay { replay, script, steps_for }
import ../reports { Kind, Name, Source }
import ../roster { entries_of, has_shifts, involves, is_part_of, shift_at, sighting_by }
import ../shift { Shift }
import ../steps { is_disputed_after, is_recounted }
import ../strays { ends_up, is_left_in, is_of_kind, start_of, stays }
import ../stretches { stretch_of }
import ../timeline { Entry, Timeline }

part proofs/holdups

// How many animals of a kind a helper reports in these entries.
spec fn seen_by(helper: Name, kind: Kind, entries: [Entry]) -> Int {
  entries.sum(((id, observation)) => {
    if id.helper == helper and observation.event is :pass(_, it, heads) and it == kind {
      heads
    } else {
      0
    }
  })
}

// Whether two helpers differ about the kind of animal in a sighting. Each reported in its shift, or
// was named in its crew.
spec fn is_contested(timeline: Timeline, entry: Entry) -> Bool {
  :pass(gate, kind, _) = entry.1.event else return false
  entries = entries_of(timeline, gate, shift_at(timeline, gate, entry.1.at), timeline.entries.size)
  any a: Name, b: Name {
    entries.any(each => involves(each, a))
      and entries.any(each => involves(each, b))
      and seen_by(a, kind, entries) != seen_by(b, kind, entries)
  }
}

// Whether one of these entries is a whole recount of the pen that `pen`'s animals are then in.
pub spec fn is_cleared(timeline: Timeline, pen: Name, later: [Entry]) -> Bool {
  any i in 0..later.size {
    is_whole_recount(timeline, later[i], ends_up(pen, later[..i]))
  }
}

// A contested sighting holds up the pen on each side of its gate, or the one that it's merged into,
// unless a whole recount came before it or has cleared it since.
pub proof fn a_dispute_holds_up_release(layout: Layout, timeline: Timeline, index: Int, pen: Name) {
  require 0 <= index < timeline.entries.size, pen != outside

  spec entry = timeline.entries[index]

  require is_contested(timeline, entry)
  require entry.1.event is :pass(name, _, _)
    and layout.gates.get(name) is some(gate)
    and (pen == gate.from or pen == gate.to)
  require every i in 0..index { not is_whole_recount(timeline, timeline.entries[i], pen) }
  require not is_cleared(timeline, pen, timeline.entries[index + 1..])

  claim if replay(layout, timeline) returns roundup {
    not is_ready(layout, roundup.corral, ends_up(pen, timeline.entries[index + 1..]))
  }

  if replay(layout, timeline) returns roundup and entry.1.event is :pass(name, _, _) {
    contest_is_found(timeline, roundup.shifts, entry)
    recounts_are_scripted(layout, timeline, roundup.shifts, index, pen)
    sighting_disputes(layout, timeline, roundup.shifts, index, pen, name)
    dispute_is_kept(
      layout,
      timeline,
      roundup.shifts,
      index,
      timeline.entries.size,
      pen,
      :gate(name),
    )

    // It's this gate's own dispute that holds the pen up.
    prove roundup.corral.is_disputed(ends_up(pen, timeline.entries[index + 1..]), :gate(name))
  }
}

// Even a recounted pen is held up by a sighting in whose own stretch the tallies differ on its
// kind.
pub proof fn a_new_dispute_holds_up_release(
  layout: Layout,
  timeline: Timeline,
  index: Int,
  pen: Name,
) {
  require 0 <= index < timeline.entries.size, pen != outside

  spec entry = timeline.entries[index]

  require entry.1.event is :pass(name, _, _)
    and layout.gates.get(name) is some(gate)
    and (pen == gate.from or pen == gate.to)
  require not is_cleared(timeline, pen, timeline.entries[index + 1..])

  claim if replay(layout, timeline) returns roundup
      and differ_in_its_stretch(layout, timeline, roundup.shifts, entry) {
    not is_ready(layout, roundup.corral, ends_up(pen, timeline.entries[index + 1..]))
  }

  if replay(layout, timeline) returns roundup
      and entry.1.event is :pass(name, _, _)
      and differ_in_its_stretch(layout, timeline, roundup.shifts, entry) {
    sighting_disputes(layout, timeline, roundup.shifts, index, pen, name)
    dispute_is_kept(
      layout,
      timeline,
      roundup.shifts,
      index,
      timeline.entries.size,
      pen,
      :gate(name),
    )
  }
}

pub spec fn differ_in_its_stretch(
  layout: Layout,
  timeline: Timeline,
  shifts: [Shift],
  entry: Entry,
) -> Bool {
  entry.1.event is :pass(_, kind, _) and any shift in shifts {
    is_part_of(timeline, entry, shift.gate, shift.begun_by)
      and shift.differences.has((kind, stretch_of(layout, timeline, entry)))
  }
}

// Two helpers' sightings of one kind, within 10 seconds across a change of shift, never both count
// without a dispute. It's on each side of the gate, or in the pen that that side is merged into,
// until a later whole recount clears it.
pub proof fn a_change_of_shift_hides_no_double(
  layout: Layout,
  timeline: Timeline,
  index: Int,
  other: Entry,
  name: Name,
  pen: Name,
) {
  require 0 <= index < timeline.entries.size, timeline.entries.has(other), pen != outside

  spec entry = timeline.entries[index]

  require entry.1.event is :pass(its_gate, kind, _)
    and other.1.event is :pass(other_gate, other_kind, _)
    and its_gate == name
    and other_gate == name
    and kind == other_kind
  require entry.0.helper != other.0.helper
  require entry.1.at - other.1.at <= 10s, other.1.at - entry.1.at <= 10s
  require shift_at(timeline, name, entry.1.at) != shift_at(timeline, name, other.1.at)
  require layout.gates.get(name) is some(gate) and (pen == gate.from or pen == gate.to)
  require not is_cleared(timeline, pen, timeline.entries[index + 1..])

  claim if replay(layout, timeline) returns roundup {
    roundup.corral.is_disputed(ends_up(pen, timeline.entries[index + 1..]), :gate(name))
  }

  if replay(layout, timeline) returns roundup {
    sighting_disputes(layout, timeline, roundup.shifts, index, pen, name)
    dispute_is_kept(
      layout,
      timeline,
      roundup.shifts,
      index,
      timeline.entries.size,
      pen,
      :gate(name),
    )
  }
}

// An animal that any helper saw go into a pen holds up any other family's pen that it ends up in,
// unless one like it is seen leaving on the way. No recount makes any difference to that.
pub proof fn a_stray_holds_up_release(
  layout: Layout,
  timeline: Timeline,
  index: Int,
  pen: Name,
  kind: Kind,
) {
  require 0 <= index < timeline.entries.size, pen != outside

  spec entry = timeline.entries[index]
  spec later = timeline.entries[index + 1..]

  require entry.1.event is :pass(name, it, _) and it == kind and layout.gates.get(name)?.to == pen
  require stays(layout, pen, kind, later)
  require layout.earmarks.get(kind.earmark) != layout.family_pens.get(ends_up(pen, later))

  claim if replay(layout, timeline) returns roundup {
    not is_ready(layout, roundup.corral, ends_up(pen, later))
  }

  if replay(layout, timeline) returns roundup and entry.1.event is :pass(name, _, _) {
    end = ends_up(pen, later)
    prove is_left_in(layout, timeline, timeline.entries.size, index, end, kind)
    if layout.is_stray(end, kind) and roundup.corral.held(end, kind) == 0 {
      // Here it's the dispute that holds the pen up, and not the animal.
      prove roundup.corral.is_disputed(end, :gate(name))
    }
  }
}

// So does one in any part of a recount, even an unfinished one.
pub proof fn a_recounted_stray_holds_up_release(
  layout: Layout,
  timeline: Timeline,
  index: Int,
  part: Int,
  pen: Name,
  kind: Kind,
) {
  require 0 <= index < timeline.entries.size, 0 <= part < timeline.entries.size

  spec id = timeline.entries[index].0
  spec later = timeline.entries[index + 1..]

  require timeline.entries[index].1.event is :recount(it, _) and it == pen
  require is_part_for(timeline.entries[part], id), is_of_kind(timeline, part, kind)
  require stays(layout, pen, kind, later)
  require layout.earmarks.get(kind.earmark) != layout.family_pens.get(ends_up(pen, later))

  claim if replay(layout, timeline) returns roundup {
    not is_ready(layout, roundup.corral, ends_up(pen, later))
  }

  if replay(layout, timeline) returns roundup {
    end = ends_up(pen, later)
    prove start_of(timeline, part) == index
    prove is_left_in(layout, timeline, timeline.entries.size, part, end, kind)
    if layout.is_stray(end, kind) and roundup.corral.held(end, kind) == 0 {
      prove roundup.corral.is_disputed(end, :recount(id))
    }
  }
}
