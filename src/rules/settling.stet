// What a recount does to a pen. This states that from the helpers' reports, and not from the steps
// that a replay takes.
import ../handover { may_count_twice }
import ./holdups {
  differ_in_its_stretch, dispute_is_kept, is_cleared, one_more_entry, recounts_are_scripted,
}
import ../layout { Layout }
import ../leftovers { has_leftover }
import ../parts { add_up, count_in, count_reported, heads_reported }
import ../recounts { contradicts_another, disturbs, is_whole_recount }
import ../release { is_ready }
import ../replay { replay, script }
import ../reports { Kind, Name, Source }
import ../shift { Shift }
import ../steps { held_after, is_disputed_after, short_after }
import ../strays { ends_up, hides_stray }
import ../timeline { Entry, Timeline }

part proofs/settling

// If nothing has happened to a pen since a whole recount, it holds exactly what was counted and has
// no shortage, whatever came before.
pub proof fn a_whole_recount_stands(
  layout: Layout,
  timeline: Timeline,
  index: Int,
  pen: Name,
  kind: Kind,
) {
  require 0 <= index < timeline.entries.size

  spec entry = timeline.entries[index]

  require entry.1.event is :recount(it, heads)
    and it == pen
    and heads == heads_reported(timeline.entries, entry.0)
  require is_left_alone(layout, timeline, index, pen)

  claim if replay(layout, timeline) returns roundup {
    roundup.corral.held(pen, kind) == count_reported(timeline.entries, entry.0, kind)
      and roundup.corral.short(pen, kind) == 0
  }

  if replay(layout, timeline) returns roundup {
    counts_are_kept(layout, timeline, roundup.shifts, index, timeline.entries.size, pen, kind)
  }
}

spec fn is_left_alone(layout: Layout, timeline: Timeline, since: Int, pen: Name) -> Bool {
  every i, entry in timeline.entries {
    i <= since or not (disturbs(layout, entry, pen) or is_whole_recount(timeline, entry, pen))
  }
}

// An unfinished recount, or a whole one that contradicts another helper's, holds up its pen or the
// one that it's merged into, until a later whole recount.
pub proof fn a_doubtful_recount_holds_up_release(
  layout: Layout,
  timeline: Timeline,
  index: Int,
  pen: Name,
) {
  require 0 <= index < timeline.entries.size

  spec entry = timeline.entries[index]
  spec later = timeline.entries[index + 1..]

  require entry.1.event is :recount(it, _) and it == pen
  require not is_whole_recount(timeline, entry, pen) or contradicts_another(layout, timeline, entry)
  require not is_cleared(timeline, pen, later)

  claim if replay(layout, timeline) returns roundup {
    not is_ready(layout, roundup.corral, ends_up(pen, later))
  }

  if replay(layout, timeline) returns roundup {
    source = Source.recount(entry.0)
    one_more_entry(layout, timeline, roundup.shifts, index + 1)
    dispute_is_kept(layout, timeline, roundup.shifts, index, timeline.entries.size, pen, source)
  }
}

// If two helpers counted different heads in a pen with nothing in between, it isn't ready until a
// later whole recount, whether or not either of theirs is finished.
pub proof fn different_heads_hold_up_release(
  layout: Layout,
  timeline: Timeline,
  first: Int,
  second: Int,
  pen: Name,
) {
  require 0 <= first < second < timeline.entries.size

  spec (one, other) = (timeline.entries[first], timeline.entries[second])
  spec later = timeline.entries[second + 1..]

  require one.0.helper != other.0.helper
  require one.1.event is :recount(its_pen, heads)
    and other.1.event is :recount(other_pen, other_heads)
    and its_pen == pen
    and other_pen == pen
    and heads != other_heads
  require every entry in timeline.entries[first + 1..second] {
    not (disturbs(layout, entry, pen) or is_whole_recount(timeline, entry, pen))
  }

  require not is_cleared(timeline, pen, later)

  claim if replay(layout, timeline) returns roundup {
    not is_ready(layout, roundup.corral, ends_up(pen, later))
  }

  a_doubtful_recount_holds_up_release(layout, timeline, second, pen)
}

// Old slips don't come back. After a whole recount that contradicts no other, sorting can go on,
// and only a stray disputes the pen unless there's a new cause.
pub proof fn a_whole_recount_settles_its_pen(
  layout: Layout,
  timeline: Timeline,
  index: Int,
  pen: Name,
  source: Source,
) {
  require 0 <= index < timeline.entries.size
  require is_whole_recount(timeline, timeline.entries[index], pen)
  require not contradicts_another(layout, timeline, timeline.entries[index])

  claim if replay(layout, timeline) returns roundup
      and has_no_new_cause(layout, timeline, roundup.shifts, index, pen)
      and roundup.corral.is_disputed(pen, source) {
    hides_stray(layout, timeline, roundup.corral, pen, source)
      or has_leftover(roundup.leftovers, pen, source)
  }

  if replay(layout, timeline) returns roundup
      and has_no_new_cause(layout, timeline, roundup.shifts, index, pen) {
    stays_settled(layout, timeline, roundup.shifts, index, timeline.entries.size, pen, source)
  }
}

// Whether a pen has had no other recount and taken in no other pen, and each sighting at its gates
// is undoubted, and agreed on in its own stretch.
spec fn has_no_new_cause(
  layout: Layout,
  timeline: Timeline,
  shifts: [Shift],
  since: Int,
  pen: Name,
) -> Bool {
  every i, entry in timeline.entries {
    i <= since or match entry.1.event {
      :pass(_, _, _) => not disturbs(layout, entry, pen)
        or not (may_count_twice(timeline, entry)
          or differ_in_its_stretch(layout, timeline, shifts, entry))
      :merge(_, it) | :recount(it, _) => it != pen
      :shift(_, _) | :part(_, _, _) => true
    }
  }
}
