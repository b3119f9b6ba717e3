// Why what a whole recount leaves lasts through the rest of the script, an entry at a time.
part of settling

proof fn counts_are_kept(
  layout: Layout,
  timeline: Timeline,
  shifts: [Shift],
  index: Int,
  size: Int,
  pen: Name,
  kind: Kind,
) {
  require 0 <= index < size <= timeline.entries.size
  require is_whole_recount(timeline, timeline.entries[index], pen)
  require is_left_alone(layout, timeline, index, pen)

  spec steps = script(layout, timeline, shifts, size)
  claim held_after(steps, pen, kind) == count_in(timeline.parts_of(timeline.entries[index].0), kind)
  claim short_after(steps, pen, kind) == 0

  one_more_entry(layout, timeline, shifts, size)
  if size > index + 1 {
    counts_are_kept(layout, timeline, shifts, index, size - 1, pen, kind)
  }
}

proof fn stays_settled(
  layout: Layout,
  timeline: Timeline,
  shifts: [Shift],
  index: Int,
  size: Int,
  pen: Name,
  source: Source,
) {
  require 0 <= index < size <= timeline.entries.size
  require is_whole_recount(timeline, timeline.entries[index], pen)
  require not contradicts_another(layout, timeline, timeline.entries[index])
  require has_no_new_cause(layout, timeline, shifts, index, pen)
  claim not is_disputed_after(script(layout, timeline, shifts, size), pen, source)

  one_more_entry(layout, timeline, shifts, size)
  if size > index + 1 {
    recounts_are_scripted(layout, timeline, shifts, size - 1, pen)
    stays_settled(layout, timeline, shifts, index, size - 1, pen, source)
  }
}
