# Notes

## Rules that must always hold
1. Moving animals between pens, merging pens or recounting one never changes the total.
2. A resent report counts once, and a report that was confirmed is never lost or altered.
3. The pens come out the same whatever order the reports arrive in.
4. Two helpers watching one gate never double its count, and where they differ, we're shown. Across a
   change of shift, their sightings of one kind within 10 seconds never both count without a dispute,
   which only a correction or a later whole recount clears.
5. My pen isn't shown as ready while it holds another family's animal or a disputed count. So it isn't
   ready if a stray in any helper's sighting or part reaches it, directly or by mergers, and none of
   that kind was later reported leaving on the way. No recount makes it ready by leaving out a
   reported stray, and one stray that two helpers see leave, at most 10 seconds apart, never accounts
   for two.
6. Every handheld that stays in touch ends up showing the same pens, and never shows a board that the
   server didn't have. Changes are pushed where, and as, my last `watch` asked. A brief page carries
   no line but that board's `total`, `found` and `pen` lines, and a brief watcher shows all of those.
   A brief `watch` is as fresh as a plain one, so it never calls my pen ready against a report that
   was already confirmed.
7. If nothing has happened to my pen since a whole recount, it holds exactly what was counted,
   whatever earlier reports arrive late. But that recount never makes it ready against another
   helper's different HEADS, finished or not, with nothing in between. An unfinished recount never
   changes a count or makes a pen ready.

Rules 4 and 5 go by what the reports can show. README.md gives the limits.

## Other rules that a user would notice
- A roundup takes 300,000 reports, and 100,000 from any one helper. Corrections count too.
- If two helpers put an animal on opposite sides of a merger, then while both pens are disputed, the
  counted tally's time decides which of them shows it.
- Reports of the same moment are taken in the order of their helpers' names and then their numbers,
  except that a shift includes every sighting from its own moment. A part takes its recount's place
  in that order, whatever its own number.
- Of equally long tallies, the one that counts is the first in the crew, or else the first begun.
- Of different helpers' corrections to a report that have the same time, the later name's wins.
- A fixed report stays its first helper's, so a fixed sighting stays in that tally, and a fixed part
  still names one of that helper's recounts.
- An animal always arrives where it was reported to, even if the pen that it left didn't have it.
  That pen's shortage goes with it in a merger, and a later arrival doesn't make it up.
- In counting left-over strays, a sighting is first matched with the animals that other helpers
  reported in the last 10 seconds, the oldest first. An animal goes by its latest report, so a third
  helper is matched with the second.
- A pen that has had a whole recount is still disputed stretch by stretch after it's merged away and
  used again. The pen that it's merged into doesn't inherit that.
- `ready` goes by the reports that have arrived. To have a gate's pens wait for a helper who may be
  out of range, name that helper in the shift.
- A `watch` is answered with every confirmed report taken in, unless it's a plain one that's partway
  through the whole board's pages. A brief one waits for them on every page, to keep rule 6.
- A `watch` from a new address, or in a new form, stops the old pushes as soon as it arrives, even
  while it waits for its own answer.
- An edit to the layout applies, after a restart, to the whole roundup. The server won't start if
  the layout lacks a gate or a pen that a saved report names.
