# Notes

## Open questions about the spec
None.

## Rules that must always hold
1. Moving animals between pens, or merging pens, never changes the total.
2. A resent report counts once, and a report that was confirmed is never lost or altered.
3. The pens come out the same whatever order the reports arrive in.
4. Two helpers watching one gate never double its count, and where they differ, we're shown.
5. My pen isn't shown as ready while it holds another family's animal or a disputed count.
6. Every handheld that stays in touch ends up showing the same pens, and never shows a board that
   the server didn't have. A brief watcher shows just that board's `total`, `found` and `pen` lines.
7. Two helpers' sightings of one kind, within 10 seconds across a change of shift, never both count
   without a dispute, which only a correction or a later whole recount clears.
8. My pen isn't ready if any helper reported a stray that reaches it, directly or by mergers, and
   none of that kind was later reported leaving on the way. A part of a recount is such a report.
9. If nothing has happened to my pen since a whole recount, it holds exactly what was counted,
   whatever earlier reports arrive late.
10. An unfinished recount never changes a count or makes a pen ready.
11. No recount changes the total, or makes my pen ready by leaving out a reported stray.
12. A brief page never carries a line that I didn't ask for.
13. A brief `watch` is as fresh as a plain one, so it never calls my pen ready against a report that
    was already confirmed.
14. One stray that two helpers see leave, at most 10 seconds apart, never accounts for two.
15. A whole recount never makes my pen ready against another helper's different HEADS, finished or
    not, with nothing in between.
16. Changes are pushed where, and as, my last `watch` asked.

Rules 4, 5 and 11 go by what the reports can show. README.md gives the limits.

## Other rules that a user would notice
- A roundup takes 300,000 reports, and 100,000 from any one helper. Corrections count too.
- Handhelds' times are trusted, except that a report from over five minutes ahead has to be sent
  again. If two helpers put an animal on opposite sides of a merger, both pens are disputed, and
  meanwhile the counted tally's time decides which of them shows it.
- Reports of the same moment are taken in the order of their helpers' names and then their numbers,
  except that a shift includes every sighting from its own moment. A part takes its recount's place
  in that order, whatever its own number.
- Of equally long tallies, the one that counts is the first in the crew, or else the first begun.
- Of one helper's corrections to a report, only the highest-numbered stands, whether it's a `fix` or
  a `void`. Of different helpers' that stand, the latest time wins, and then the later name. A fixed
  report stays its first helper's, so a fixed sighting stays in that tally, and a fixed part still
  names one of that helper's recounts.
- An animal always arrives where it was reported to, even if the pen that it left didn't have it.
  That pen's shortage is made up only by an arrival from before, or cleared by a whole recount, and
  goes with it in a merger.
- In counting left-over strays, a sighting is first matched with the animals that other helpers
  reported in the last 10 seconds, the oldest first. An animal goes by its latest report, so a third
  helper is matched with the second.
- A pen that has had a whole recount is disputed stretch by stretch from then on, even after it's
  merged away and used again. The pen that it's merged into doesn't inherit that.
- The stretch that a whole recount begins is compared for the pen across the gate too, so helpers
  who put an animal on opposite sides of a recount dispute both pens.
- `ready` goes by the reports that have arrived. To have a gate's pens wait for a helper who may be
  out of range, name that helper in the shift.
- A `watch` is answered with every confirmed report taken in, unless it's a plain one that's partway
  through the whole board's pages. A brief one waits for them on every page, to keep rule 13.
- A `watch` from a new address, or in a new form, stops the old pushes as soon as it arrives, even
  while it waits for its own answer.
- An edit to the layout applies, after a restart, to the whole roundup. The server won't start if
  the layout lacks a gate or a pen that a saved report names.
