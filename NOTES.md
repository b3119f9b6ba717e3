# Notes

## Open questions about the spec
- **How does the server know that two helpers saw the same animal?** Earmarks belong to owners, so
  it can't. It compares whole tallies at a gate, and counts only the longest. So when one helper
  relieves another, somebody has to report the new shift. Until then the shorter tally isn't
  counted. That shows as a dispute, unless the two happen to be equal: 3 calves at 08:00 and another
  helper's 3 at 11:00 make a pen `3 ready`. Likewise, two helpers' misses of one kind in one stretch
  cancel out. Should sightings be matched by time too? That would catch both, but would dispute a
  helper whose clock is off, or who reports a whole group afterward.
- **Should a dispute follow animals through a gate?** It follows only mergers. If two helpers differ
  on an earmark at the entrance, one helper at the next gate is believed, and that pen can be ready.
- **What if a clock is wrong?** A report dated 1970 is taken as the roundup's first.
- **How long may a handheld that's out of range show `ready`?** The protocol sets no limit. It could
  grey out its board some time after its last `end`.
- **Should an earmark that only looks like the layout's be refused?** One with a no-break space, or
  with Á written as two characters, is taken as unlisted, and so holds up the pen. Refusing it would
  lose the sighting.
- **Should corrections be allowed beyond the quota?** They aren't, so a full roundup can't be put
  right.
- **Is an animal with an unlisted earmark, or none, "another family's"?** We say that it is, so it
  holds up any family's pen until it's moved or its report is corrected.
- **Who may correct whose report?** Any helper may correct any, since a handheld can die with a
  mistake in it. The original and the correction are both kept, each under its sender's name.

## Rules that must always hold
1. Moving animals between pens, or merging pens, never changes the total.
2. A resent report counts once, and a report that was confirmed is never lost or altered.
3. The pens come out the same whatever order the reports arrive in.
4. Two helpers watching one gate never double its count, and where they differ, we're shown.
5. My pen isn't shown as ready while it holds another family's animal or a disputed count.
6. Every handheld that stays in touch ends up showing the same pens, and never shows a board that
   the server didn't have.
7. Two helpers' sightings of one kind, within 10 seconds across a change of shift, never both count
   without a dispute.
8. My pen isn't ready if any helper reported a stray that reaches it, directly or by mergers, and
   none of that kind was later reported leaving on the way.

## Other rules that a user would notice
- A roundup takes 300,000 reports, and 100,000 from any one helper. Corrections count too.
- Handhelds' times are trusted, except that a report from over five minutes ahead has to be sent
  again. If two helpers put an animal on opposite sides of a merger, both pens are disputed, and
  meanwhile the counted tally's time decides which of them shows it.
- Reports of the same moment are taken in the order of their helpers' names and then their numbers,
  except that a shift includes every sighting from its own moment.
- Of equally long tallies, the one that counts is the first in the crew, or else the first begun.
- Of one helper's corrections to a report, only the highest-numbered stands, whether it's a `fix` or
  a `void`. Of different helpers' that stand, the latest time wins, and then the later name. A fixed
  sighting stays in the tally of the helper who first reported it.
- An animal always arrives where it was reported to, even if the pen that it left didn't have it.
  That pen's shortage is made up only by an arrival from before, and goes with it in a merger.
- `ready` goes by the reports that have arrived. To have a gate's pens wait for a helper who may be
  out of range, name that helper in the shift.
- A `watch` that isn't partway through its pages is answered with every confirmed report taken in.
- Changes are pushed to the one address that a helper last watched from.
- An edit to the layout applies, after a restart, to the whole roundup. The server won't start if
  the layout lacks a gate or a pen that a saved report names.
