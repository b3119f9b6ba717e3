# Notes

## Open questions about the spec
- **How does the server know that two helpers saw the same animal?** Earmarks belong to owners, so
  it can't. It compares whole tallies at a gate, and counts only the longest. So when one helper
  relieves another, somebody has to report the new shift. Until then the gate is disputed, and the
  shorter tally isn't counted.
- **Is an animal with an unlisted earmark, or none, "another family's"?** We say that it is, so it
  holds up any family's pen until it's moved or its report is corrected.
- **Who may correct whose report?** Any helper may correct any, since a handheld can die with a
  mistake in it. The original and the correction are both kept, each under its sender's name.

## Rules that must always hold
1. Moving animals between pens, or merging pens, never changes the total.
2. A resent report counts once, and a report that was confirmed is never lost or altered.
3. The pens come out the same whatever order the reports arrive in.
4. Two helpers watching one gate never double its count, and where they differ, we're shown.
5. My pen isn't shown as ready while it holds another family's animal or a disputed count.
6. Every handheld that stays in touch ends up showing the same pens.
