# Reviews
Each review describes the commit that it names. Bugs 1 to 3 and points 1 and 12 have since been mended,
and README.md gives the other points as limits.

## 2027-01-07, at f446e82
Two bugs, both about the strays that are left over after a recount. I found none in `watch … brief`.

Each case is a new roundup on the project's layout, sent to the built server. Times are on
2027-01-05, in UTC. S is `sara-1 calf male` and G is `gaup-1 calf male`. Each helper's reports are
numbered from 1 in the order given.

### Bug 1: a recount makes a pen ready by leaving out a reported stray
Two strays go into the Sara pen, and one comes out. Ann and Bo both see it leave, by clocks that are
2 seconds apart. Every sighting is true, and the recount misses the other stray.

    cai 08:00:00 pass in S 4
    cai 08:00:00 pass in G 3
    cai 08:01:00 pass north S 4
    cai 08:01:00 pass north G 1
    ann 08:05:00 pass back G 1
    cai 08:05:01 pass north G 1
    bo  08:05:02 pass back G 1
    dag 08:30:00 recount sara-pen 4
    dag 08:30:00 part 1 S 4

**Right:** `pen sara-pen = 4 disputed`, with a `doubt … stray` line. No recount may make a pen ready
by leaving out a reported stray (NOTES.md's rule 11), and README.md says that helpers of one shift
are taken to see the same animals. The server agrees that one is still there, since before the
recount it shows `5 mixed` and no dispute. With Bo's report dated 08:05:00, it gives the right answer.

**Seen:** `pen sara-pen = 4 ready`, in both forms of the board, with no `doubt` or `disputed` line.
The Sara family would drive off with a Gaup calf.

The pen is also `4 ready` if Cai's first `pass north G` is of 2 heads, and his 08:05:01 report is
replaced by either of these:
- Cai's 08:05:01 `merge sara-spare sara-pen`, though that pen is empty.
- Eva's 08:05:01 `recount sara-pen 4` and `part 1 S 4`.

### Bug 2: a recounted pen is held up for strays that were all seen leaving
Ann and Bo both see two strays go in, the second by clocks that are 2 seconds apart. Cai sees both
come out. Every report is true, including the recount.

    cai 08:00:00 pass in S 4
    cai 08:00:00 pass in G 3
    ann 08:01:00 pass north S 4
    bo  08:01:00 pass north S 4
    ann 08:02:00 pass north G 1
    bo  08:02:00 pass north G 1
    ann 08:05:00 pass north G 1
    cai 08:05:01 pass back G 1
    bo  08:05:02 pass north G 1
    cai 08:10:00 pass back G 1
    dag 08:30:00 recount sara-pen 4
    dag 08:30:00 part 1 S 4

**Right:** `pen sara-pen = 4 ready`. The whole recount clears the dispute about stretches. Helpers of
one shift are taken to see the same animals, so two went in, two came out, and none is left over.
With Bo's last report dated 08:05:00, the server gives that answer.

**Seen:** `pen sara-pen = 4 disputed`, with `doubt north … stray = yes` for `ann/2`, `ann/3`, `bo/2`
and `bo/3`. README.md's advice is to report the rest leaving, but there's no animal left to report.

### For the owner to decide
These follow from what README.md or NOTES.md says, so they aren't counted as bugs. I saw each one.

A pen is `ready` with a stray that some helper reported:
1. **A stray that's seen leaving on both sides of a change of shift accounts for two.** Two G go in.
   Ann's 08:05:00 `pass back G 1`, Bo's 08:05:01 `shift back bo` and his 08:05:02 `pass back G 1`
   dispute the pen. A recount that finds no G makes it `ready`, under two `doubt … twice` lines.
2. **Two strays that different helpers saw enter count as one, even with a recount between them.**
   Ann sees a G go in at 08:02, a recount finds it at 08:10, and Bo sees another go in at 08:20. One
   leaves, and a recount that finds no G makes the pen `ready`.
3. **A dispute at the entrance doesn't pass the next gate.** Ann sees 4 S come in, and Bo sees 3 S
   and a G. Cai alone sees 4 S go north, and the pen is `4 ready`.
4. **A handheld whose clock was reset is believed.** `sara-spare` is merged into `gaup-pen`, and then
   4 S and a G go into it. If the G's report is dated 1970, `sara-spare` is `4 ready`.
5. **A recount is believed over a working pen's count.** Three G come in, one goes south, and the
   corral is merged into `sara-pen`. A recount that finds no G makes it `ready`. The owner has
   already let this limit stand.

A handheld shows `ready` just after a stray's report was confirmed:

6. **A push can look like the answer to a `watch`, even a brief one.** With 270,000 reports saved,
   Eva sent `pass north S 4` and then `pass north G 1`. After her second `ok`, Dag sent
   `watch CURSOR brief`. The first `end` page from that cursor said `pen sara-pen = 4 ready`, and
   so it went in five tries of five. It was a push from the earlier redraw, and the next one put it
   right in about 0.4 s. The real reply was fresh, as rule 13 asks, but a handheld has to ignore it,
   since its cursor has moved. So if the second push is lost, `ready` stays until the next `watch`.
7. **A plain `watch` of several pages can end stale.** With a stray confirmed after its first page,
   its `end` still left `pen sara-pen = 4 ready`.

A count is wrong, with no warning:

8. Ann's 3 calves, and Bo's 3 an hour later with no `shift`, are `3 ready`.
9. One animal that's seen 11 seconds apart across a change of shift makes `total = 2`.
10. A helper who repeats their own contradicting recount makes the pen `ready`, which is settled.

### What else I tried, and found right
- **Handhelds.** Two brief and one plain, on 104 pens, through 900 random reports with lost,
  repeated and held-back pages and `kill -9`. Each `end` left a board that the server had had, and no
  brief page had another line. Pushes stopped after 30 seconds.
- **Input.** Strangers, empty and oversized datagrams, the largest numbers and cursors, times from
  the year 0 to 9999, leap seconds, Unicode spaces, and layouts that are cut short or repeat a key.
- **Storage.** A second server on the same folder, directly or through a link, is refused. With a
  file cut short, changed or removed, the server either kept every report or wouldn't start. When
  writes failed, it said `retry`, and kept just the reports that it had confirmed.
- **Size.** Three roundups of about 299,000 reports: mergers and recounts, recounts of 99,000 kinds,
  and changes of shift. A report reached a brief `watch` in under 1 s, a restart took at most 1.2 s,
  and memory stayed near or under 500 MB.

## 2027-01-07, at 88caac7
A second look at the same code, where the review above didn't go. I found one more bug, which is rare
and soon put right by the next `watch`. Bugs 1 and 2 are still open. The numbers go on from above, and
cases are written the same way.

### Bug 3: a helper's earlier `watch` can win over their later one
Pushes then go to the address that the helper has left, in the form that they no longer want. It takes
two `watch`es that arrive during one redraw, the second just as the redraw ends.

1. Save 6,000 reports: 2,000 of `pass in S 1` from Ann, and 2,000 of `pass north S 1` from each of Bo
   and Cai. Eva then begins a shift of her own at each of those gates. The pen is `2000 ready`.
2. Eva reports `pass in S 1`. At her `ok`, Dag sends `watch 0` from one port.
3. About 7 ms later, which is how long that `watch` waits here, he sends `watch 0 brief` from a new
   port, as README.md says to. Both are answered.
4. Eva reports `pass north G 1`.

**Right:** the new port is pushed `pen sara-pen = 2001 mixed`, and the old one nothing. Changes are
pushed to the address that the helper last watched from, in the form that they last asked for (the
ticket, README.md and NOTES.md).

**Seen:** the old port was pushed the change, in the whole form. The new port got nothing in the next
5 seconds, so its copy still said `pen sara-pen = 2000 ready` with a Gaup calf in the pen. That
happened to 38 of 1,250 such pairs, sent by five helpers at a time, with the delay in step 3 drawn
from 0.8 to 1.1 times the wait.

- If both are sent from one port, that port is pushed `short`, `holds` and `tally` lines after its
  `watch 0 brief`, under the whole form's cursor. That was 65 of 1,250.
- It needs no change of form. Two `watch 0 brief`s from different ports, as when a handheld restarts,
  did it too. With 180,000 reports they were about 0.3 s apart, and it was 1 of 200.

### For the owner to decide
These follow from what README.md says, or it says nothing, so they aren't counted as bugs. I saw each
one. In 11 to 13, Cai has first reported 4 S and 3 G coming in, and 4 S going north.

A pen is `ready` against a confirmed report:

11. **A part with no recount leaves no trace on the board.** Dag's `part 9 G 1` gets `ok`, and the pen
    stays `4 ready`, with no line about it. That lasts for good if he mistyped the number, or if his
    handheld went out of range before the recount itself got through.
12. **A whole recount clears another helper's unfinished one that has more heads.** Ann reports
    `recount sara-pen 5`, and only her `part 1 S 4` arrives. Bo's whole recount of 4 S has the same
    time. The pen is `4 ready`, though Ann counted a fifth animal that may be a stray. With the two
    names swapped, it's `4 disputed`.
13. **Merging in an empty pen hides a contradiction.** Ann recounts 5 S, the empty `sara-spare` is
    merged in, and Bo recounts 4 S. The pen is `4 ready`, though no animal moved.
14. **A merger that two helpers report happens twice.** Ann reports `merge sara-spare sara-pen` at
    08:05:00, and Bo at 08:05:02. A G that goes east at 08:05:01 is shown in `sara-pen`. After 4 S
    follow it, `sara-spare` is `4 ready`, with no doubt shown.

A warning isn't shown:

15. **A left-over stray's `doubt` line shows only while the pen would otherwise be ready.** Two G go
    in, one leaves, and a recount finds none, so the board has `doubt north cai/4 stray`. The line goes
    when somebody begins another recount, though README.md's table says that doubts "show even where
    the pen is already disputed". If the family's animals are let out instead, the pen is `0 empty`.
16. **A brief watcher can't tell that the total is disputed.** Ann sees 10 S come in, and Bo sees 7.
    The brief board has `total = 10` and `pen corral = 10 working`, just as if they agreed.

The server starts on a mistake in TOKENS, and says nothing:

17. A token with a space in it never gets a reply.
18. Two handhelds under one helper's name share numbers and a tally. The second's report 1 is
    `refused 1 reused`, and sent again as 2, it counts the same animal twice.

### What else I tried, and found right
- **Made-up roundups with a known answer.** 18,000 corrals of four pens and ten gates, with mergers,
  shifts, recounts and helpers who report singly or in batches, all sent shuffled. No pen was held up
  or miscounted when every report was true. When recounts left out strays, with or without a helper who
  missed some, a pen was falsely `ready` only after a merger from a pen that some of a kind had left
  where they weren't strays, which is the limit in 5 above. None had the close timing of bugs 1 and 2.
- **An upgrade.** Data from the version before recounts opens with the same board and lists. That
  version refuses the upgraded data, and leaves it unharmed.
- **Stopping.** Through 25 stops by SIGTERM or SIGINT in a burst of reports, just the confirmed ones
  were kept. With the data folder moved while in use, none was lost, and with it removed, the reply was
  `retry`.
- **Large changes.** A plain watcher's copy stayed right through mergers, a `void` and a recount that
  each changed 70,000 lines or more, and through a new `clear`. Over 250 more redraws, memory stayed
  under 300 MB.
- **Input.** IPv6, `list` for a name that begins another's, and times with offsets or nanoseconds,
  which were listed, and known again when resent after a restart.
