# Reviews

## 2027-01-07, at f446e82
Two bugs, both about the strays that are left over after a recount. I found none in `watch … brief`.

Each case is a new roundup on the project's layout, sent to the built server. Times are on
2027-01-05, in UTC. S is `sara-1 calf male` and G is `gaup-1 calf male`. Each helper's reports are
numbered from 1 in the order given.

### Bug 1: a recount makes a pen ready by leaving out a reported stray
Two strays go into the Sara pen, and one comes out. Ann and Bo both see it leave, by clocks that are
2 seconds apart. Every sighting is true, and the recount misses the other stray.

    cai 08:00:00 pass in S 4
    cai 08:00:00 pass in G 3
    cai 08:01:00 pass north S 4
    cai 08:01:00 pass north G 1
    ann 08:05:00 pass back G 1
    cai 08:05:01 pass north G 1
    bo  08:05:02 pass back G 1
    dag 08:30:00 recount sara-pen 4
    dag 08:30:00 part 1 S 4

**Right:** `pen sara-pen = 4 disputed`, with a `doubt … stray` line. No recount may make a pen ready
by leaving out a reported stray (NOTES.md's rule 11), and README.md says that helpers of one shift
are taken to see the same animals. The server agrees that one is still there, since before the
recount it shows `5 mixed` and no dispute. With Bo's report dated 08:05:00, it gives the right answer.

**Seen:** `pen sara-pen = 4 ready`, in both forms of the board, with no `doubt` or `disputed` line.
The Sara family would drive off with a Gaup calf.

The pen is also `4 ready` if Cai's first `pass north G` is of 2 heads, and his 08:05:01 report is
replaced by either of these:
- Cai's 08:05:01 `merge sara-spare sara-pen`, though that pen is empty.
- Eva's 08:05:01 `recount sara-pen 4` and `part 1 S 4`.

### Bug 2: a recounted pen is held up for strays that were all seen leaving
Ann and Bo both see two strays go in, the second by clocks that are 2 seconds apart. Cai sees both
come out. Every report is true, including the recount.

    cai 08:00:00 pass in S 4
    cai 08:00:00 pass in G 3
    ann 08:01:00 pass north S 4
    bo  08:01:00 pass north S 4
    ann 08:02:00 pass north G 1
    bo  08:02:00 pass north G 1
    ann 08:05:00 pass north G 1
    cai 08:05:01 pass back G 1
    bo  08:05:02 pass north G 1
    cai 08:10:00 pass back G 1
    dag 08:30:00 recount sara-pen 4
    dag 08:30:00 part 1 S 4

**Right:** `pen sara-pen = 4 ready`. The whole recount clears the dispute about stretches. Helpers of
one shift are taken to see the same animals, so two went in, two came out, and none is left over.
With Bo's last report dated 08:05:00, the server gives that answer.

**Seen:** `pen sara-pen = 4 disputed`, with `doubt north … stray = yes` for `ann/2`, `ann/3`, `bo/2`
and `bo/3`. README.md's advice is to report the rest leaving, but there's no animal left to report.

### For the owner to decide
These follow from what README.md or NOTES.md says, so they aren't counted as bugs. I saw each one.

A pen is `ready` with a stray that some helper reported:
1. **A stray that's seen leaving on both sides of a change of shift accounts for two.** Two G go in.
   Ann's 08:05:00 `pass back G 1`, Bo's 08:05:01 `shift back bo` and his 08:05:02 `pass back G 1`
   dispute the pen. A recount that finds no G makes it `ready`, under two `doubt … twice` lines.
2. **Two strays that different helpers saw enter count as one, even with a recount between them.**
   Ann sees a G go in at 08:02, a recount finds it at 08:10, and Bo sees another go in at 08:20. One
   leaves, and a recount that finds no G makes the pen `ready`.
3. **A dispute at the entrance doesn't pass the next gate.** Ann sees 4 S come in, and Bo sees 3 S
   and a G. Cai alone sees 4 S go north, and the pen is `4 ready`.
4. **A handheld whose clock was reset is believed.** `sara-spare` is merged into `gaup-pen`, and then
   4 S and a G go into it. If the G's report is dated 1970, `sara-spare` is `4 ready`.
5. **A recount is believed over a working pen's count.** Three G come in, one goes south, and the
   corral is merged into `sara-pen`. A recount that finds no G makes it `ready`. The owner has
   already let this limit stand.

A handheld shows `ready` just after a stray's report was confirmed:

6. **A push can look like the answer to a `watch`, even a brief one.** With 270,000 reports saved,
   Eva sent `pass north S 4` and then `pass north G 1`. After her second `ok`, Dag sent
   `watch CURSOR brief`. The first `end` page from that cursor said `pen sara-pen = 4 ready`, and
   so it went in five tries of five. It was a push from the earlier redraw, and the next one put it
   right in about 0.4 s. The real reply was fresh, as rule 13 asks, but a handheld has to ignore it,
   since its cursor has moved. So if the second push is lost, `ready` stays until the next `watch`.
7. **A plain `watch` of several pages can end stale.** With a stray confirmed after its first page,
   its `end` still left `pen sara-pen = 4 ready`.

A count is wrong, with no warning:

8. Ann's 3 calves, and Bo's 3 an hour later with no `shift`, are `3 ready`.
9. One animal that's seen 11 seconds apart across a change of shift makes `total = 2`.
10. A helper who repeats their own contradicting recount makes the pen `ready`, which is settled.

### What else I tried, and found right
- **Handhelds.** Two brief and one plain, on 104 pens, through 900 random reports with lost,
  repeated and held-back pages and `kill -9`. Each `end` left a board that the server had had, and no
  brief page had another line. Pushes stopped after 30 seconds.
- **Input.** Strangers, empty and oversized datagrams, the largest numbers and cursors, times from
  the year 0 to 9999, leap seconds, Unicode spaces, and layouts that are cut short or repeat a key.
- **Storage.** A second server on the same folder, directly or through a link, is refused. With a
  file cut short, changed or removed, the server either kept every report or wouldn't start. When
  writes failed, it said `retry`, and kept just the reports that it had confirmed.
- **Size.** Three roundups of about 299,000 reports: mergers and recounts, recounts of 99,000 kinds,
  and changes of shift. A report reached a brief `watch` in under 1 s, a restart took at most 1.2 s,
  and memory stayed near or under 500 MB.
