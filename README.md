# Reindeer corral tally

At a roundup, Sami families sort a mixed herd through a working corral into their own pens. This UDP
server keeps the herders' handhelds agreed on the animals in each pen, and tells each family when its
pen is ready for release.

Helpers report animals as they pass each gate, along with pen mergers, recounts and corrections. The
server saves each report, and replays them all in the order that things happened, so a late report
falls into its place. It mirrors the result to every handheld.

It's proved that moving animals never changes the total, that a resent report counts once, and that a
pen isn't shown as ready while its count is disputed or includes another family's animal. Other things
are only tested, such as that a confirmed report survives a crash. The full lists are under
[What's proved](#whats-proved) and [What's only tested](#whats-only-tested). The server knows only
what it's told, so herders should read [When a pen may be wrongly `ready`](#when-a-pen-may-be-wrongly-ready).

## The words that we use
- A **kind** is an owner's earmark, an age and a sex, such as `sara-1 calf male`. Two animals of one
  kind can't be told apart.
- A **stray** is an animal that's in a family's pen, and whose earmark isn't that family's. No animal
  is a stray in a working pen, which belongs to no family.
- A **sighting** is one helper's report that some animals of one kind went through a gate.
- A **shift** is the time from one reported change of a gate's crew to the next. A helper's **tally**
  is their sightings at that gate in that shift.
- A **recount** says how many animals a pen held at one moment, and its **parts** say of which kinds.
- A pen is **disputed** when the reports disagree about its animals, or leave them in doubt.
- The **board** is what the handhelds show. It has each pen's makeup, whether the pen is ready for
  release, and where two helpers at one gate differ.

## Running it
Build the server and start it from the project's folder. It runs until you press Ctrl-C, so give it a
terminal of its own.

    stet build
    TOKENS=ann:ann-0123456789abcdef,bo:bo-0123456789abcdef \
      tmp/main --listen 127.0.0.1:7400 --layout layout.json --data data

- **TOKENS** gives each handheld a helper's name and a token. Make real tokens with
  `openssl rand -hex 16`. They travel in the clear, so use a network with its own encryption.
- **--layout** names the pens, the gates and each family's earmarks, as [layout.json](layout.json)
  does. A gate leads one way, and either end may be `outside`, which isn't counted.
- **--data** is the folder that holds one roundup. Use a new folder for the next, or to try this
  example again from the start.

The server is ready when it prints `listening on 127.0.0.1:7400`. It also prints two warnings, and
neither matters for this example.

- The one about **DATA_THERE** says that the data folder is new, as does a line that begins with
  `journal`. When you restart the server during a real roundup, set `DATA_THERE=1`. It will then refuse
  to start if the data is missing, and won't begin an empty roundup because of a mistyped folder.
- The one about **BACKUP_SENT** says that the server knows of no backup on another machine, and how to
  make one. If the roundup needs no backup, set `BACKUP_SENT=none`.

In a second terminal, use bash to play two handhelds. Ann sees two calves come in and go on to the Sara
family's pen, but Bo sees only one of them go on.

    exec 3<> /dev/udp/127.0.0.1/7400
    say() { echo "$1-0123456789abcdef ${*:2}" >&3; dd bs=2000 count=1 status=none <&3; }
    say ann report 1 2027-01-05T10:00:00Z pass in sara-1 calf male 2
    say ann report 2 2027-01-05T10:05:00Z pass north sara-1 calf male 2
    say bo report 1 2027-01-05T10:05:02Z pass north sara-1 calf male 1
    say bo watch 0

The server confirms each report, and then sends the board.

    ok 1
    ok 2
    ok 1
    board 0 2720157492640423 end 2027-01-06T07:00:00.084Z
    clear
    pen sara-spare = 0 empty
    pen gaup-pen = 0 empty
    total = 2
    tally in first ann = 2 counted
    pen corral = 0 working
    disputed corral north = yes
    pen sara-pen = 2 disputed
    holds sara-pen sara-1 calf male = 2
    disputed sara-pen north = yes
    tally north first ann = 2 counted
    differs north first sara-1 calf male ann = 2
    tally north first bo = 1 compared
    differs north first sara-1 calf male bo = 1
    holds corral sara-1 calf male = none

The board's heading and the order of its lines will vary. A line that ends in `= none` removes one
that the board had earlier, so it's there only if the board was drawn while the calves were in the
corral.

Ann and Bo differ, so the pen is disputed. To settle that, Bo shuts its gates and counts it again. The
first line opens a new port, since the server is still pushing changes to the old one.

    exec 3<> /dev/udp/127.0.0.1/7400
    say bo report 2 2027-01-05T10:10:00Z recount sara-pen 1
    say bo report 3 2027-01-05T10:10:00Z part 2 sara-1 calf male 1
    say bo watch 0

The `differs` lines stay, and the corral is disputed until it's recounted too. But the Sara pen is
ready, and these lines are now among the board's.

    total = 2
    found = -1
    pen sara-pen = 1 ready
    holds sara-pen sara-1 calf male = 1
    recount sara-pen bo/2 = -1

## The protocol
A request is one datagram of UTF-8 words, at most 512 bytes, that begins with the handheld's token.
Any other datagram gets no reply. If the token is valid but no request follows, the reply is `unknown`.
Times are RFC 3339. A name is 1 to 32 bytes of letters, digits, `-` and `_`. Outside ASCII, any
printable character counts as a letter, even a no-break space, and names are compared byte by byte.
So split a reply only at ASCII spaces, and spell an earmark just as the layout does.

### Reports
Send `report NUMBER TIME WHAT`. Each handheld numbers its own reports from 1, and TIME is when the
thing happened, however long ago.

| WHAT | Means |
|-|-|
| `pass GATE EARMARK AGE SEX HEADS` | 1 to 10,000 animals went through a gate. AGE is `calf`, `yearling` or `adult`, and SEX is `female` or `male`. |
| `merge PEN INTO` | A pen was emptied into another, and can be used again. |
| `shift GATE HELPER…` | From now on these 1 to 4 helpers watch the gate, and their tallies start afresh. |
| `recount PEN HEADS` | The pen, working or family, held 0 to 100,000 animals. |
| `part NUMBER EARMARK AGE SEX HEADS` | 1 to 10,000 of them were of this kind. NUMBER is the same helper's recount, whose time the part takes. If that isn't a recount, or not yet, the part does nothing. |
| `fix HELPER NUMBER TIME WHAT` | That report should have been this one, of any of the kinds above. |
| `void HELPER NUMBER` | That report never happened. |

Resend the same report until the reply is `ok NUMBER`, which means that it's on disk, or
`refused NUMBER REASON`. After `retry NUMBER REASON`, send it again later.
[src/refusal.stet](src/refusal.stet) explains each reason.

`retry NUMBER future` means that the report is dated over five minutes ahead of the server's clock,
and wasn't saved. If the handheld's own clock was ahead, **put the report's time right and keep its
number,** so that a delayed copy can't count as well. If the reply is then `refused NUMBER reused`,
such a copy was saved first, so `fix` its time.

Of one helper's corrections to a report, only the highest-numbered stands, whether it's a `fix` or a
`void`. Of different helpers' corrections that stand, the latest in time wins.

`list HELPER NUMBER` returns a page of a helper's reports from that number on, to find one to
correct. Its heading is `reports HELPER NUMBER more|end`.

### Two helpers at a gate
Within a shift, everyone at a gate is taken to be counting the same animals. The longest tally is
counted, and the others are compared with it by earmark, age and sex. Wherever they differ, the pens
on both sides are disputed, until a late report or a correction makes the tallies agree, or a
recount settles the pen. A dispute follows a pen into a merger. **Report a `shift` whenever a gate's
crew changes,** even afterward.

Equal sums aren't enough if a pen lost animals partway through, so the tallies also have to agree in
each *stretch*. A new stretch begins when either of the gate's pens is merged away or has a whole
recount, and when a stray is taken out of the family's pen that the gate leads to, though then only for
that stray's kind. If two helpers' clocks put one animal in different stretches, fix the time of either
report.

### Recounts
**A whole recount** is one whose parts add up to exactly its HEADS. At its time, it replaces the pen's
makeup and clears the pen's shortages and disputes. What happens later applies on top. From then on,
differing tallies dispute that pen only through a sighting in whose own stretch they differ on its
kind, so old slips don't come back. The `tally`, `differs`, `split` and `doubt … twice` lines stay as
a record.

**An unfinished recount** is any other. It changes no count and clears nothing, and it disputes its
pen, since a missing part may be a stray.

**Two helpers' recounts** never add up. If a whole recount differs in any kind from the pen's previous
whole one, which was another helper's, with no sighting at the pen's gates and no merger with it in
between, the later one counts and clears, but then disputes the pen itself. So does a whole recount
that follows another helper's unfinished one with different HEADS, if none of those things and no
whole recount of the pen lies in between. An unfinished one with the same HEADS, or by the same
helper, is just cleared.

All of these disputes follow mergers, and a later whole recount clears them.

### Doubts
A sighting or a part can be in doubt for three reasons.

**An animal that may have counted twice.** Two sightings are in doubt when they're of one kind, at
one gate, by different helpers, in different shifts, and at most 10 seconds apart, whatever their
heads. Each disputes the pens on both sides of the gate, and that follows mergers too. The counts
stay as they are until somebody voids a sighting or fixes a time.

**A stray that nobody saw leave.** Any helper's sighting, counted or not, is followed from the pen
that it entered through later mergers, until somebody reports one of its kind leaving the pen that
it's then in. If it ends in a family's pen where it's a stray, and which holds none of its kind, it's
in doubt. That disputes just that pen, and changes no count. A recount doesn't end the following, and
each part of one, even an unfinished one, is followed like a sighting that entered the pen then.

**Strays that are left over.** If two strays went in and one was seen leaving, a recount mustn't hide
the other. So where an animal is a stray, each one that leaves accounts for only one. If a pen has
had a whole recount, or took in one that had, and would be ready though some are unaccounted for,
their sightings and parts are in doubt in the same way. Report the rest leaving, or correct the
reports. The strays that go in, and those that leave, are counted like this:
- Two helpers of one shift who report one kind at most 10 seconds apart are taken to see the same
  animals, head for head, even with a sighting going the other way, a merger into the pen or a recount
  between them. One helper's own sightings always add up.
- Further apart, they're taken to see the same animals until one of that kind goes the other way, or
  the pen is merged away. For strays that leave, a merger into the pen or a whole recount ends that too.
- A stray that's seen going in on both sides of a change of shift, or of the pen's being merged away,
  counts twice. One that's seen leaving within 10 seconds across either counts once.
- Of two sightings of a stray leaving that are in doubt as `twice`, the later accounts for none,
  whatever its heads. If two animals really left, fix a time.
- A recount is taken to see the strays that were already there.

### The board
Send `watch CURSOR`, with 0 at first. The reply is a page headed `board FROM TO more|end TIME`, and
for the next 30 seconds further pages are pushed as the board changes. For a short board, see
[Just the pens' counts](#just-the-pens-counts). A handheld should:
1. Ignore a page unless FROM is its cursor. Otherwise apply the lines, and take TO as its cursor.
   `clear` empties its copy, `KEY = none` removes a key, and `KEY = VALUE` sets one.
2. After `more`, send `watch` again at once. After `end`, its copy is whole, and can be shown.
3. Send `watch` every few seconds anyway, which makes up for lost pages, and set its clock by TIME.
4. Use a new port whenever it goes back to cursor 0, as when it restarts. Otherwise a held-back reply
   from before can complete its new pages, and leave lines missing until its next `watch`.
5. Stop showing `ready` 30 seconds after its last `end`, since it may have missed a change.

| Line | Means |
|-|-|
| `total = N` | The animals counted in from outside, less those counted out. |
| `found = N` | The sum of the whole recounts' Ns, if there are any. |
| `pen PEN = HEADS STATUS` | STATUS is the first that applies of `working` (not a family's), `disputed`, `mixed` (has an animal that isn't the family's), `short`, `empty` and `ready`. |
| `holds PEN EARMARK AGE SEX = N` | The pen's makeup. |
| `short PEN EARMARK AGE SEX = N` | Animals that left the pen with no report of their coming in. All that's held, less these, is `total` plus `found`. |
| `recount PEN HELPER/NUMBER = N` | A whole recount changed the pen's animals, less its shortages, by N. |
| `recount PEN HELPER/NUMBER = SUM of HEADS` | A recount is unfinished, and its parts add up to SUM. |
| `disputed PEN GATE = yes` | The helpers at that gate differ about this pen's animals, or a sighting there is in doubt. For a recount or its part, the recount's HELPER/NUMBER stands in for GATE, here and in `doubt`. |
| `doubt GATE HELPER/NUMBER twice = yes` | That sighting may be of an animal that was also reported in another shift. |
| `doubt GATE HELPER/NUMBER stray = yes` | That sighting or part may be of a stray that a family's pen doesn't show. Both kinds of `doubt` line show even where the pen is already disputed, except for left-over strays. |
| `tally GATE SHIFT HELPER = HEADS counted\|compared` | SHIFT is `first`, or the report that began it, as in `ann/7`. |
| `differs GATE SHIFT EARMARK AGE SEX HELPER = N` | One helper's count of a kind whose sums differ. A helper with no such line saw none. |
| `split GATE SHIFT STRETCH EARMARK AGE SEX HELPER = N` | The same for one stretch, if the helpers' sums are equal. STRETCH is `first`, or the report that began it. |

### Just the pens' counts
Send `watch CURSOR brief` to get only the `total`, `found` and `pen` lines. The heading and the
handheld's five rules are the same. The other lines take no room and no pages, and nothing is pushed while only they
change. Any other word after the cursor gets `unknown`.

Every `watch` is answered, and a helper's last to reach the server decides the address that changes
are pushed to, and their form. A cursor belongs to its form. If it's sent with the other, the reply
begins with `clear` and starts again, as from cursor 0. **So use a new port on changing form too**
(the handheld's rule 4).

## Limits
### When a pen may be wrongly `ready`
In each of these cases, a pen can be `ready` with the wrong count, or with a stray in it.

**At the gates.** Whole tallies are compared, and not single animals.
- A change of crew that nobody reports goes unseen if the tallies are equal. One helper's 3 calves, and
  another's 3 an hour later, count as 3.
- Other misses that cancel go unseen too, as when each of two helpers misses one of a kind in one stretch.
- Clocks that are over 10 seconds apart at a change of shift can count an animal twice.
- A dispute follows mergers, and not later gates. If two helpers differ at the entrance, one helper
  at the next gate is still believed.
- Two handhelds under one helper's name in TOKENS share numbers and a tally, so they can count an
  animal twice. The server doesn't report that mistake.

**In mergers and times.**
- A merger that two helpers report happens twice. An animal that goes into the emptied pen between
  their two times is shown in the other pen, with no doubt.
- A report is taken however old it is. One dated 1970 is replayed as the roundup's first, so a
  handheld whose clock was reset can put a stray before a merger, and so in the wrong pen.

**In recounts.**
- A recount is trusted as of its one moment, so **shut the pen's gates meanwhile.** An animal that
  passes during the count can be missed, or counted twice.
- A helper who repeats their own contradicting recount clears its dispute, since the pen's previous
  whole recount is then their own. Nobody else has to agree. That also goes for one that contradicted
  an unfinished recount.
- An unfinished recount is compared only by its HEADS, so a lost part can hide a stray from another
  helper's recount of the same HEADS.
- Any sighting at a pen's gates, or any merger with it, lets two recounts differ. So does merging in an
  empty pen, though no animal moved.
- A part whose recount is missing or misnumbered is confirmed, but leaves no trace on the board, even
  if it reports a stray.

**In counting left-over strays.** The reports can't always settle how many strays there were.
- Two strays that different helpers saw go in count as one, if they're within 10 seconds, or if none
  left in between. That's so even across a recount, and the pen can be `ready` with one still in it.
- One stray that leaves counts as two if the clocks are over 10 seconds apart, and a sighting going the
  other way, a change of shift or the like lies between. It can then hide another.
- Where an animal isn't a stray, one of its kind leaving ends the following of them all. So if the
  corral's count still has a Gaup calf after others left, and it's merged into a Sara pen, a recount
  that finds none there is believed.

**On a handheld.**
- A handheld can show `ready` just after a stray's report was confirmed, until the next push or
  `watch`. A push from an earlier redraw can look like the answer to a `watch`, even a brief one. And
  a plain `watch` of several pages doesn't wait for reports that were confirmed after its first.
- The server can't reach a handheld that's out of range, so it's up to the handheld to stop showing
  `ready` after 30 seconds (its rule 5).
- The server can't tell in which order two `watch`es were sent. If the network swaps them, the earlier
  one decides where changes go, until the handheld's next.

### When a pen may be held up for nothing
- An unlisted earmark, or a lookalike of a listed one, is another family's. It holds up any family's
  pen until the animal is moved or its report is corrected.
- Two strays that different helpers saw leave count as one, if they're within 10 seconds, or if none
  entered in between. A recounted pen is then held up until a report is fixed.
- One stray that goes in counts as two if the clocks are over 10 seconds apart, and a sighting going
  the other way, a change of shift or the like lies between. A recounted pen is then held up for the second.
- In counting left-over strays, a stray passes at the time of its first report. If that has it leave
  before it went in, or before a recount that saw it, the pen is held up until that time is fixed.

### What the board doesn't show
- A left-over stray's `doubt` line shows only while the pen would otherwise be ready. It goes while the
  pen has another dispute, or if the family's animals are let out, which leaves the pen `empty`.
- A brief watcher can't tell that the total is disputed, since a working pen is always `working`.

### Corrections and tokens
- Any helper may correct any report. The original and the correction are both kept.
- A roundup that has no room for more reports takes no corrections either.
- A token with a space in it never gets a reply, and the server doesn't report that mistake in TOKENS.

## What's proved
`stet prove` shows that these hold for every input. Where a part is only tested, the entry says so.

- **The total.** A merger, a recount or a move between pens never changes it. After a replay, it's
  exactly what came in less what went out, by one helper's tally for each shift, which is a longest
  one. All that's held, less the shortages, is that plus what the recounts found.
- **Resent reports.** Recording a report that's already saved succeeds and changes nothing, and a
  saved report is never changed or removed. That last rule is also checked at each save. The code
  that saves a report says `ok` only after the store has. A new report, other than a correction,
  is recorded however late it is, while there's room.
- **Corrections.** Just the saved reports are replayed, each once, as its winning correction leaves
  it. Only a helper's highest-numbered correction to a report stands, and of different helpers', the
  latest in time wins.
- **Late reports.** The same reports give the same board in any order. Which reports get saved can
  still depend on their order, when a number is reused or a quota is reached.
- **Never double.** Each sighting is in exactly one tally: its own helper's, in the shift that was
  at its gate at its time. Only one tally of a shift moves animals. So if there's one entrance, with
  no `shift` report, and no animal is let out, the total is the most that any one helper saw there,
  whatever happens between the pens. An animal that's reported in two shifts counts in both.
- **A change of shift.** Two helpers' sightings of one kind, within 10 seconds across a change of
  shift, always dispute the pens on both sides, or those that they were later merged into, until a
  later whole recount. Only such pairs are doubted as `twice`, though it's only tested that the
  limit is no more than 10 seconds.
- **Each pen.** Its animals and its shortages, kind by kind, and its disputes are just what comes of
  taking every counted sighting, disputed sighting, merger and recount once, in the order of their
  times. Its only other disputes are about the doubted strays that end in it, and left-over strays.
- **A whole recount.** If nothing has happened to its pen since, the pen holds exactly what its parts
  report and has no shortage, whatever came before. If it contradicts no other recount, the pen can
  be disputed again only by a doubted or left-over stray, another recount, a merger into it, or a
  later sighting at its gates that may count twice or whose stretch the helpers differ on.
- **Other recounts.** An unfinished one changes no count and clears no dispute. It holds up its pen,
  or the one that it's merged into, until a later whole recount. So does a whole one that
  contradicts another helper's. If two helpers' recounts of a pen have different HEADS, with no whole
  recount of it, sighting at its gates or merger with it in between, it's held up in the same way,
  whether or not either is finished.
- **Disputes.** Doubts aside, a kind is disputed exactly when two of a shift's tallies differ on it,
  in all or in some stretch. Each of the crew has a tally, even one who's silent.
- **Release.** A pen is ready exactly when it's a family's, holds some animals and only that
  family's, and has no shortage and no dispute. If a kind is disputed, the pens on both sides of
  each such sighting aren't ready, or else those that they were later merged into, until a later
  whole recount. If the pen had a whole recount before the sighting, this holds only where the
  tallies differ in that sighting's stretch.
- **Strays.** A family's pen isn't ready if any helper reported another family's animal that reaches
  it, directly or by mergers, and none of that kind was later reported leaving on the way. That goes for
  a part of a recount too, and no recount changes it. Such a report is doubted as a `stray` if the pen
  holds none of its kind.
- **Left-over strays.** There are none in a roundup without a recount. **Finding them is only
  tested.** So once one stray has been seen leaving, it isn't proved that a recount can't hide another
  of its kind, or that the pen is held up only if there is one. Which of two sightings across a change
  of shift is the later is proved, but not what's done with that.
- **The board.** Its `total` and `pen` lines are the replay's.
- **Agreed handhelds.** A handheld that applies each page's changes by the rules above holds, after
  an `end`, the board that the server had when it made that page. Pages may be lost, repeated or
  held back. This supposes that a restarted server's random cursors don't meet the old ones, that the
  two forms' cursors don't meet, and that a handheld which restarts or changes form gets no reply from
  before (its rule 4).
- **Brief pages.** They never set or remove a line other than `total`, `found` and `pen`. Together
  they give exactly those lines of the whole board. A `watch` gets a page of the form that it asked
  for.
- **Pushes.** Each goes to the address, and is of the form, of the last `watch` that was noted for some
  helper. Answering an earlier `watch` doesn't change that. That they're noted in the order that they
  arrive is only tested.

The proofs cover calls that return, and take the store's word for its rows. A replay panics on a gate
that isn't in the layout. A report is proved to be checked against the layout before it's saved, but
the same check at startup is only tested.

## What's only tested
`stet test --scripts` tries these on chosen and generated inputs.

- Tests cover the parser, the tokens and the checks on a layout.
- They check that a confirmed report survives a crash, and that a request reaches the right proved
  function.
- A model that follows each animal checks which of two equally long tallies counts, and the board's
  other lines, including `doubt`, `recount` and `found`. It's compared with the board both directly
  and through the running server.
- The strays that are left over are compared with the model, and with what really happened to a pen
  whose sightings are all true. In those tests, up to three helpers whose clocks are at most 10
  seconds apart watch the strays go in, or else watch them leave. They watch both ways only where the
  strays pass a minute apart, and one helper sees them all.
- Tests check that adding an unfinished recount to a roundup makes no pen ready.
- They check that a report which is `refused` would never be saved later, while the layout stays the same.
- They check that a ready pen's count is the same whichever of two helpers is believed, if both saw the
  same animals at different times.
- They check that a page's text reads back as the changes that were written in it, and that every line
  fits on a page. There's no handheld here, so the proof and the tests each have their own model of one.
- They check that the board is redrawn after a report, that a `watch` of either form waits for that, and
  when pages are pushed.
- They check that a helper's last `watch` keeps the changes coming, and that a handheld which changes
  form is told to `clear` its copy.
