import ./helpers { expect_lines, lines_of }
import ./samples { differing, four_counted, four_in, recounted }

test "a whole recount settles its own pen, and leaves the total and the record as they were" {
  expect_lines(differing, ["pen sara-pen = 4 disputed", "pen corral = 6 working"])
  expect lines_of("found", differing).is_empty()

  expect_lines(recounted, [
    "pen sara-pen = 5 ready",
    "recount sara-pen dag/1 = 1",
    "found = 1",
    "total = 10",
  ])
  expect lines_of("differs", recounted) == lines_of("differs", differing)
  expect lines_of("differs", recounted).size == 2
  expect lines_of("disputed", recounted) == ["disputed corral north = yes"]

  both = recounted + ["cai 2 08:11 recount corral 5", "cai 3 08:30 part 2 S 5"]
  expect_lines(both, [
    "pen corral = 5 working",
    "recount corral cai/2 = -1",
    "found = 0",
    "total = 10",
  ])
  expect lines_of("disputed", both).is_empty()
}

test "a late report from before a recount changes only what it found, until it's voided" {
  late = recounted + ["ann 2 08:02 pass north S 1"]
  expect_lines(late, [
    "pen sara-pen = 5 ready",
    "pen corral = 5 working",
    "recount sara-pen dag/1 = 0",
    "found = 0",
  ])

  voided = late + ["bo 2 08:30 void dag 1"]
  expect_lines(voided, ["pen sara-pen = 5 disputed"])
  expect lines_of(each("recount", "found"), voided).is_empty()
}

test "a recount of an empty pen needs no part, and clears its shortage" {
  moved: List<Str> = ["ann 1 08:01 pass north S 4"]
  expect_lines(moved, ["short corral S = 4"])

  emptied = moved + ["cai 1 08:10 recount corral 0"]
  expect lines_of("short", emptied).is_empty()
  expect_lines(emptied, [
    "recount corral cai/1 = 4",
    "found = 4",
    "total = 0",
    "pen sara-pen = 4 ready",
  ])
}

test "a part that names none of its helper's recounts does nothing" {
  stray_part = each("dag 3 08:30 part 2 G 1", "dag 3 08:30 part 9 G 1", "bo 2 08:30 part 1 G 1")
  expect lines_of("", recounted + [stray_part]) == lines_of("", recounted)
}

test "a fixed recount or part stays its first helper's" {
  fixed = recounted + [
    "bo 2 08:40 fix dag 1 2027-03-01T08:11:00Z recount sara-pen 6",
    "bo 3 08:40 fix dag 2 2027-03-01T07:00:00Z part 1 A 6",
  ]
  expect_lines(fixed, [
    "pen sara-pen = 6 ready",
    "holds sara-pen A = 6",
    "recount sara-pen dag/1 = 2",
  ])
}

test "a sighting at the moment of a recount goes by its helper's name" {
  (helper, heads) = each(("cai", 5), ("eli", 4))
  expect_lines(recounted + ["{helper} 9 08:10 pass out S 1"[..]], [
    "pen sara-pen = {heads} ready"[..],
  ])
}

// ## Unfinished recounts

test "a recount changes no count, and disputes its pen, unless its parts add up exactly" {
  too_few = differing + ["dag 1 08:10 recount sara-pen 5", "dag 2 08:30 part 1 S 4"]
  expect_lines(too_few, [
    "pen sara-pen = 4 disputed",
    "recount sara-pen dag/1 = 4 of 5",
    "disputed sara-pen dag/1 = yes",
    "disputed sara-pen north = yes",
  ])
  expect lines_of("found", too_few).is_empty()

  whole = too_few + ["dag 3 08:30 part 1 G 1"]
  expect_lines(whole, ["pen sara-pen = 5 mixed", "recount sara-pen dag/1 = 1"])

  too_many = whole + ["dag 4 08:30 part 1 S 1"]
  expect_lines(too_many, [
    "pen sara-pen = 4 disputed",
    "recount sara-pen dag/1 = 6 of 5",
    "doubt dag/1 dag/3 stray = yes",
  ])
}

test "an unfinished recount's dispute follows a merger, until a later whole recount" {
  merged = recounted + ["dag 3 08:11 recount sara-pen 1", "cai 2 08:12 merge sara-pen sara-spare"]
  expect lines_of("disputed sara", merged) == ["disputed sara-spare dag/3 = yes"]

  settled = merged + ["bo 2 08:13 recount sara-spare 5", "bo 3 08:30 part 2 S 5"]
  expect_lines(settled, ["pen sara-spare = 5 ready", "recount sara-pen dag/3 = 0 of 1"])
}

// ## Two helpers' recounts

const contradicted: List<Str> =
  recounted + ["cai 2 08:12 recount sara-pen 5", "cai 3 08:30 part 2 S 4", "cai 4 08:30 part 2 A 1"]

test "a recount that differs from another helper's counts, but is disputed until one agrees" {
  expect_lines(contradicted, [
    "pen sara-pen = 5 disputed",
    "disputed sara-pen cai/2 = yes",
    "holds sara-pen A = 1",
    "recount sara-pen cai/2 = 0",
  ])

  agreed = contradicted + [
    "dag 3 08:14 recount sara-pen 5",
    "dag 4 08:30 part 3 A 1",
    "dag 5 08:30 part 3 S 3",
    "dag 6 08:30 part 3 S 1",
  ]
  expect_lines(agreed, ["pen sara-pen = 5 ready", "found = 1"])
}

test "two recounts may differ only if a sighting at the pen or a merger with it lies between" {
  (between, status) = each(
    ("pass north S 1", "ready"),  // This isn't the counted tally, and that makes no difference.
    ("pass out S 1", "ready"),
    ("merge sara-spare sara-pen", "ready"),
    ("merge sara-pen sara-spare", "ready"),
    ("pass east S 1", "disputed"),
    ("shift north eli", "disputed"),
    ("recount sara-pen 7", "disputed"),
    ("recount sara-spare 0", "disputed"),
  )
  expect_lines(contradicted + ["eli 1 08:11 {between}"[..]], ["pen sara-pen = 5 {status}"[..]])
}

test "a helper's second recount replaces their own first without a dispute" {
  again = recounted + ["dag 3 08:12 recount sara-pen 6", "dag 4 08:30 part 3 S 6"]
  expect_lines(again, ["pen sara-pen = 6 ready", "found = 2"])
}

test "a helper who repeats their own contradicting recount clears its dispute" {
  repeated = contradicted
    + ["cai 5 08:14 recount sara-pen 5", "cai 6 08:30 part 5 S 4", "cai 7 08:30 part 5 A 1"]
  expect_lines(repeated, ["pen sara-pen = 5 ready", "holds sara-pen A = 1"])
}

const lost_part: List<Str> = four_in + [
  "ann 1 08:30 recount sara-pen 5",
  "ann 2 08:50 part 1 S 4",
  "bo 1 08:30 recount sara-pen 4",
  "bo 2 08:50 part 1 S 4",
]

test "a whole recount is disputed by an unfinished one of the same moment, whatever their names" {
  expect_lines(lost_part, [
    "pen sara-pen = 4 disputed",
    "recount sara-pen ann/1 = 4 of 5",
    "recount sara-pen bo/1 = 0",
  ])
  expect lines_of("disputed", lost_part) == ["disputed sara-pen bo/1 = yes"]

  swapped =
    lost_part.map(line => line.replace("ann", "eli").replace("bo", "ann").replace("eli", "bo"))
  expect_lines(swapped.map(line => line[..]), ["pen sara-pen = 4 disputed"])
}

test "that dispute ends when the unfinished recount is voided, or its helper agrees" {
  settled: List<Str> =
    each(["ann 3 08:50 void ann 1"], ["ann 3 08:40 recount sara-pen 4", "ann 4 08:50 part 3 S 4"])
  expect_lines(lost_part + settled, ["pen sara-pen = 4 ready"])
}

const unfinished: List<Str> = ["ann 1 08:20 recount sara-pen 5", "ann 2 08:50 part 1 S 4"]

test "a whole recount is disputed by any earlier unfinished one of another helper's, with other heads" {
  between: List<Str> = each(
    [],
    ["bo 1 08:25 recount sara-pen 4"],
    ["dag 3 08:25 recount sara-pen 6"],
    ["bo 1 08:25 pass east S 1", "bo 2 08:25 recount sara-spare 0"],
  )
  reports = four_in + unfinished + between + four_counted
  expect_lines(reports, ["pen sara-pen = 4 disputed"])
  expect lines_of("disputed", reports) == ["disputed sara-pen dag/1 = yes"]
}

test "a helper who repeats their own recount clears its dispute with an unfinished one" {
  reports = four_in
    + unfinished
    + four_counted
    + ["dag 3 08:40 recount sara-pen 4", "dag 4 08:30 part 3 S 4"]
  expect_lines(reports, ["pen sara-pen = 4 ready", "recount sara-pen ann/1 = 4 of 5"])
  expect lines_of("disputed", reports).is_empty()
}

test "a whole recount clears an unfinished one with its heads or its helper, or if anything lies between" {
  recounts: List<Str> = each(
    four_counted + ["ann 1 08:20 recount sara-pen 4", "ann 2 08:50 part 1 S 3"],
    unfinished + ["ann 3 08:30 recount sara-pen 4", "ann 4 08:50 part 3 S 4"],
    unfinished + four_counted + ["cai 4 08:25 pass out S 1"],
    unfinished + four_counted + ["cai 4 08:25 merge sara-spare sara-pen"],
    unfinished + four_counted + ["cai 4 08:25 recount sara-pen 4", "cai 5 08:50 part 4 S 4"],
  )
  expect_lines(four_in + recounts, ["pen sara-pen = 4 ready"])
}

// ## Sorting on

const sorted_on: List<Str> =
  recounted + ["ann 2 08:15:00 pass north S 2", "bo 2 08:15:01 pass north S 2"]

test "an old slip doesn't come back after a recount, but a new one counts even if it cancels it" {
  expect_lines(sorted_on, [
    "pen sara-pen = 7 ready",
    "differs north first S ann = 6",
    "differs north first S bo = 5",
  ])

  expect_lines(sorted_on + ["bo 3 08:16 pass north S 1"], [
    "pen sara-pen = 7 disputed",
    "split north first dag/1 S ann = 2",
    "split north first dag/1 S bo = 3",
    "split north first first S ann = 4",
    "split north first first S bo = 3",
  ])
}

test "an old slip still disputes the pen across the gate, which wasn't recounted" {
  merged = sorted_on + ["cai 2 08:12 merge corral sara-spare"]
  expect lines_of("disputed", merged)
    == ["disputed corral north = yes", "disputed sara-spare north = yes"]
}

test "a recounted pen is spared old slips even after it's merged away and used again" {
  expect_lines(sorted_on + ["cai 2 08:12 merge sara-pen sara-spare"], [
    "pen sara-pen = 2 ready",
    "pen sara-spare = 5 ready",
  ])
}

test "two helpers who put an animal on opposite sides of a whole recount dispute both pens" {
  reports: List<Str> = [
    "ann 1 08:09 pass north S 1",
    "dag 1 08:10 recount sara-pen 1",
    "bo 1 08:11 pass north S 1",
  ]
  expect lines_of("disputed", reports) == ["disputed sara-pen dag/1 = yes"]
  expect lines_of("disputed", reports + ["dag 2 08:30 part 1 S 1"])
    == ["disputed corral north = yes", "disputed sara-pen north = yes"]
}

test "a recount clears the dispute of a double only if it's after both, and the doubts stay" {
  (at, status) = each(("08:01:02", "1 ready"), ("08:01:00", "2 disputed"))
  reports: List<Str> = [
    "ann 1 08:00:59 pass north S 1",
    "bo 1 08:01:00 shift north bo",
    "bo 2 08:01:01 pass north S 1",
    "dag 2 08:30 part 1 S 1",
  ]
  expect_lines(reports + ["dag 1 {at} recount sara-pen 1"[..]], [
    "pen sara-pen = {status}"[..],
    "doubt north ann/1 twice = yes",
    "doubt north bo/2 twice = yes",
  ])
}

// ## Strays

test "a recount that leaves out a reported stray is disputed, until that report is voided" {
  reports = recounted + ["bo 2 08:02 pass north G 1"]
  expect_lines(reports, [
    "pen sara-pen = 5 disputed",
    "disputed sara-pen north = yes",
    "doubt north bo/2 stray = yes",
  ])
  expect_lines(reports + ["bo 3 08:30 void bo 2"], ["pen sara-pen = 5 ready"])
}

test "a stray in one recount is followed through the next, until somebody sees it leave" {
  reports: List<Str> = [
    "dag 1 08:10 recount sara-pen 3",
    "dag 2 08:30 part 1 S 2",
    "dag 3 08:30 part 1 G 1",
    "dag 4 08:12 recount sara-pen 2",
    "dag 5 08:30 part 4 S 2",
  ]
  expect_lines(reports, [
    "pen sara-pen = 2 disputed",
    "disputed sara-pen dag/1 = yes",
    "doubt dag/1 dag/3 stray = yes",
    "found = 2",
    "total = 0",
  ])

  taken_out = reports + ["ann 1 08:11 pass back G 1"]
  expect_lines(taken_out, ["pen sara-pen = 2 ready", "recount sara-pen dag/4 = 0", "found = 3"])
  expect lines_of("doubt", taken_out).is_empty()
}

test "an unfinished recount's stray is followed through a merger and a whole recount" {
  reports = recounted + [
    "bo 2 08:05 recount sara-spare 9",
    "bo 3 08:30 part 2 G 1",
    "bo 4 08:06 merge sara-spare sara-pen",
  ]
  expect lines_of("disputed sara", reports) == ["disputed sara-pen bo/2 = yes"]
  expect lines_of("doubt", reports) == ["doubt bo/2 bo/3 stray = yes"]
}
