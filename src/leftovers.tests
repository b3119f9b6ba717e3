import ./helpers { expect_lines, lines_of }

const came_in: List<Str> = ["cai 1 08:00 pass in S 4", "cai 2 08:00 pass in G 3"]
const start: List<Str> = came_in + ["cai 3 08:01 pass north S 4"]

// It finds the family's four calves, and no stray.
const count: List<Str> = ["dag 1 08:30 recount sara-pen 4", "dag 2 08:50 part 1 S 4"]

// ## Two helpers see a stray leave

const crossing: List<Str> = start
  + count
  + ["cai 4 08:01 pass north G 1", "ann 1 08:05:00 pass back G 1", "cai 5 08:05:01 pass north G 1"]

test "a stray that two helpers see leave accounts for one, though another goes in between" {
  reports = crossing + [each("bo 1 08:05:02 pass back G 1", "bo 1 08:05:10 pass back G 1")]
  expect_lines(reports, [
    "pen sara-pen = 4 disputed",
    "doubt north cai/5 stray = yes",
    "found = -1",
  ])

  both_out = reports + ["ann 2 08:20 pass back G 1", "bo 2 08:20 pass back G 1"]
  expect_lines(both_out, ["pen sara-pen = 4 ready", "found = 0"])
  expect lines_of("doubt", both_out).is_empty()
}

test "it accounts for one across a merger into the pen, or a recount" {
  between: List<Str> = each(
    ["cai 5 08:05:01 merge sara-spare sara-pen"],
    ["eva 1 08:05:01 recount sara-pen 4", "eva 2 08:50 part 1 S 4"],
  )
  reports = start
    + count
    + between
    + ["cai 4 08:01 pass north G 2", "ann 1 08:05:00 pass back G 1", "bo 1 08:05:02 pass back G 1"]
  expect_lines(reports, ["pen sara-pen = 4 disputed", "doubt north cai/4 stray = yes"])
}

test "it's another stray if it's over 10 seconds later, or the same helper's, or at another gate" {
  second = each(
    "bo 1 08:05:10.001 pass back G 1",
    "ann 2 08:05:02 pass back G 1",
    "bo 1 08:05:02 pass out G 1",
  )
  expect_lines(crossing + [second], ["pen sara-pen = 4 ready"])
}

// ## Two helpers see a stray go in

const sorted_by_two: List<Str> =
  came_in + count + ["ann 1 08:01 pass north S 4", "bo 1 08:01 pass north S 4"]

test "a stray that two helpers see go in counts once, though another leaves in between" {
  one_out = sorted_by_two + [
    "ann 2 08:02 pass north G 1",
    "bo 2 08:02 pass north G 1",
    "ann 3 08:05:00 pass north G 1",
    "cai 3 08:05:01 pass back G 1",
    "bo 3 08:05:02 pass north G 1",
  ]
  expect_lines(one_out, ["pen sara-pen = 4 disputed", "doubt north bo/3 stray = yes"])

  both_out = one_out + ["cai 4 08:10 pass back G 1"]
  expect_lines(both_out, ["pen sara-pen = 4 ready", "found = 0"])
  expect lines_of("doubt", both_out).is_empty()
}

test "strays that go in minutes apart, with one leaving in between, all count" {
  expect_lines(
    sorted_by_two + [
      "ann 2 08:02 pass north G 1",
      "cai 3 08:03 pass back G 1",
      "bo 2 08:05 pass north G 2",
      "cai 4 08:10 pass back G 1",
    ],
    ["pen sara-pen = 4 disputed", "doubt north bo/2 stray = yes"],
  )
}
