import ./helpers { lines_of }

// Ann and Bo each see a Gaup calf that the other misses, so their tallies agree.
const two_missed_strays: List<Str> = [
  "ann 1 08:00 pass in S 3",
  "ann 2 08:01 pass in G 1",
  "bo 1 08:00 pass in S 3",
  "bo 2 08:03 pass in G 1",
  "cai 1 08:02 pass south G 1",
  "cai 2 08:04 merge corral sara-pen",
]

test "an uncounted stray that nobody saw leave holds up the pen that it ends in, and no other" {
  reports = two_missed_strays
  expect lines_of("pen sara-pen", reports) == ["pen sara-pen = 3 disputed"]
  expect lines_of("pen gaup-pen", reports) == ["pen gaup-pen = 1 ready"]
  expect lines_of("total", reports) == ["total = 4"]
  expect lines_of("disputed", reports) == ["disputed sara-pen in = yes"]
  expect lines_of("doubt", reports) == ["doubt in bo/2 stray = yes"]

  merged = reports + ["cai 3 08:05 merge sara-pen sara-spare"]
  expect lines_of("pen sara", merged) == ["pen sara-pen = 0 empty", "pen sara-spare = 3 disputed"]
}

test "a stray isn't in doubt once its time is fixed, or the pen shows one of its kind" {
  fixed = two_missed_strays + ["bo 3 08:10 fix bo 2 2027-03-01T08:01:01Z pass in G 1"]
  expect lines_of("pen sara-pen", fixed) == ["pen sara-pen = 3 ready"]
  expect lines_of("doubt", fixed).is_empty()

  both_seen = two_missed_strays + ["ann 3 08:03 pass in G 1", "bo 3 08:01 pass in G 1"]
  expect lines_of("pen sara-pen", both_seen) == ["pen sara-pen = 4 mixed"]
  expect lines_of("total", both_seen) == ["total = 5"]
  expect lines_of("doubt", both_seen).is_empty()
}

test "a sighting can be in both kinds of doubt, in a pen that's already disputed" {
  reports: List<Str> = [
    "ann 1 08:00:00 pass north S 3",
    "bo 1 08:00:59 pass north G 1",
    "ann 2 08:01:00 shift north ann cai",
    "ann 3 08:01:00 pass north S 2",
    "cai 1 08:01:01 pass north G 1",
  ]
  expect lines_of("doubt", reports) == [
    "doubt north bo/1 stray = yes",
    "doubt north bo/1 twice = yes",
    "doubt north cai/1 stray = yes",
    "doubt north cai/1 twice = yes",
  ]
}
