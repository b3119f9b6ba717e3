import ./helpers { lines_of }

test "a stray that's counted out in two shifts doesn't clear a pen that had two" {
  reports: List<Str> = [
    "cai 1 08:00:00 pass in S 3",
    "cai 2 08:00:00 pass in G 2",
    "cai 3 08:00:10 pass north S 3",
    "cai 4 08:00:10 pass north G 2",
    "cai 5 08:01:00 shift back bo",
    "ann 1 08:00:59 pass back G 1",
    "bo 1 08:01:01 pass back G 1",
  ]
  expect lines_of("pen sara-pen", reports) == ["pen sara-pen = 3 disputed"]
  expect lines_of("total", reports) == ["total = 5"]
  expect lines_of("disputed", reports)
    == ["disputed corral back = yes", "disputed sara-pen back = yes"]
  expect lines_of("doubt", reports)
    == ["doubt back ann/1 twice = yes", "doubt back bo/1 twice = yes"]

  voided = reports + ["bo 2 08:10 void bo 1"]
  expect lines_of("pen sara-pen", voided) == ["pen sara-pen = 4 mixed"]
  expect lines_of(each("doubt", "disputed"), voided).is_empty()
}

test "two sightings across a change of shift are in doubt up to 10 seconds apart" {
  reports: List<Str> = [
    "cai 1 08:00:00 pass in S 5",
    "cai 2 08:01:00 shift north bo",
    "ann 1 08:00:59 pass north S 1",
    "bo 1 08:01:09 pass north S 1",
  ]
  expect lines_of("pen sara-pen", reports) == ["pen sara-pen = 2 disputed"]
  expect lines_of("doubt", reports)
    == ["doubt north ann/1 twice = yes", "doubt north bo/1 twice = yes"]

  (at, heads) = each(("08:01:10", 2), ("08:01:09.001", 2), ("08:00:59", 1))
  fixed = reports + ["bo 2 08:10 fix bo 1 2027-03-01T{at}Z pass north S 1"]
  expect lines_of("pen sara-pen", fixed) == ["pen sara-pen = {heads} ready"]
  expect lines_of("doubt", fixed).is_empty()
}

test "a doubt reaches past a helper's own sightings and a short shift, whatever the heads" {
  reports: List<Str> = [
    "bo 1 08:00:54 pass north S 1",
    "bo 2 08:00:55 pass north S 3",
    "ann 1 08:00:58 pass north S 2",
    "ann 2 08:00:59 pass north S 2",
    "bo 3 08:00:59 pass east S 1",
    "cai 1 08:01:00 shift north cai",
    "cai 2 08:01:01 pass north sara-1 calf female 1",
    "cai 3 08:01:02 shift north ann",
    "ann 3 08:01:05 pass north S 1",
    "cai 4 08:02:00 merge sara-pen sara-spare",
  ]
  expect lines_of("doubt", reports)
    == ["doubt north ann/3 twice = yes", "doubt north bo/2 twice = yes"]
  expect lines_of("disputed", reports)
    == ["disputed corral north = yes", "disputed sara-spare north = yes"]
}
