import ./helpers { parse_observations, parse_reports }

const sighting = "ann 1 08:00 pass in sara-1 calf male 1"
const fix = "bo 1 08:30 fix ann 1 2027-03-01T07:55:00Z pass in sara-2 calf male 2"
const fixed = "ann 1 07:55 pass in sara-2 calf male 2"

test "a fix replaces an observation, which stays its first helper's" {
  expect apply(parse_reports([fix, sighting])) == parse_observations([fixed])
}

test "a void takes back just the observation that it names" {
  others: List<Str> = ["ann 2 08:10 merge sara-spare sara-pen", "bo 1 08:10 shift in bo"]
  expect apply(parse_reports(others + [sighting, "ann 3 08:20 void ann 1"]))
    == parse_observations(others)
}

test "the correction that was made last wins, whichever arrived last" {
  expect apply(parse_reports([sighting, fix, "ann 2 08:20 void ann 1"]))
    == parse_observations([fixed])
  expect apply(parse_reports([sighting, "ann 2 08:40 void ann 1", fix])).is_empty()
}

test "of two corrections made at one moment, the later name and number wins" {
  expect apply(parse_reports([sighting, fix, "ann 2 08:30 void ann 1"]))
    == parse_observations([fixed])
  expect apply(parse_reports([sighting, "bo 2 08:30 void ann 1", fix])).is_empty()
}

test "a helper's second correction replaces their first, though their clock was set back" {
  expect apply(parse_reports([sighting, fix, "bo 2 08:20 void ann 1"])).is_empty()
  expect apply(parse_reports([sighting, "bo 1 08:40 void ann 1", fix.replace("bo 1", "bo 2")]))
    == parse_observations([fixed])
}
