import ./helpers { expect_lines, lines_of, parse_timeline, sample_layout }
import ./reports { Kind, Name }
import ./samples { came_in }

const calf = Kind { earmark: "sara-1", age: :calf, sex: :male }

fn corral_after(lines: [Str]) -> Corral { replay(sample_layout(), parse_timeline(lines)).corral }

fn Corral.calves(self, pen: Name) -> Int { @pen(pen).held.count(calf) }

test "a late report from before a merger goes with the merged animals" {
  corral = corral_after([
    "ann 1 08:00 pass in sara-1 calf male 5",
    "cai 1 08:20 merge sara-spare sara-pen",
    "bo 2 08:30 pass east sara-1 calf male 1",
    "bo 1 08:10 pass east sara-1 calf male 2",
  ])
  expect ["corral", "sara-pen", "sara-spare"].map(pen => corral.calves(Name(pen))) == [2, 2, 1]
  expect corral.balance() == 5
}

test "a late report makes up a pen's shortage" {
  moved = "bo 1 08:10 pass north sara-1 calf male 1"
  expect corral_after([moved]).pen("corral").short.heads == 1
  expect corral_after([moved, "ann 1 08:00 pass in sara-1 calf male 1"]).pen("corral").short.heads
    == 0
}

test "two helpers at a gate count an animal once, even if their clocks are far apart" {
  corral = corral_after([
    "ann 1 08:00 pass in sara-1 calf male 1",
    "bo 1 03:00 pass in sara-1 calf male 1",
  ])
  expect corral.balance() == 1
}

test "the tallies of two shifts add up, and a shift can be reported afterward" {
  relay: List<Str> = [
    "ann 1 08:00 pass in sara-1 calf male 3",
    "bo 1 08:30 pass in sara-1 calf male 2",
  ]
  expect corral_after(relay).balance() == 3
  expect corral_after(relay + ["cai 1 08:15 shift in bo"]).balance() == 5
  expect corral_after(relay + ["cai 1 08:15 shift north bo"]).balance() == 3
}

test "sightings at the very moment that a shift begins all belong to it" {
  corral = corral_after([
    "ann 1 08:00 pass in sara-1 calf male 1",
    "bo 1 08:00 shift in ann bo",
    "bo 2 08:00 pass in sara-1 calf male 1",
  ])
  expect corral.balance() == 1
}

test "an animal that two clocks put on opposite sides of a change of shift is disputed" {
  crew = each("ann bo", "ann", "cai")
  corral = corral_after([
    "ann 1 08:00 pass in sara-1 calf male 1",
    "cai 1 08:01 shift in {crew}",
    "bo 1 08:02 pass in sara-1 calf male 1",
  ])
  expect corral.pen("corral").disputes.has(:gate("in"))
}

test "a helper's reports of one moment keep the order of their numbers" {
  corral = corral_after([
    "ann 11 08:00 pass east sara-1 calf male 2",
    "ann 10 08:00 merge sara-spare sara-pen",
    "ann 9 08:00 pass east sara-1 calf male 1",
  ])
  expect corral.calves("sara-pen") == 1 and corral.calves("sara-spare") == 2
}

test "a merger that two helpers report happens twice" {
  reports = came_in + [
    "ann 1 08:05:00 merge sara-spare sara-pen",
    "cai 3 08:05:01 pass east G 1",
    "bo 1 08:05:02 merge sara-spare sara-pen",
    "cai 4 08:10:00 pass east S 4",
  ]
  expect_lines(reports, ["pen sara-pen = 1 mixed", "pen sara-spare = 4 ready"])
}

test "of two equally long tallies, the first in the crew counts" {
  sightings = came_in + ["ann 1 08:01:00 pass north S 1", "bo 1 08:01:01 pass north G 1"]

  bo_first = sightings + ["cai 3 08:00:30 shift north bo ann"]
  expect_lines(bo_first, [
    "tally north cai/3 bo = 1 counted",
    "holds sara-pen G = 1",
    "pen sara-pen = 1 disputed",
  ])
  expect lines_of("doubt", bo_first).is_empty()

  expect_lines(sightings + ["cai 3 08:00:30 shift north ann bo"], [
    "tally north cai/3 ann = 1 counted",
    "holds sara-pen S = 1",
    "doubt north bo/1 stray = yes",
    "pen sara-pen = 1 disputed",
  ])
}
