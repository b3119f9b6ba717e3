import json
import ./feed { Page, max_page_size }
import ./helpers { parse_reports, sample_layout, sample_layout_json }
import ./protocol

fn lines_after(reports: [Str]) -> Text {
  draw(sample_layout(), parse_reports(reports)).map((key, value) => "{key} = {value}").join("\n")
}

test "the board shows each pen's makeup, and where two helpers differ" {
  lines = lines_after([
    "cai 1 08:00 pass in sara-1 calf male 3",
    "ann 1 08:05 shift north ann bo",
    "ann 2 08:10 pass north sara-1 calf male 2",
    "bo 1 08:10 pass north sara-1 calf male 1",
    "bo 2 08:11 pass north sara-1 calf female 1",
    "cai 2 08:15 pass south gaup-1 adult female 1",
  ])
  expect lines == """
    total = 3
    pen corral = 1 working
    holds corral sara-1 calf male = 1
    short corral gaup-1 adult female = 1
    disputed corral north = yes
    pen sara-pen = 2 disputed
    holds sara-pen sara-1 calf male = 2
    disputed sara-pen north = yes
    pen sara-spare = 0 empty
    pen gaup-pen = 1 ready
    holds gaup-pen gaup-1 adult female = 1
    tally in first cai = 3 counted
    tally north ann/1 ann = 2 counted
    differs north ann/1 sara-1 calf male ann = 2
    tally north ann/1 bo = 2 compared
    differs north ann/1 sara-1 calf male bo = 1
    differs north ann/1 sara-1 calf female bo = 1
    tally south first cai = 1 counted
    """
}

test "the board shows the stretches in which two helpers differ, until a time is fixed" {
  reports: List<Str> = [
    "ann 1 08:00 pass east gaup-1 calf male 1",
    "cai 1 08:01 merge sara-spare gaup-pen",
    "bo 1 08:02 pass east gaup-1 calf male 1",
  ]
  expect lines_after(reports).ends_with("""
    tally east first ann = 1 counted
    tally east first bo = 1 compared
    split east first first gaup-1 calf male ann = 1
    split east first cai/1 gaup-1 calf male bo = 1
    doubt east bo/1 stray = yes
    """)

  fixed =
    lines_after(reports + ["bo 2 08:30 fix bo 1 2027-03-01T08:00:00Z pass east gaup-1 calf male 1"])
  expect fixed.contains("pen gaup-pen = 1 ready") and not fixed.contains("split")
}

test "a correction that its own helper replaced doesn't overrule another helper's" {
  fix = "fix ann 1 2027-03-01T08:00:00Z pass in sara-1 calf male"
  var reports: List<Str> = [
    "ann 1 08:00 pass in sara-1 calf male 5",
    "ann 2 08:10 {fix} 6",
    "ann 3 08:08 {fix} 7",
  ]
  if each(false, true) { reports.swap(1, 2) }

  expect lines_after(reports).lines().has("total = 7")
  expect lines_after(reports + ["bo 1 08:09 {fix} 8"]).lines().has("total = 8")
}

// The feed can't get past a line that doesn't fit on a page.
test "the longest line fits on a page, and the fullest page in a datagram" {
  (gate, ann, bo, mark) = ("g".repeat(32), "a".repeat(32), "b".repeat(32), "m".repeat(32))
  layout = json.decode<Layout>(sample_layout_json.replace("north", gate))
  reports = parse_reports([
    "{ann} {Int.max_value()} 08:00 shift {gate} {ann} {bo}",
    "{bo} 1 08:01 pass {gate} {mark} yearling female 10000",
    "{bo} 2 08:01 pass {gate} {mark} yearling male 10000",
    "{bo} {Int.max_value()} 08:02 merge sara-pen corral",
    "{ann} 1 08:03 pass {gate} {mark} yearling male 10000",
    "{ann} {Int.max_value() - 1} 08:04 recount gaup-pen 100000",
    "{ann} {Int.max_value() - 2} 08:04 part {Int.max_value() - 1} {mark} yearling male 10000",
  ])
  board = draw(layout, reports)
  expect board.any((key, _) => key.starts_with("differs"))
  expect board.any((key, _) => key.starts_with("split"))
  expect board.any((key, _) => key.starts_with("doubt"))
  expect board.any((key, _) => key.starts_with("doubt {ann}/"))
  expect board.all((key, value) => "clear\n{key} = {value}\n".size <= max_page_size)

  far = Int.max_value()
  page = Page { from: far, to: far, is_last: false, lines: "x".repeat(max_page_size) }
  expect protocol.page(page, Moment.epoch()).size <= 1_200
}

// ## Doubts

// The lines that begin with a prefix, in alphabetical order.
fn lines_of(prefix: Str, reports: [Str]) -> List<Text> {
  lines_after(reports)
    .lines()
    .filter(line => line.starts_with(prefix))
    .map(line => "{line}")
    .sorted()
}

test "a stray that's counted out in two shifts doesn't clear a pen that had two" {
  reports: List<Str> = [
    "cai 1 08:00:00 pass in sara-1 calf male 3",
    "cai 2 08:00:00 pass in gaup-1 calf male 2",
    "cai 3 08:00:10 pass north sara-1 calf male 3",
    "cai 4 08:00:10 pass north gaup-1 calf male 2",
    "cai 5 08:01:00 shift back bo",
    "ann 1 08:00:59 pass back gaup-1 calf male 1",
    "bo 1 08:01:01 pass back gaup-1 calf male 1",
  ]
  expect lines_of("pen sara-pen", reports) == ["pen sara-pen = 3 disputed"]
  expect lines_of("total", reports) == ["total = 5"]
  expect lines_of("disputed", reports)
    == ["disputed corral back = yes", "disputed sara-pen back = yes"]
  expect lines_of("doubt", reports)
    == ["doubt back ann/1 twice = yes", "doubt back bo/1 twice = yes"]

  voided = reports + ["bo 2 08:10 void bo 1"]
  expect lines_of("pen sara-pen", voided) == ["pen sara-pen = 4 mixed"]
  expect lines_of(each("doubt", "disputed"), voided).is_empty()
}

test "two sightings across a change of shift are in doubt up to 10 seconds apart" {
  reports: List<Str> = [
    "cai 1 08:00:00 pass in sara-1 calf male 5",
    "cai 2 08:01:00 shift north bo",
    "ann 1 08:00:59 pass north sara-1 calf male 1",
    "bo 1 08:01:09 pass north sara-1 calf male 1",
  ]
  expect lines_of("pen sara-pen", reports) == ["pen sara-pen = 2 disputed"]
  expect lines_of("doubt", reports)
    == ["doubt north ann/1 twice = yes", "doubt north bo/1 twice = yes"]

  (at, heads) = each(("08:01:10", 2), ("08:01:09.001", 2), ("08:00:59", 1))
  fixed = reports + ["bo 2 08:10 fix bo 1 2027-03-01T{at}Z pass north sara-1 calf male 1"]
  expect lines_of("pen sara-pen", fixed) == ["pen sara-pen = {heads} ready"]
  expect lines_of("doubt", fixed).is_empty()
}

test "a doubt reaches past a helper's own sightings and a short shift, whatever the heads" {
  reports: List<Str> = [
    "bo 1 08:00:54 pass north sara-1 calf male 1",
    "bo 2 08:00:55 pass north sara-1 calf male 3",
    "ann 1 08:00:58 pass north sara-1 calf male 2",
    "ann 2 08:00:59 pass north sara-1 calf male 2",
    "bo 3 08:00:59 pass east sara-1 calf male 1",
    "cai 1 08:01:00 shift north cai",
    "cai 2 08:01:01 pass north sara-1 calf female 1",
    "cai 3 08:01:02 shift north ann",
    "ann 3 08:01:05 pass north sara-1 calf male 1",
    "cai 4 08:02:00 merge sara-pen sara-spare",
  ]
  expect lines_of("doubt", reports)
    == ["doubt north ann/3 twice = yes", "doubt north bo/2 twice = yes"]
  expect lines_of("disputed", reports)
    == ["disputed corral north = yes", "disputed sara-spare north = yes"]
}

// Ann and Bo each see a Gaup calf that the other misses, so their tallies agree.
const two_missed_strays: List<Str> = [
  "ann 1 08:00 pass in sara-1 calf male 3",
  "ann 2 08:01 pass in gaup-1 calf male 1",
  "bo 1 08:00 pass in sara-1 calf male 3",
  "bo 2 08:03 pass in gaup-1 calf male 1",
  "cai 1 08:02 pass south gaup-1 calf male 1",
  "cai 2 08:04 merge corral sara-pen",
]

test "an uncounted stray that nobody saw leave holds up the pen that it ends in, and no other" {
  reports = two_missed_strays
  expect lines_of("pen sara-pen", reports) == ["pen sara-pen = 3 disputed"]
  expect lines_of("pen gaup-pen", reports) == ["pen gaup-pen = 1 ready"]
  expect lines_of("total", reports) == ["total = 4"]
  expect lines_of("disputed", reports) == ["disputed sara-pen in = yes"]
  expect lines_of("doubt", reports) == ["doubt in bo/2 stray = yes"]

  merged = reports + ["cai 3 08:05 merge sara-pen sara-spare"]
  expect lines_of("pen sara", merged) == ["pen sara-pen = 0 empty", "pen sara-spare = 3 disputed"]
}

test "a stray isn't in doubt once its time is fixed, or the pen shows one of its kind" {
  fixed =
    two_missed_strays + ["bo 3 08:10 fix bo 2 2027-03-01T08:01:01Z pass in gaup-1 calf male 1"]
  expect lines_of("pen sara-pen", fixed) == ["pen sara-pen = 3 ready"]
  expect lines_of("doubt", fixed).is_empty()

  both_seen = two_missed_strays
    + ["ann 3 08:03 pass in gaup-1 calf male 1", "bo 3 08:01 pass in gaup-1 calf male 1"]
  expect lines_of("pen sara-pen", both_seen) == ["pen sara-pen = 4 mixed"]
  expect lines_of("total", both_seen) == ["total = 5"]
  expect lines_of("doubt", both_seen).is_empty()
}

test "a sighting can be in both kinds of doubt, in a pen that's already disputed" {
  reports: List<Str> = [
    "ann 1 08:00:00 pass north sara-1 calf male 3",
    "bo 1 08:00:59 pass north gaup-1 calf male 1",
    "ann 2 08:01:00 shift north ann cai",
    "ann 3 08:01:00 pass north sara-1 calf male 2",
    "cai 1 08:01:01 pass north gaup-1 calf male 1",
  ]
  expect lines_of("doubt", reports) == [
    "doubt north bo/1 stray = yes",
    "doubt north bo/1 twice = yes",
    "doubt north cai/1 stray = yes",
    "doubt north cai/1 twice = yes",
  ]
}
