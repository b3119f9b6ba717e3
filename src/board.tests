import json
import ./feed { Page, max_page_size }
import ./helpers { parse_reports, sample_layout, sample_layout_json }
import ./protocol

fn lines_after(reports: [Str]) -> Text {
  draw(sample_layout(), parse_reports(reports)).map((key, value) => "{key} = {value}").join("\n")
}

test "the board shows each pen's makeup, and where two helpers differ" {
  lines = lines_after([
    "cai 1 08:00 pass in sara-1 calf male 3",
    "ann 1 08:05 shift north ann bo",
    "ann 2 08:10 pass north sara-1 calf male 2",
    "bo 1 08:10 pass north sara-1 calf male 1",
    "bo 2 08:11 pass north sara-1 calf female 1",
    "cai 2 08:15 pass south gaup-1 adult female 1",
  ])
  expect lines == """
    total = 3
    pen corral = 1 working
    holds corral sara-1 calf male = 1
    short corral gaup-1 adult female = 1
    disputed corral north = yes
    pen sara-pen = 2 disputed
    holds sara-pen sara-1 calf male = 2
    disputed sara-pen north = yes
    pen sara-spare = 0 empty
    pen gaup-pen = 1 ready
    holds gaup-pen gaup-1 adult female = 1
    tally in first cai = 3 counted
    tally north ann/1 ann = 2 counted
    differs north ann/1 sara-1 calf male ann = 2
    tally north ann/1 bo = 2 compared
    differs north ann/1 sara-1 calf male bo = 1
    differs north ann/1 sara-1 calf female bo = 1
    tally south first cai = 1 counted
    """
}

test "the board shows the stretches in which two helpers differ, until a time is fixed" {
  reports: List<Str> = [
    "ann 1 08:00 pass east gaup-1 calf male 1",
    "cai 1 08:01 merge sara-spare gaup-pen",
    "bo 1 08:02 pass east gaup-1 calf male 1",
  ]
  expect lines_after(reports).ends_with("""
    tally east first ann = 1 counted
    tally east first bo = 1 compared
    split east first first gaup-1 calf male ann = 1
    split east first cai/1 gaup-1 calf male bo = 1
    doubt east bo/1 stray = yes
    """)

  fixed =
    lines_after(reports + ["bo 2 08:30 fix bo 1 2027-03-01T08:00:00Z pass east gaup-1 calf male 1"])
  expect fixed.contains("pen gaup-pen = 1 ready") and not fixed.contains("split")
}

test "a correction that its own helper replaced doesn't overrule another helper's" {
  fix = "fix ann 1 2027-03-01T08:00:00Z pass in sara-1 calf male"
  var reports: List<Str> = [
    "ann 1 08:00 pass in sara-1 calf male 5",
    "ann 2 08:10 {fix} 6",
    "ann 3 08:08 {fix} 7",
  ]
  if each(false, true) { reports.swap(1, 2) }

  expect lines_after(reports).lines().has("total = 7")
  expect lines_after(reports + ["bo 1 08:09 {fix} 8"]).lines().has("total = 8")
}

// The feed can't get past a line that doesn't fit on a page.
test "the longest line fits on a page, and the fullest page in a datagram" {
  (gate, ann, bo, mark) = ("g".repeat(32), "a".repeat(32), "b".repeat(32), "m".repeat(32))
  layout = json.decode<Layout>(sample_layout_json.replace("north", gate))
  reports = parse_reports([
    "{ann} {Int.max_value()} 08:00 shift {gate} {ann} {bo}",
    "{bo} 1 08:01 pass {gate} {mark} yearling female 10000",
    "{bo} 2 08:01 pass {gate} {mark} yearling male 10000",
    "{bo} {Int.max_value()} 08:02 merge sara-pen corral",
    "{ann} 1 08:03 pass {gate} {mark} yearling male 10000",
    "{ann} {Int.max_value() - 1} 08:04 recount gaup-pen 100000",
    "{ann} {Int.max_value() - 2} 08:04 part {Int.max_value() - 1} {mark} yearling male 10000",
  ])
  board = draw(layout, reports)
  expect board.any((key, _) => key.starts_with("differs"))
  expect board.any((key, _) => key.starts_with("split"))
  expect board.any((key, _) => key.starts_with("doubt"))
  expect board.any((key, _) => key.starts_with("doubt {ann}/"))
  expect board.all((key, value) => "clear\n{key} = {value}\n".size <= max_page_size)

  far = Int.max_value()
  page = Page { from: far, to: far, is_last: false, lines: "x".repeat(max_page_size) }
  expect protocol.page(page, Moment.epoch()).size <= 1_200
}
