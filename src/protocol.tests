fn read_report(text: Str) -> Report? { parse_report(text.words().list()) }

test "a report is listed in the words that it was sent in" {
  at = "2027-03-01T08:00:00.000Z"
  event = each(
    "pass north Áilu-1 yearling female 12",
    "merge a b",
    "shift north ann bo",
    "recount a 0",
    "recount a 100000",
    "part 7 Áilu-1 calf male 10000",
  )
  words = each("{at} {event}", "{at} fix ann 7 {at} {event}", "{at} void ann 7")
  expect read_report(words).map(report => report_words(report)) == words
}

test "a report is the same however its time is written" {
  expect read_report("2027-03-01T09:00:00+01:00 merge a b") is some(report)
    and read_report("2027-03-01T08:00:00.000Z merge a b") == report
}

test "words that aren't a report are refused" {
  at = "2027-03-01T08:00:00Z"
  rest = each(
    "pass north a calf male 10001",
    "pass north a calf male -1",
    "shift north",
    "shift north a b c d e",
    "recount a",
    "recount a -1",
    "recount a 100001",
    "part 0 a calf male 1",
    "part 1 a calf male 0",
    "part 1 a calf male 10001",
    "void ann 0",
    "void ann 99999999999999999999",
    "fix ann 1",
    "fix ann 1 {at} void ann 2",
  )
  expect read_report("{at} {rest}") is none
}

test "a listing of even the shortest reports says that there's more" {
  shortest = read_report("2027-03-01T08:00:00Z void a 1") else panic("it's a report")
  reports = List.filled_by(reports_to_list, i => (ReportNumber(i + 1), shortest))
  expect listing("a", 1, reports).starts_with("reports a 1 more\n")
}
