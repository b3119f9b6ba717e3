// What the tests of several modules share.
import json
import ./board
import ./layout { Layout }
import ./protocol
import ./reports { Name, Observation, Report, ReportId }
import ./timeline { Timeline }

pub const sample_layout_json: Str = embed "../layout.json"

pub fn sample_layout() -> Layout { json.decode<Layout>(sample_layout_json) }

// Reads reports such as "ann 1 08:05 merge a b", which is a helper, a number, a time and the rest.
// The time may have seconds.
pub fn parse_reports(lines: [Str]) -> List<(ReportId, Report)> {
  lines.map(line => {
    words = line.words().list()
    at = if words[2].count(":") == 1 { "{words[2]}:00" } else { "{words[2]}" }
    request = "report {words[1]} 2027-03-01T{at}Z {words[3..].join(" ")}"
    some(:report(number, report)) =
      protocol.parse(request.words().list()) else panic("it's a report")
    (ReportId { helper: Name(words[0]), number }, report)
  })
}

pub fn parse_observations(lines: [Str]) -> List<(ReportId, Observation)> {
  parse_reports(lines).map(((id, report)) => {
    :observation(observation) = report else panic("it isn't a correction")
    (id, observation)
  })
}

pub fn parse_timeline(lines: [Str]) -> Timeline { Timeline(parse_observations(lines)) }

// Spells out the three kinds that most tests use.
fn in_full(line: Str) -> Text {
  line
    .replace(" S ", " sara-1 calf male ")
    .replace(" A ", " sara-2 adult female ")
    .replace(" G ", " gaup-1 calf male ")
}

// The board's lines that begin with a prefix, in alphabetical order.
pub fn lines_of(prefix: Str, reports: [Str]) -> List<Text> {
  spelled = reports.map(line => in_full(line))
  parsed = parse_reports(spelled.map(line => line[..]))
  drawn = board.draw(sample_layout(), parsed)
  expect drawn == board.draw(sample_layout(), parsed.reversed())
  drawn.map((key, value) => "{key} = {value}").filter(line => line.starts_with(prefix)).sorted()
}

pub fn expect_lines(reports: [Str], expected: [Str]) {
  lines = lines_of("", reports)
  expect expected.map(line => in_full(line)).filter(line => not lines.has(line)) == []
}

// Follows the board as README.md tells a handheld to.
pub data Handheld {
  cursor: Int = 0,
  draft: Map<Text, Text> = Map(),
  shown: Map<Text, Text> = Map(),
}

pub fn Handheld.take_page(edit self, from: Int, to: Int, is_last: Bool, lines: Str) {
  if from != @cursor { return }
  for line in lines.lines() {
    match line.cut_text(" = ") {
      ("clear", none) => @draft.clear()
      (key, some("none")) => _ = @draft.swap_remove(key)
      (key, some(value)) => @draft[key] = value
      else => panic("a page has no other kind of line")
    }
  }

  @cursor = to
  if is_last { @shown = @draft }
}

// Returns whether there are more pages to ask for.
pub fn Handheld.receive(edit self, datagram: Str) -> Bool {
  (heading, lines) = datagram.cut('\n')
  ["board", from, to, rest, _time] = heading.words().list()[..] else panic("it's a page")
  @take_page(
    from.to_int() else panic("a cursor"),
    to.to_int() else panic("a cursor"),
    rest == "end",
    lines else "",
  )
  rest == "more"
}

// Takes a page that has to be an `end` from this cursor, and returns its lines in alphabetical
// order.
pub fn Handheld.receive_last(edit self, datagram: Str) -> List<Text> {
  expect datagram.starts_with("board {@cursor} ")
  expect not @receive(datagram)
  datagram.lines()[1..].map(line => "{line}").sorted()
}
