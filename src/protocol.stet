// The words that handhelds send and receive. README.md describes them.
must only panic explicitly

import time
import ./feed { Cursor, Page, max_page_size }
import ./forms { Form }
import ./refusal { Refusal }
import ./reports {
  Age, Correction, Crew, Event, Heads, Kind, Name, Observation, PenHeads, Report, ReportId,
  ReportNumber, Sex,
}

pub const max_request_size = 512

// No page has room for this many reports.
pub const reports_to_list = 50

pub type Request =
  | report(ReportNumber, Report)
  | malformed_report(ReportNumber)
  | watch(Cursor, Form)
  | list(helper: Name, from: ReportNumber)

// ## Requests

// Parses the words that follow a datagram's token.
pub fn parse(words: [Str]) -> Request? {
  match words {
    ["report", digits, ..] => {
      number = try parse_number(digits)
      :report(number, parse_report(words[2..]) else return :malformed_report(number))
    }
    ["list", helper, from] => :list(try Name.of(helper), try parse_number(from))
    ["watch", digits] => :watch(try parse_cursor(digits), :whole)
    ["watch", digits, "brief"] => :watch(try parse_cursor(digits), :brief)
    else => none
  }
}

fn parse_report(words: [Str]) -> Report? {
  match words {
    [at, "void", helper, number] => parse_correction(at, helper, number, none)
    [at, "fix", helper, number, ..] =>
      parse_correction(at, helper, number, try parse_observation(words[4..]))
    else => :observation(try parse_observation(words))
  }
}

fn parse_correction(at: Str, helper: Str, number: Str, take replacement: Observation?) -> Report? {
  target = ReportId { helper: try Name.of(helper), number: try parse_number(number) }
  :correction(Correction { at: try time.parse(at), target, replacement })
}

fn parse_observation(words: [Str]) -> Observation? {
  at = try time.parse(try words.first())
  Observation { at, event: try parse_event(words[1..]) }
}

fn parse_event(words: [Str]) -> Event? {
  match words {
    ["pass", gate, earmark, age, sex, heads] => :pass(
      try Name.of(gate),
      try parse_kind(earmark, age, sex),
      try Heads.of(try heads.parse_digits(10)),
    )
    ["merge", from, into] if from != into => :merge(try Name.of(from), try Name.of(into))
    ["shift", gate, ..] => :shift(try Name.of(gate), try parse_crew(words[2..]))
    ["recount", pen, heads] =>
      :recount(try Name.of(pen), try PenHeads.of(try heads.parse_digits(10)))
    ["part", number, earmark, age, sex, heads] => :part(
      try parse_number(number),
      try parse_kind(earmark, age, sex),
      try Heads.of(try heads.parse_digits(10)),
    )
    else => none
  }
}

fn parse_kind(earmark: Str, age: Str, sex: Str) -> Kind? {
  Kind { earmark: try Name.of(earmark), age: try Age.from_name(age), sex: try Sex.from_name(sex) }
}

fn parse_crew(words: [Str]) -> Crew? {
  var names = List<Name>()
  for word in words { names.push(try Name.of(word)) }

  Crew.of(names)
}

fn parse_number(digits: Str) -> ReportNumber? { ReportNumber.of(try digits.parse_digits(10)) }

fn parse_cursor(digits: Str) -> Cursor? { Cursor.of(try digits.parse_digits(10)) }

// ## Replies

pub fn confirmation(number: ReportNumber) -> Text { "ok {number}\n" }

pub fn refusal(number: ReportNumber, reason: Refusal) -> Text {
  "{if reason.is_final { "refused" } else { "retry" }} {number} {reason.name}\n"
}

// The heading has the server's time, for the handheld to set its clock by.
pub fn page(contents: Page, now: Moment) -> Text {
  rest = if contents.is_last { "end" } else { "more" }
  "board {contents.from} {contents.to} {rest} {time.format_ms(now)}\n{contents.lines}"
}

// Lists as many of a helper's reports as fit in a datagram.
pub fn listing(helper: Name, from: ReportNumber, reports: [(ReportNumber, Report)]) -> Text {
  var lines = "", rest = "end"
  for (number, report) in reports {
    line = "{number} {report_words(report)}\n"
    if lines.size + line.size > max_page_size {
      rest = "more"
      break
    }

    lines.add(line)
  }

  "reports {helper} {from} {rest}\n{lines}"
}

fn report_words(report: Report) -> Text {
  match report {
    :observation(observation) => observation_words(observation)
    :correction(Correction { at, target, replacement }) => match replacement {
      none => "{time.format(at)} void {target.helper} {target.number}"
      some(new) => "{time.format(at)} fix {target.helper} {target.number} {observation_words(new)}"
    }
  }
}

fn observation_words(observation: Observation) -> Text {
  event = match observation.event {
    :pass(gate, kind, heads) => "pass {gate} {kind.words()} {heads}"
    :merge(from, into) => "merge {from} {into}"
    :shift(gate, crew) => "shift {gate} {crew.join(" ")}"
    :recount(pen, heads) => "recount {pen} {heads}"
    :part(number, kind, heads) => "part {number} {kind.words()} {heads}"
  }

  "{time.format(observation.at)} {event}"
}

pub const not_understood = "unknown\n"
