// What the scenes share. A scene runs the real main on a simulated network, disk and clock.
import server/scenarios { udp_connect_to, write_bytes }
import /src/forms { Form }
import /src/helpers { Handheld, sample_layout_json }
import /src/main

// ## The server

pub fn token(helper: Str) -> Text { "{helper}-0123456789abcdef" }

// The server's clock starts just after 09:00 on 2027-03-01.
pub fn with_server(scenario: fn()) { with_layout(sample_layout_json, scenario) }

pub fn with_layout(layout: Str, scenario: fn()) {
  helpers = ["ann", "bo", "cai", "dag", "eli"]
  tokens = helpers.map(helper => "{helper}:{token(helper)}").join(",")
  arguments: List<Str> = ["--listen", "127.0.0.1:8090", "--layout", "layout.json"]
  scenarios.run(
    main.main,
    settings: arguments + ["TOKENS={tokens}"],
    files: [("layout.json", layout)],
    () => {
      for helper in helpers { udp_connect_to(helper, 8090) }

      scenario()
    },
  )
}

// Has 100 more Sara pens, each with a name of 32 bytes.
pub fn large_layout() -> Text {
  pens = List.filled_by(100, i => "\"{i.zero_pad(32)}\": \"sara\", ").join("")
  sample_layout_json.replace(`"sara-spare": `, pens + `"sara-spare": `)
}

// ## Datagrams

// Sends a datagram from a port, unless it's empty, and returns the next to arrive. Each helper's
// handheld has a port of the same name.
pub fn exchange(port: Str, datagram: Str) -> Text {
  write_bytes(port, datagram, 3s).bytes().utf8_lossy().trim_end()
}

// The same, but returns all that come to the port until it falls silent.
pub fn drain(port: Str, datagram: Str = "") -> List<Text> {
  var pages = List<Text>(), page = exchange(port, datagram)
  while page != "" {
    pages.push(page)
    page = exchange(port, "")
  }

  pages
}

pub fn send(helper: Str, request: Str) -> Text { exchange(helper, "{token(helper)} {request}\n") }

// Reports something that happened at a minute past eight.
pub fn report(helper: Str, number: Int, minute: Int, event: Str) -> Text {
  send(helper, "report {number} 2027-03-01T08:{minute.zero_pad(2)}:00Z {event}")
}

pub const one_calf = "pass in sara-1 calf male 1"

// ## Handhelds

pub fn watch(cursor: Int, form: Form) -> Text {
  match form {
    :whole => "watch {cursor}"
    :brief => "watch {cursor} brief"
  }
}

pub fn catch_up(edit handheld: Handheld, helper: Str, form: Form = :whole) {
  while handheld.receive(send(helper, watch(handheld.cursor, form))) {}
}

pub fn await_push(edit handheld: Handheld, helper: Str) {
  _ = handheld.receive(exchange(helper, ""))
}

// A push can overtake the reply to a `watch`. But once they're in order, the pages leave no gap,
// and bring a new handheld up to date without its asking again.
pub fn follow_pushes(helper: Str, first_page: Text) -> Handheld {
  pages = [first_page] + drain(helper)
  var handheld = Handheld {}
  for _ in pages {
    next = pages.first_where(page => page.starts_with("board {handheld.cursor} "))
      else panic("a page is missing")
    _ = handheld.receive(next)
  }

  handheld
}

pub fn brief_part(board: Map<Text, Text>) -> Map<Text, Text> {
  board.filter((key, _) => key.cut(' ').0 is "total" | "found" | "pen")
}

// Fills the spare pen with enough kinds of animal that the board takes several pages.
pub fn fill_spare_pen() {
  for number in 1..=40 {
    expect report("ann", number, 0, "pass east mark-{number} calf male 1") == "ok {number}"
  }
}
