// These tests run the real main on a simulated network, disk and clock.
import io
import random
import sim
import tasks
import server/scenarios {
  checkpoint, power_loss, run_command, send_sigterm, set_disk_fault, start, stored_rows,
  udp_connect_to, wait, write_bytes, write_file,
}
import ./forms { Form }
import ./helpers { Handheld, sample_layout_json }
import ./model { Draw, model_board, play }

with scenarios

fn token(helper: Str) -> Text { "{helper}-0123456789abcdef" }

// The server's clock starts just after 09:00 on 2027-03-01.
fn with_server(scenario: fn()) { with_layout(sample_layout_json, scenario) }

fn with_layout(layout: Str, scenario: fn()) {
  helpers = ["ann", "bo", "cai", "dag", "eli"]
  tokens = helpers.map(helper => "{helper}:{token(helper)}").join(",")
  arguments: List<Str> = ["--listen", "127.0.0.1:8090", "--layout", "layout.json"]
  scenarios.run(
    main,
    settings: arguments + ["TOKENS={tokens}"],
    files: [("layout.json", layout)],
    () => {
      for helper in helpers { udp_connect_to(helper, 8090) }

      scenario()
    },
  )
}

// Sends a datagram from a port, unless it's empty, and returns the next to arrive. Each helper's
// handheld has a port of the same name.
fn exchange(port: Str, datagram: Str) -> Text {
  write_bytes(port, datagram, 3s).bytes().utf8_lossy().trim_end()
}

// The same, but returns all that come to the port until it falls silent.
fn drain(port: Str, datagram: Str = "") -> List<Text> {
  var pages = List<Text>(), page = exchange(port, datagram)
  while page != "" {
    pages.push(page)
    page = exchange(port, "")
  }

  pages
}

fn send(helper: Str, request: Str) -> Text { exchange(helper, "{token(helper)} {request}\n") }

// Reports something that happened at a minute past eight.
fn report(helper: Str, number: Int, minute: Int, event: Str) -> Text {
  send(helper, "report {number} 2027-03-01T08:{minute.zero_pad(2)}:00Z {event}")
}

const one_calf = "pass in sara-1 calf male 1"

test "a report is confirmed each time it's sent, and saved once" {
  with_server(() => {
    for _ in 0..2 { expect report("ann", 1, 0, one_calf) == "ok 1" }

    expect report("ann", 1, 5, one_calf) == "refused 1 reused"
    expect stored_rows("reports").size == 1
  })
}

test "copies of a report that arrive together are saved once" {
  with_server(() => {
    udp_connect_to("relay", 8090)
    datagram = "{token("ann")} report 1 2027-03-01T08:00:00Z {one_calf}"
    replies =
      simulate(only: [], () => tasks.map(["ann", "relay"], from => exchange(from, datagram)))
    expect replies == ["ok 1", "ok 1"]
    expect stored_rows("reports").size == 1
  })
}

test "a datagram without a valid token gets no reply and changes nothing" {
  with_server(() => {
    request = "report 1 2027-03-01T08:00:00Z {one_calf}"
    for datagram in [" ", request, "{token("eve")} {request}"] {
      expect exchange("ann", datagram) == ""
    }

    expect stored_rows("reports").is_empty()
  })
}

test "a datagram that's too long or isn't UTF-8 is dropped, and not saved as something else" {
  with_server(() => {
    opening = "{token("ann")} report 1 2027-03-01T08:00:00Z"
    garbled = concat(["{opening} pass in sara", [0xE1], " calf male 1"])
    expect write_bytes("ann", garbled, 3s).bytes().is_empty()
    expect exchange("ann", "{opening} {one_calf}".pad_end(513)) == ""
    expect exchange("ann", "{opening} {one_calf}".pad_end(512)) == "ok 1"
  })
}

test "a handheld is told what the server can't read" {
  with_server(() => {
    for request in ["", "hello", "report 0", "report x"] {
      expect send("ann", request) == "unknown"
    }

    for event in ["", "pass in sara-1 calf male 0", "pass in sara-1 old male 1", "{one_calf} 1"] {
      expect report("ann", 1, 0, event) == "refused 1 malformed"
    }

    expect send("ann", "report 1 noon {one_calf}") == "refused 1 malformed"
    expect send("ann", "report 1 9999-12-31T23:59:59Z {one_calf}") == "retry 1 future"
  })
}

test "a report from ahead of the server's clock is retried, and is saved once its time has come" {
  with_server(() => {
    request = "report 1 2027-03-01T09:10:00Z {one_calf}"
    expect send("ann", request) == "retry 1 future"
    expect stored_rows("reports").is_empty()

    wait(6m)
    expect send("ann", request) == "ok 1"
  })
}

test "a report whose time is put right under the same number shuts out its delayed copy" {
  delay = each(0s, 1h)
  with_server(() => {
    ahead = "report 1 2027-03-01T10:00:00Z {one_calf}"
    expect send("ann", ahead) == "retry 1 future"
    expect send("bo", "watch 0").lines().has("total = 0")

    expect report("ann", 1, 0, one_calf) == "ok 1"
    wait(delay)
    expect send("ann", ahead) == "refused 1 reused"
    expect send("cai", "watch 0").lines().has("total = 1")
  })
}

test "a report that can't be saved isn't confirmed, and can be sent again" {
  with_server(() => {
    set_disk_fault(:full)
    expect report("ann", 1, 0, one_calf) == "retry 1 unsaved"
    set_disk_fault(:ok)
    expect report("ann", 1, 0, one_calf) == "ok 1"
  })
}

// The resend has a socket of its own, since the first may still hold the reply to a repeated
// datagram.
fn expect_saved_once(first_reply: Str) {
  if first_reply != "ok 1" {
    udp_connect_to("relay", 8090)
    expect exchange("relay", "{token("ann")} report 1 2027-03-01T08:00:00Z {one_calf}") == "ok 1"
  }

  power_loss()
  start([])
  expect stored_rows("reports").size == 1
}

test "whatever fails, a confirmed report is kept, and a resent one is saved once" {
  with_server(() => expect_saved_once(simulate(() => report("ann", 1, 0, one_calf))))
}

test "a report that's repeated while the disk is full is saved once when it's resent" {
  with_server(() => {
    reply = simulate(
      replay: "disk_full(write, 1), repeated(datagram, 2)",
      () => report("ann", 1, 0, one_calf),
    )
    expect reply == "retry 1 unsaved" and exchange("ann", "") == "retry 1 unsaved"
    expect_saved_once(reply)
  })
}

test "a copy of a report isn't confirmed while the first is still on its way to the disk" {
  with_server(() => {
    udp_connect_to("relay", 8090)
    datagram = "{token("ann")} report 1 2027-03-01T08:00:00Z {one_calf}"
    set_disk_fault(:slow(2s))
    for from in ["ann", "relay"] { expect write_bytes(from, datagram, 500ms).bytes().is_empty() }

    expect exchange("relay", "") == "ok 1"
  })
}

test "a shutdown waits for a report that's being saved" {
  with_server(() => {
    set_disk_fault(:slow(1s))
    since = checkpoint()
    (reply, _) = tasks.all(
      () => report("ann", 1, 0, one_calf),
      () => {
        wait(100ms)
        send_sigterm()
      },
    )
    expect reply == "ok 1"
    expect since.exit_codes() == [0]
  })
}

test "a report has to name the layout's gates and pens, but may have any earmark" {
  with_server(() => {
    expect report("ann", 1, 0, "pass west sara-1 calf male 1") == "refused 1 no_such_gate"
    expect report("ann", 1, 0, "shift west ann") == "refused 1 no_such_gate"
    expect report("ann", 1, 0, "merge corral outside") == "refused 1 no_such_pen"
    expect report("ann", 1, 0, "merge outside corral") == "refused 1 no_such_pen"
    expect report("ann", 1, 0, "merge corral corral") == "refused 1 malformed"
    expect report("ann", 1, 0, "pass in Áilu-7 calf male 1") == "ok 1"
  })
}

test "a recount and its parts are checked, resent and listed like other reports" {
  with_server(() => {
    part = "part 2 sara-1 calf male 5"
    for _ in 0..2 { expect report("cai", 1, 30, part) == "ok 1" }

    expect report("cai", 2, 10, "recount outside 1") == "refused 2 no_such_pen"
    expect report("cai", 2, 10, "recount corral 100001") == "refused 2 malformed"
    expect report("cai", 2, 30, "part 1 sara-1 calf male 0") == "refused 2 malformed"
    expect send("cai", "report 2 2027-03-01T10:00:00Z {part}") == "retry 2 future"
    for _ in 0..2 { expect report("cai", 2, 10, "recount corral 5") == "ok 2" }

    expect report("cai", 2, 10, "recount corral 6") == "refused 2 reused"
    expect report("bo", 1, 30, "fix cai 2 2027-03-01T08:10:00Z recount west 5")
      == "refused 1 no_such_pen"
    power_loss()
    start([])
    expect send("bo", "list cai 1") == """
      reports cai 1 end
      1 2027-03-01T08:30:00.000Z part 2 sara-1 calf male 5
      2 2027-03-01T08:10:00.000Z recount corral 5
      """
  })
}

test "the server won't start if the layout has lost a gate that a saved report names" {
  with_server(() => {
    expect report("ann", 1, 0, one_calf) == "ok 1"
    send_sigterm()
    write_file("layout.json", sample_layout_json.replace(`"in"`, `"entrance"`))
    since = checkpoint()
    start([])
    expect since.exit_codes() == [2]
    expect since.was_logged("no_such_gate")
  })
}

test "a helper's name that's too long stops the server before it listens or makes a data folder" {
  with_server(() => {
    tokens = "{"a".repeat(33)}:{token("ann")}"
    ended = run_command("TOKENS={tokens} --listen 127.0.0.1:8091 --layout layout.json --data other")
    expect ended.exit_code == 2 and ended.stdout == ""
    expect ended.stderr.contains("a helper's name must be 1 to 32 bytes")
    expect io.exists("data") and not io.exists("other")
  })
}

test "a fix is checked as a new report would be, and is retried until its target arrives" {
  with_server(() => {
    fix = "fix ann 1 2027-03-01T08:00:00Z {one_calf}"
    expect report("bo", 1, 30, fix) == "retry 1 no_such_report"
    expect report("ann", 1, 0, one_calf) == "ok 1"
    expect report("bo", 1, 30, fix.replace(" in ", " west ")) == "refused 1 no_such_gate"
    expect report("bo", 1, 30, fix.replace("2027", "2028")) == "retry 1 future"
    expect report("bo", 1, 30, fix) == "ok 1"
  })
}

test "any helper can list another's reports, to find the one to correct" {
  with_server(() => {
    for number in [1, 2, 10] {
      expect report("ann", number, number, one_calf) == "ok {number}"
    }

    expect report("bo", 1, 30, "void ann 2") == "ok 1"
    expect send("cai", "list ann 2") == """
      reports ann 2 end
      2 2027-03-01T08:02:00.000Z pass in sara-1 calf male 1
      10 2027-03-01T08:10:00.000Z pass in sara-1 calf male 1
      """
    expect send("cai", "list bo 1") == "reports bo 1 end\n1 2027-03-01T08:30:00.000Z void ann 2"
    expect send("cai", "list cai 1") == "reports cai 1 end"
  })
}

test "a long list of reports comes a page at a time" {
  with_server(() => {
    for number in 1..=30 { expect report("ann", number, 0, one_calf) == "ok {number}" }

    lines = List.filled_by(30, i => "{i + 1} 2027-03-01T08:00:00.000Z {one_calf}")
    expect send("bo", "list ann 1") == "reports ann 1 more\n{lines[..20].join("\n")}"
    expect send("bo", "list ann 21") == "reports ann 21 end\n{lines[20..].join("\n")}"
  })
}

// ## The board

// Returns whether there are more pages to ask for.
fn Handheld.receive(edit self, datagram: Str) -> Bool {
  (heading, lines) = datagram.cut('\n')
  ["board", from, to, rest, _time] = heading.words().list()[..] else panic("it's a page")
  @take_page(
    from.to_int() else panic("a cursor"),
    to.to_int() else panic("a cursor"),
    rest == "end",
    lines else "",
  )
  rest == "more"
}

fn watch(cursor: Int, form: Form) -> Text {
  match form {
    :whole => "watch {cursor}"
    :brief => "watch {cursor} brief"
  }
}

fn Handheld.catch_up(edit self, helper: Str, form: Form = :whole) {
  while @receive(send(helper, watch(@cursor, form))) {}
}

fn Handheld.await_push(edit self, helper: Str) { _ = @receive(exchange(helper, "")) }

test "each watcher is sent a late report's effect, and nothing for a resent one" {
  with_server(() => {
    expect report("ann", 2, 10, "pass east sara-1 calf male 2") == "ok 2"
    expect report("ann", 3, 20, "merge sara-spare sara-pen") == "ok 3"
    var bo = Handheld {}, cai = Handheld {}
    bo.catch_up("bo")
    cai.catch_up("cai")
    expect bo.shown["pen sara-pen"] == "2 ready"

    expect report("ann", 1, 5, "pass east gaup-1 calf male 1") == "ok 1"
    bo.await_push("bo")
    cai.await_push("cai")
    expect bo.shown["pen sara-pen"] == "3 mixed" and bo.shown == cai.shown

    expect report("ann", 1, 5, "pass east gaup-1 calf male 1") == "ok 1"
    expect exchange("bo", "") == ""
  })
}

test "a dispute is shown until a correction settles it" {
  with_server(() => {
    var cai = Handheld {}
    expect report("ann", 1, 0, "pass north sara-1 calf male 1") == "ok 1"
    expect report("bo", 1, 0, "pass north gaup-1 calf male 1") == "ok 1"
    cai.catch_up("cai")
    expect cai.shown["pen sara-pen"] == "1 disputed"
    expect cai.shown["differs north first gaup-1 calf male bo"] == "1"

    expect report("bo", 2, 9, "fix bo 1 2027-03-01T08:00:00Z pass north sara-1 calf male 1")
      == "ok 2"
    cai.await_push("cai")
    expect cai.shown["pen sara-pen"] == "1 ready"
    expect not cai.shown.any((key, _) => key.starts_with("differs"))
  })
}

test "a handheld that missed a page ignores the next, and catches up when it asks" {
  with_server(() => {
    var bo = Handheld {}
    bo.catch_up("bo")
    expect report("ann", 1, 0, "pass north gaup-1 calf male 1") == "ok 1"
    _lost = exchange("bo", "")
    expect report("ann", 2, 1, one_calf) == "ok 2"
    bo.await_push("bo")
    expect bo.shown["total"] == "0"

    bo.catch_up("bo")
    expect bo.shown["total"] == "1" and bo.shown["pen sara-pen"] == "1 mixed"
  })
}

test "a handheld that has gone quiet is sent nothing" {
  with_server(() => {
    expect send("bo", "watch 0").starts_with("board 0 ")
    wait(31s)
    expect report("ann", 1, 0, one_calf) == "ok 1"
    expect exchange("bo", "") == ""
  })
}

test "after a restart, a handheld's old copy is replaced by a board of several pages" {
  with_server(() => {
    var bo = Handheld {}
    expect report("ann", 1, 0, one_calf) == "ok 1"
    bo.catch_up("bo")
    power_loss()
    start([])

    expect report("ann", 2, 1, "void ann 1") == "ok 2"
    for number in 3..63 {
      expect report("ann", number, 2, "pass in mark-{number} calf male 1") == "ok {number}"
    }

    bo.catch_up("bo")
    expect bo.shown["total"] == "60"
    expect bo.shown.count((key, _) => key.starts_with("holds")) == 60
  })
}

// A push can overtake the reply to a `watch`. But once they're in order, the pages leave no gap,
// and bring a new handheld up to date without its asking again.
fn follow_pushes(helper: Str, first_page: Text) -> Handheld {
  pages = [first_page] + drain(helper)
  var handheld = Handheld {}
  for _ in pages {
    next = pages.first_where(page => page.starts_with("board {handheld.cursor} "))
      else panic("a page is missing")
    _ = handheld.receive(next)
  }

  handheld
}

test "helpers who report and watch at the same time end up with the same board" {
  with_server(() => {
    (replies, first_page) = simulate(
      only: [],
      () => tasks.all(
        () => tasks.map(["ann", "bo"], helper => report(helper, 1, 0, one_calf)),
        () => send("cai", "watch 0"),
      ),
    )
    expect replies == ["ok 1", "ok 1"]

    cai = follow_pushes("cai", first_page)
    var ann = Handheld {}
    ann.catch_up("ann")
    expect cai.shown == ann.shown
    expect ann.shown["total"] == "1" and ann.shown["tally in first bo"] == "1 compared"
  })
}

// Sends a report while the server pauses between redraws, so that a `watch` has to wait if it comes
// 40 ms after this is called. Ann's merger of two empty pens changes no line, but starts the pause,
// which lasts 100 ms. An earlier pause has to be over by then.
fn report_during_a_pause(helper: Str, number: Int, minute: Int, event: Str) {
  (_, reply) = tasks.all(
    () => report("ann", 100, 0, "merge gaup-pen corral"),
    () => {
      wait(20ms)
      report(helper, number, minute, event)
    },
  )
  expect reply == "ok {number}"
}

// Has Cai watch after Bo's report is confirmed and before it's drawn, and returns any reply that
// comes in time.
fn watch_before_redraw(event: Str, cursor: Int, form: Form, patience: Duration) -> Text {
  wait(1s)
  (_, page) = tasks.all(
    () => report_during_a_pause("bo", 1, 1, event),
    () => {
      wait(40ms)
      write_bytes("cai", "{token("cai")} {watch(cursor, form)}", patience).bytes().utf8_lossy()
    },
  )
  page
}

// Fills the spare pen with enough kinds of animal that the board takes several pages.
fn fill_spare_pen() {
  for number in 1..=40 {
    expect report("ann", number, 0, "pass east mark-{number} calf male 1") == "ok {number}"
  }
}

test "a watch isn't answered from a board that lacks a confirmed report" {
  has_watched = each(false, true)
  with_server(() => {
    var cai = Handheld {}
    expect report("ann", 1, 0, "pass north sara-1 calf male 1") == "ok 1"
    if has_watched { cai.catch_up("cai") }

    _ = cai.receive(watch_before_redraw("pass north gaup-1 calf male 1", cai.cursor, :whole, 3s))
    expect cai.shown["pen sara-pen"] == "1 disputed"
  })
}

test "a handheld that's partway through its pages waits for a redraw only if it starts again" {
  starts_again = each(false, true)
  with_server(() => {
    fill_spare_pen()
    var cai = Handheld {}
    expect cai.receive(send("cai", "watch 0"))

    page = watch_before_redraw(one_calf, if starts_again { 0 } else { cai.cursor }, :whole, 30ms)
    expect page.is_empty() == starts_again
  })
}

test "a change of several pages is pushed one page at a time, and isn't shown until it's whole" {
  with_server(() => {
    fill_spare_pen()
    var bo = Handheld {}
    bo.catch_up("bo")
    expect report("ann", 41, 1, "merge sara-spare sara-pen") == "ok 41"
    expect bo.receive(exchange("bo", ""))
    expect bo.shown["pen sara-pen"] == "0 empty"

    expect report("ann", 42, 2, one_calf) == "ok 42"
    expect exchange("bo", "") == ""
    bo.catch_up("bo")
    expect bo.shown["pen sara-pen"] == "40 mixed" and bo.shown["total"] == "1"
  })
}

test "a watch keeps the changes coming for nearly all of its 30 seconds" {
  with_server(() => {
    var bo = Handheld {}
    bo.catch_up("bo")
    wait(29s)
    expect report("ann", 1, 0, one_calf) == "ok 1"
    bo.await_push("bo")
    expect bo.shown["total"] == "1"
  })
}

test "a cursor from before a restart isn't taken for one of the new feed's" {
  with_server(() => {
    var bo = Handheld {}
    bo.catch_up("bo")
    power_loss()
    start([])
    expect send("bo", "watch {bo.cursor}").lines()[1] == "clear"
  })
}

test "a report whose time is finer than a millisecond is known again after a restart" {
  with_server(() => {
    request = "report 1 2027-03-01T08:00:00.123456789Z {one_calf}"
    expect send("ann", request) == "ok 1"
    power_loss()
    start([])
    expect send("ann", request) == "ok 1"
  })
}

// ## Brief watches

// Takes a page that has to be an `end` from this cursor, and returns its lines in alphabetical
// order.
fn Handheld.receive_last(edit self, datagram: Str) -> List<Text> {
  expect datagram.starts_with("board {@cursor} ")
  expect not @receive(datagram)
  datagram.lines()[1..].map(line => "{line}").sorted()
}

const first_brief_page: List<Text> = [
  "clear",
  "pen corral = 6 working",
  "pen gaup-pen = 0 empty",
  "pen sara-pen = 4 disputed",
  "pen sara-spare = 0 empty",
  "total = 10",
]

// Ann and Bo differ about the Sara pen, and Dag watches briefly. Returns his handheld.
fn start_watching_briefly() -> Handheld {
  expect report("cai", 1, 0, "pass in sara-1 calf male 10") == "ok 1"
  expect report("ann", 1, 1, "pass north sara-1 calf male 4") == "ok 1"
  expect report("bo", 1, 1, "pass north sara-1 calf male 3") == "ok 1"
  var dag = Handheld {}
  expect dag.receive_last(send("dag", "watch 0 brief")) == first_brief_page
  dag
}

test "a brief watch gets just the total and the pens, and then nothing new" {
  with_server(() => {
    var dag = start_watching_briefly()
    expect dag.receive_last(send("dag", "watch {dag.cursor} brief")) == []
  })
}

test "a brief watcher is pushed just the pen that changed" {
  with_server(() => {
    var dag = start_watching_briefly()
    expect report("bo", 2, 2, "pass north sara-1 calf male 1") == "ok 2"
    expect dag.receive_last(exchange("dag", "")) == ["pen sara-pen = 4 ready"]
  })
}

test "a brief watcher is pushed nothing until one of its own lines changes" {
  with_server(() => {
    var dag = start_watching_briefly(), ann = Handheld {}
    ann.catch_up("ann")
    expect ann.shown["tally north first bo"] == "3 compared"

    expect report("bo", 2, 2, "pass north sara-2 adult female 1") == "ok 2"
    expect ann.receive_last(exchange("ann", ""))
      == ["differs north first sara-2 adult female bo = 1", "tally north first bo = 4 compared"]
    expect exchange("dag", "") == ""

    expect report("cai", 2, 3, one_calf) == "ok 2"
    expect dag.receive_last(exchange("dag", "")) == ["pen corral = 7 working", "total = 11"]
  })
}

test "a brief watcher is sent what a recount found, and its removal" {
  with_server(() => {
    var dag = start_watching_briefly()
    expect report("cai", 2, 10, "recount sara-pen 5") == "ok 2"
    expect exchange("dag", "") == ""
    expect report("cai", 3, 10, "part 2 sara-1 calf male 5") == "ok 3"
    expect dag.receive_last(exchange("dag", "")) == ["found = 1", "pen sara-pen = 5 ready"]

    expect report("cai", 4, 30, "void cai 2") == "ok 4"
    expect dag.receive_last(exchange("dag", "")) == ["found = none", "pen sara-pen = 4 disputed"]
  })
}

test "after a restart, a brief watcher's old copy is replaced" {
  with_server(() => {
    var dag = start_watching_briefly()
    power_loss()
    start([])
    expect dag.receive_last(send("dag", "watch {dag.cursor} brief")) == first_brief_page
  })
}

test "the lines that a brief watch leaves out take no pages" {
  with_server(() => {
    for number in 1..=500 {
      expect report("cai", number, 0, "pass in m{number} calf male 1") == "ok {number}"
    }

    var dag = Handheld {}
    expect dag.receive_last(send("dag", "watch 0 brief")) == [
      "clear",
      "pen corral = 500 working",
      "pen gaup-pen = 0 empty",
      "pen sara-pen = 0 empty",
      "pen sara-spare = 0 empty",
      "total = 500",
    ]
  })
}

// Has 100 more Sara pens, each with a name of 32 bytes.
fn large_layout() -> Text {
  pens = List.filled_by(100, i => "\"{i.zero_pad(32)}\": \"sara\", ").join("")
  sample_layout_json.replace(`"sara-spare": `, pens + `"sara-spare": `)
}

test "a brief watch of many pens takes several pages" {
  with_layout(large_layout(), () => {
    var dag = Handheld {}
    expect dag.receive(send("dag", "watch 0 brief"))

    dag.catch_up("dag", :brief)
    expect dag.shown["total"] == "0" and dag.shown.size == 105
    expect dag.shown.count((key, _) => key.starts_with("pen ")) == 104
  })
}

test "a watch may have no other word after its cursor" {
  request = each("watch brief", "watch 0 short", "watch 0 brief brief", "watch 0 whole")
  with_server(() => { expect send("dag", request) == "unknown" })
}

fn brief_part(board: Map<Text, Text>) -> Map<Text, Text> {
  board.filter((key, _) => key.cut(' ').0 is "total" | "found" | "pen")
}

test "a handheld that changes form and keeps its cursor has just the lines of the new form" {
  with_server(() => {
    var dag = start_watching_briefly(), ann = Handheld {}
    ann.catch_up("ann")
    dag.catch_up("dag")
    expect dag.shown == ann.shown

    expect report("bo", 2, 2, "pass north sara-2 adult female 1") == "ok 2"
    dag.await_push("dag")
    expect dag.shown["tally north first bo"] == "4 compared"

    expect dag.receive_last(send("dag", "watch {dag.cursor} brief")) == first_brief_page
    expect report("cai", 2, 3, one_calf) == "ok 2"
    expect dag.receive_last(exchange("dag", "")) == ["pen corral = 7 working", "total = 11"]
  })
}

test "a brief watch from a new address stops the pushes to the old one" {
  with_server(() => {
    udp_connect_to("relay", 8090)
    var old_port = Handheld {}, new_port = Handheld {}
    old_port.catch_up("dag")
    _ = new_port.receive_last(exchange("relay", "{token("dag")} watch 0 brief"))
    expect report("cai", 1, 0, one_calf) == "ok 1"
    expect new_port.receive_last(exchange("relay", "")) == ["pen corral = 1 working", "total = 1"]
    expect exchange("dag", "") == ""
  })
}

test "a watch that is brief, or follows a brief one, waits for every confirmed report" {
  earlier: Form? = each(none, :whole, :brief)
  form: Form = if earlier is some(:brief) { each(:brief, :whole) } else { :brief }
  layout = each(copy sample_layout_json, large_layout())
  with_layout(layout, () => {
    var cai = Handheld {}
    expect report("ann", 1, 0, "pass north sara-1 calf male 1") == "ok 1"

    // With the large layout, this leaves the handheld partway through its pages.
    if earlier is some(its_form) { _ = cai.receive(send("cai", watch(0, its_form))) }

    expect watch_before_redraw("pass north gaup-1 calf male 1", cai.cursor, form, 30ms) == ""
    if cai.receive(exchange("cai", "")) { cai.catch_up("cai", form) }
    expect cai.shown["pen sara-pen"] == "1 disputed"
  })
}

test "helpers who report, watch and watch briefly at the same time are each sent their own form" {
  with_server(() => {
    (replies, brief_page, whole_page) = simulate(
      only: [],
      () => tasks.all(
        () => tasks.map(["ann", "bo"], helper => report(helper, 1, 0, one_calf)),
        () => send("dag", "watch 0 brief"),
        () => send("cai", "watch 0"),
      ),
    )
    expect replies == ["ok 1", "ok 1"]

    whole = follow_pushes("cai", whole_page).shown
    expect whole["total"] == "1" and whole["tally in first bo"] == "1 compared"
    expect follow_pushes("dag", brief_page).shown == brief_part(whole)
  })
}

// ## Watches that cross

// Has Dag watch from a port after a delay, and returns all the pages that come to it.
fn watch_after(delay: Duration, port: Str, form: Form) -> List<Text> {
  wait(delay)
  drain(port, "{token("dag")} {watch(0, form)}")
}

// Work takes no time here, so one report stands for each helper's 2,000, and it's the pause that
// makes the first `watch` wait.
test "of two watches from different ports, the later is pushed the next change" {
  gap = each(1ms, 50ms, 200ms)
  with_server(() => {
    udp_connect_to("relay", 8090)
    expect report("ann", 1, 0, "pass in sara-1 calf male 2000") == "ok 1"
    for helper in ["bo", "cai"] {
      expect report(helper, 1, 1, "pass north sara-1 calf male 2000") == "ok 1"
    }

    expect report("eli", 1, 10, "shift in eli") == "ok 1"
    expect report("eli", 2, 10, "shift north eli") == "ok 2"
    wait(1s)
    (_, old_port, new_port) = simulate(only: [], () => {
      sim.set_max_delay(0ms)  // This keeps the two in order on their way to the server.
      tasks.all(
        () => report_during_a_pause("eli", 3, 11, one_calf),
        () => watch_after(40ms, "dag", :whole),
        () => watch_after(40ms + gap, "relay", :brief),
      )
    })

    expect old_port.size == 1 and new_port.size == 1

    var dag = Handheld {}
    _ = dag.receive_last(new_port[0])
    expect report("eli", 4, 12, "pass north gaup-1 calf male 1") == "ok 4"
    expect dag.receive_last(exchange("relay", "")) == ["pen sara-pen = 2001 mixed"]
    expect exchange("dag", "") == ""
  })
}

test "nothing is pushed to the old port while a watch from a new one waits for its answer" {
  with_server(() => {
    udp_connect_to("relay", 8090)
    var old_port = Handheld {}
    old_port.catch_up("dag")
    wait(1s)
    (_, pages) = tasks.all(
      () => report_during_a_pause("eli", 3, 11, one_calf),
      () => watch_after(40ms, "relay", :brief),
    )
    expect pages.size == 1 and pages[0].lines().has("total = 1")
    expect exchange("dag", "") == ""
  })
}

type Pause = Int where 1 <= it <= 120

// Each comes this many milliseconds after the one before, and from a port of its own.
data Watch { pause: Pause, form: Form }
type Watches = List<Watch> where 1 <= it.size <= 4

test "every watch is answered, and changes are pushed just where and as the last one asked" (
  watches: Watches,
) {
  with_server(() => {
    for i in 0..watches.size { udp_connect_to("port-{i}", 8090) }

    wait(1s)
    (_, replies) = simulate(only: [], () => {
      sim.set_max_delay(0ms)
      tasks.all(
        () => report_during_a_pause("eli", 3, 11, one_calf),
        () => tasks.map_index(
          watches.size,
          i => watch_after(
            40ms + 1ms * watches[..i + 1].sum(each => Int(each.pause)),
            "port-{i}",
            watches[i].form,
          ),
        ),
      )
    })

    expect replies.all(pages => pages.size == 1)

    expect report("ann", 1, 12, "pass north gaup-1 calf male 1") == "ok 1"
    last = watches.size - 1
    for i in 0..last { expect exchange("port-{i}", "") == "" }

    var dag = Handheld {}, ann = Handheld {}
    _ = dag.receive_last(replies[last][0])
    dag.await_push("port-{last}")
    ann.catch_up("ann")
    expect dag.shown == if watches[last].form is :brief { brief_part(ann.shown) } else { ann.shown }
  })
}

// ## Against the model

type Draws = List<Draw> where it.size <= 12

// Sends one of the model's lines, such as "ann 1 08:00:05 merge a b", and says whether it was
// confirmed. A correction that has overtaken its target isn't.
fn send_line(line: Str) -> Bool {
  words = line.words().list()
  reply = send(words[0], "report {words[1]} 2027-03-01T{words[2]}Z {words[3..].join(" ")}")
  expect reply == "ok {words[1]}" or reply == "retry {words[1]} no_such_report"
  reply.starts_with("ok")
}

test "handhelds end up with the model's board, through late reports, resends and power cuts" (
  draws: Draws,
  seed: u32,
) {
  (lines, facts) = play(draws)
  var arrivals = lines + lines, rng = random.new(seed)
  rng.shuffle(edit arrivals)
  with_server(() => {
    // Dag only watches, and reads one datagram for each `watch`, so his pages pile up and go stale.
    // Eli does the same, but briefly.
    var dag = Handheld {}, eli = Handheld {}, unconfirmed = List<Text>()
    for line in arrivals {
      if not send_line(line) { unconfirmed.push(line) }
      match rng.below(8) {
        0 => {
          power_loss()
          start([])
        }
        1 | 2 => _ = dag.receive(send("dag", "watch {dag.cursor}"))
        3 | 4 => _ = eli.receive(send("eli", "watch {eli.cursor} brief"))
        else => {}
      }
    }

    for line in unconfirmed { expect send_line(line) }

    for page in drain("dag") { _ = dag.receive(page) }

    for page in drain("eli") { _ = eli.receive(page) }

    var ann = Handheld {}
    ann.catch_up("ann")
    dag.catch_up("dag")
    expect ann.shown == model_board(facts) and dag.shown == ann.shown
    eli.catch_up("eli", :brief)
    expect eli.shown == brief_part(ann.shown)
    expect stored_rows("reports").size == lines.size
  })
}
