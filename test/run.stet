// Runs the built server over real sockets with the most reports that it takes. Three handhelds send
// theirs at once, the newest first. The server is then killed, and has to show the same board when
// it starts again.
//
// It's run in an empty folder, with the program's path in PROGRAM and a free port in PORT.
import exec
import io
import net
import settings
import tasks
import time

const reports_each = 100_000
const batch_size = 100
const earmarks = 200
const helpers: List<Text> = ["ann", "bo", "cai"]

const layout = `
  {
    "earmarks": { "mark-0": "sara" },
    "working_pens": ["corral"],
    "family_pens": { "sara-pen": "sara" },
    "gates": {
      "in": { "from": "outside", "to": "corral" },
      "north": { "from": "corral", "to": "sara-pen" }
    }
  }
  `

fn token(helper: Str) -> Text { "{helper}-0123456789abcdef" }

type Handheld { helper: Text, socket: net.Socket }

fn Handheld.new(helper: Str, port: net.Port) -> Handheld {
  :ok(socket) = Udp.connect("127.0.0.1", port) else panic("there's no socket")
  Handheld { helper, socket }
}

fn Handheld.send(self, request: Str) { _ = Udp.write(@socket, "{token(@helper)} {request}") }

fn Handheld.receive(self) -> Text? {
  var bytes = List<u8>()
  :ok(_, _) = tasks.limit_waits(2s, () => Udp.receive(@socket, edit bytes, 1_200)) else return none
  bytes.utf8_lossy()
}

// Ann counts each animal in, and the other two both see it go on to the family's pen.
fn Handheld.send_report(self, number: Int) {
  (gate, delay) = if @helper == "ann" { ("in", 0ms) } else { ("north", 50ms) }
  at = time.format(Moment.from_ms(1_700_000_000_000 + 100 * number) + delay)
  @send("report {number} {at} pass {gate} mark-{number % earmarks} calf male 1")
}

fn Handheld.send_all_reports(self) {
  for batch in reverse 0..reports_each / batch_size {
    var unconfirmed = Set.of(List.filled_by(batch_size, i => batch * batch_size + i + 1))
    for _ in 0..10 {
      for number in unconfirmed { @send_report(number) }

      while not unconfirmed.is_empty() and @receive() is some(reply) {
        digits = reply.trim().strip_prefix("ok ") else panic("a report wasn't confirmed")
        unconfirmed.swap_remove(digits.to_int() else panic("a confirmation has no number"))
      }
    }

    if not unconfirmed.is_empty() { panic("the server has stopped answering") }
  }
}

fn Handheld.fetch_board(self) -> Set<Text> {
  var board = Set<Text>(), cursor = "0"
  for _ in 0..50 {
    @send("watch {cursor}")
    page = @receive() else continue
    (heading, lines) = page.cut('\n')
    ["board", from, to, rest, _] = heading.words().list()[..] else panic("that isn't a page")
    if from != cursor { continue }
    for line in (lines else "").lines() { board.add(line) }

    if rest == "end" { return board }
    cursor = to
  }

  panic("the board never ended")
}

fn start_server(port: net.Port) -> exec.Child {
  program = Env.get("PROGRAM") else panic("PROGRAM isn't set")
  tokens = helpers.map(helper => "{helper}:{token(helper)}").join(",")
  command = exec.any_program("env", [
    "TOKENS={tokens}",
    copy Str(program),
    "--listen",
    "127.0.0.1:{port}",
    "--layout",
    "layout.json",
  ])
  :started(server) = exec.start(command, exec.Start { output: :pipe, error: :inherit })
    else panic("the server didn't start")
  if Exec.stream(server, :output)?.next() is none { panic("the server didn't start") }
  server
}

fn check_board(port: net.Port) {
  board = Handheld("ann", port).fetch_board()
  var expected: List<Text> = [
    "total = {reports_each}",
    "pen corral = 0 working",
    "pen sara-pen = {reports_each} mixed",
    "tally north first cai = {reports_each} compared",
  ]
  for mark in 0..earmarks {
    expected.push("holds sara-pen mark-{mark} calf male = {reports_each / earmarks}")
  }

  for line in expected {
    if not board.has(line) { panic("the board lacks a line") }
  }
}

fn main() {
  port = settings.port("PORT") else panic("PORT isn't set")
  io.save("layout.json", layout)
  first = start_server(port)
  _ = tasks.map(helpers, helper => Handheld(helper, port).send_all_reports())
  check_board(port)
  _ = exec.stop(first, :kill, 10s)

  second = start_server(port)
  check_board(port)
  late = Handheld("ann", port)
  late.send_report(1)
  if late.receive() != "ok 1\n" { panic("a resent report wasn't confirmed") }
  late.send_report(reports_each + 1)
  if late.receive() != "refused {reports_each + 1} full\n" { panic("a report went over the quota") }

  if exec.stop(second, :term, 10s) is not :exited(0) { panic("the server didn't stop cleanly") }
}
