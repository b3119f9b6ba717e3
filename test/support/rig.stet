// What the scripts share: the built server, and handhelds that talk to it over real sockets.
//
// A script is run in an empty folder, with the program's path in PROGRAM and a free port in PORT.
import exec
import io
import net
import settings
import tasks

pub const reports_each = 100_000
const batch_size = 100
pub const start = Moment.from_seconds(1_700_000_000)
pub const helpers: List<Text> = ["ann", "bo", "cai"]

const layout = `
  {
    "earmarks": { "mark-0": "sara" },
    "working_pens": ["corral"],
    "family_pens": { "sara-pen": "sara" },
    "gates": {
      "in": { "from": "outside", "to": "corral" },
      "north": { "from": "corral", "to": "sara-pen" },
      "back": { "from": "sara-pen", "to": "corral" }
    }
  }
  `

fn token(helper: Str) -> Text { "{helper}-0123456789abcdef" }

pub type Handheld { helper: Text, socket: net.Socket }

pub fn Handheld.send(self, request: Str) { _ = Udp.write(@socket, "{token(@helper)} {request}") }

pub fn Handheld.receive(self) -> Text? {
  var bytes = List<u8>()
  :ok(_, _) = tasks.limit_waits(2s, () => Udp.receive(@socket, edit bytes, 1_200)) else return none
  bytes.utf8_lossy()
}

fn Handheld.send_all_reports(self, report: fn(Str, Int) -> Text) {
  for batch in reverse 0..reports_each / batch_size {
    var unconfirmed = Set.of(List.filled_by(batch_size, i => batch * batch_size + i + 1))
    for _ in 0..10 {
      for number in unconfirmed { @send(report(@helper, number)) }

      while not unconfirmed.is_empty() and @receive() is some(reply) {
        digits = reply.trim().strip_prefix("ok ") else panic("a report wasn't confirmed")
        unconfirmed.swap_remove(digits.to_int() else panic("a confirmation has no number"))
      }
    }

    if not unconfirmed.is_empty() { panic("the server has stopped answering") }
  }
}

pub fn Handheld.fetch_board(self) -> Set<Text> { @fetch("") }

pub fn Handheld.fetch_brief_board(self) -> Set<Text> { @fetch(" brief") }

fn Handheld.fetch(self, ending: Str) -> Set<Text> {
  var board = Set<Text>(), cursor = "0", tries = 0
  while tries < 50 {
    tries += 1
    @send("watch {cursor}{ending}")
    page = @receive() else continue
    (heading, lines) = page.cut('\n')
    ["board", from, to, rest, _] = heading.words().list()[..] else panic("that isn't a page")
    if from != cursor { continue }
    for line in (lines else "").lines() { board.add(line) }

    if rest == "end" { return board }
    cursor = to
    tries = 0
  }

  panic("the board never ended")
}

pub type Server { port: net.Port, process: exec.Child }

// Starts the server, and has all the helpers send it their reports at once. `report` returns a
// helper's report with some number.
pub fn start_full_server(report: fn(Str, Int) -> Text) -> Server {
  port = settings.port("PORT") else panic("PORT isn't set")
  io.save("layout.json", layout)
  server = Server { port, process: start_process(port) }
  _ = tasks.map(helpers, helper => server.connect(helper).send_all_reports(report))
  server
}

pub fn Server.connect(self, helper: Str) -> Handheld {
  :ok(socket) = Udp.connect("127.0.0.1", @port) else panic("there's no socket")
  Handheld { helper, socket }
}

pub fn Server.kill_and_restart(edit self) {
  _ = exec.stop(@process, :kill, 10s)
  @process = start_process(@port)
}

pub fn Server.stop(self) {
  if exec.stop(@process, :term, 10s) is not :exited(0) { panic("the server didn't stop cleanly") }
}

fn start_process(port: net.Port) -> exec.Child {
  program = Env.get("PROGRAM") else panic("PROGRAM isn't set")
  tokens = helpers.map(helper => "{helper}:{token(helper)}").join(",")
  command = exec.any_program("env", [
    "TOKENS={tokens}",
    copy Str(program),
    "--listen",
    "127.0.0.1:{port}",
    "--layout",
    "layout.json",
  ])
  :started(process) = exec.start(command, exec.Start { output: :pipe, error: :inherit })
    else panic("the server didn't start")
  if Exec.stream(process, :output)?.next() is none { panic("the server didn't start") }
  process
}
