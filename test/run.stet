// Runs the built server over real sockets with the most reports that it takes. Three handhelds send
// theirs at once, the newest first. The server is then killed, and has to show the same board when
// it starts again.
//
// It's run in an empty folder, with the program's path in PROGRAM and a free port in PORT.
import exec
import io
import net
import settings
import tasks
import time
import ./support/rig { Handheld, helpers, layout, reports_each, start, start_server }

const earmarks = 200

// Ann counts each animal in, and the other two both see it go on to the family's pen.
fn steady_report(helper: Str, number: Int) -> Text {
  (gate, delay) = if helper == "ann" { ("in", 0ms) } else { ("north", 50ms) }
  at = time.format(start + 100ms * number + delay)
  "report {number} {at} pass {gate} mark-{number % earmarks} calf male 1"
}

fn check_board(port: net.Port) {
  board = Handheld("ann", port).fetch_board()
  var expected: List<Text> = [
    "total = {reports_each}",
    "pen corral = 0 working",
    "pen sara-pen = {reports_each} mixed",
    "tally north first cai = {reports_each} compared",
  ]
  for mark in 0..earmarks {
    expected.push("holds sara-pen mark-{mark} calf male = {reports_each / earmarks}")
  }

  for line in expected {
    if not board.has(line) { panic("the board lacks a line") }
  }
}

fn main() {
  port = settings.port("PORT") else panic("PORT isn't set")
  io.save("layout.json", layout)
  first = start_server(port)
  _ = tasks.map(helpers, helper => Handheld(helper, port).send_all_reports(steady_report))
  check_board(port)
  _ = exec.stop(first, :kill, 10s)

  second = start_server(port)
  check_board(port)
  late = Handheld("ann", port)
  late.send(steady_report("ann", 1))
  if late.receive() != "ok 1\n" { panic("a resent report wasn't confirmed") }
  late.send(steady_report("ann", reports_each + 1))
  if late.receive() != "refused {reports_each + 1} full\n" { panic("a report went over the quota") }

  if exec.stop(second, :term, 10s) is not :exited(0) { panic("the server didn't stop cleanly") }
}
