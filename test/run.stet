// Runs the built server over real sockets with the most reports that it takes. Three handhelds send
// theirs at once, the newest first. The server is then killed, and has to show the same board when
// it starts again.
import time
import ./support/rig { Server, reports_each, start, start_full_server }

const earmarks = 200

// Ann counts each animal in, and the other two both see it go on to the family's pen.
fn steady_report(helper: Str, number: Int) -> Text {
  (gate, delay) = if helper == "ann" { ("in", 0ms) } else { ("north", 50ms) }
  at = time.format(start + 100ms * number + delay)
  "report {number} {at} pass {gate} mark-{number % earmarks} calf male 1"
}

fn check_board(server: Server) {
  board = server.connect("ann").fetch_board()
  var expected: List<Text> = [
    "total = {reports_each}",
    "pen corral = 0 working",
    "pen sara-pen = {reports_each} mixed",
    "tally north first cai = {reports_each} compared",
  ]
  for mark in 0..earmarks {
    expected.push("holds sara-pen mark-{mark} calf male = {reports_each / earmarks}")
  }

  for line in expected {
    if not board.has(line) { panic("the board lacks a line") }
  }
}

fn main() {
  var server = start_full_server(steady_report)
  check_board(server)

  server.kill_and_restart()
  check_board(server)
  late = server.connect("ann")
  late.send(steady_report("ann", 1))
  if late.receive() != "ok 1\n" { panic("a resent report wasn't confirmed") }
  late.send(steady_report("ann", reports_each + 1))
  if late.receive() != "refused {reports_each + 1} full\n" { panic("a report went over the quota") }

  server.stop()
}
