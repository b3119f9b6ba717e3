// Fills the built server with a roundup that has thousands of recounts, and a slip before each. If
// a recount went through all that came before it, the board would never come.
import time
import ./support/rig { reports_each, start, start_full_server }

// Each round takes this many of each helper's reports.
const round = 20
const rounds = reports_each / round

// In each round, Ann counts calves in, and the other two see them go on. Bo reports one too many,
// so Ann recounts the family's pen. She also begins a recount of the corral, and never finishes it.
fn report(helper: Str, number: Int) -> Text {
  (done, turn) = ((number - 1) / round, (number - 1) % round)
  event = if helper != "ann" {
    "pass north mark-0 calf male {if helper == "bo" and turn == 0 { 2 } else { 1 }}"
  } else if turn == 0 {
    "pass in mark-0 calf male {round}"
  } else if turn == 1 {
    "recount corral 1"
  } else if turn == round - 1 {
    "recount sara-pen {round * (done + 1)}"
  } else {
    part_of_round(done, turn)
  }

  at = start + 100ms * number + if helper == "ann" and turn > 0 { 50ms } else { 0ms }
  "report {number} {time.format(at)} {event}"
}

// Shares the pen's calves among the 17 parts that a round has room for.
fn part_of_round(done: Int, turn: Int) -> Text {
  (heads, parts) = (round * (done + 1), round - 3)
  share = heads / parts + if turn == 2 { heads % parts } else { 0 }
  "part {round * (done + 1)} mark-0 calf male {share}"
}

fn main() {
  server = start_full_server(report)
  board = server.connect("ann").fetch_board()
  for line in [
    "total = {reports_each}",
    "found = -{rounds}",
    "pen sara-pen = {reports_each} ready",
  ] {
    if not board.has(line) { panic("the board lacks a line") }
  }

  if board.count(line => line.starts_with("recount sara-pen ") and line.ends_with(" = -1"))
      != rounds {
    panic("a recount didn't find its slip")
  }

  if board.count(line => line.starts_with("disputed corral ann/")) != rounds {
    panic("an unfinished recount isn't disputed")
  }

  brief = board.filter(line => line.cut(' ').0 is "clear" | "total" | "found" | "pen")
  if server.connect("bo").fetch_brief_board() != brief { panic("the brief board differs") }

  server.stop()
}
