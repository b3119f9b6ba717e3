// Fills the built server with sightings of strays that all come and go within 10 seconds. If it
// compared each with all that are near it, the board would never come.
import time
import ./support/rig { reports_each, start, start_full_server }

// Ann sees the strays go in, and the other two see all but one leave, with more going in between
// their reports. Ann's last two reports are a recount, which misses that one.
fn report(helper: Str, number: Int) -> Text {
  if helper == "ann" and number >= reports_each - 1 {
    event = if number < reports_each {
      "recount sara-pen 4"
    } else {
      "part {number - 1} mark-0 calf male 4"
    }

    return "report {number} {time.format(start + 1m)} {event}"
  }

  (gate, delay) = match helper {
    "ann" => ("north", 0ms)
    "bo" => ("back", 1ms)
    else => ("back", 2ms)
  }

  heads = if helper == "ann" and number == 1 { 4 } else { 1 }
  "report {number} {time.format(start + 90us * number + delay)} pass {gate} mark-1 calf male {heads}"
}

fn main() {
  server = start_full_server(report)
  board = server.connect("ann").fetch_brief_board()
  if not board.has("pen sara-pen = 4 disputed") { panic("the recount hid a stray") }

  server.stop()
}
