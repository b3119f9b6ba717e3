// Fills the built server with sightings that are all around one change of shift. If it compared
// each with all that are near it, the board would never come.
import time
import ./support/rig { helpers, reports_each, start, start_full_server }

// All three see every animal come in, within 10 seconds that have a change of shift in the middle.
fn crowded_report(helper: Str, number: Int) -> Text {
  if helper == "cai" and number == 1 { return "report 1 {time.format(start + 5s)} shift in bo" }
  "report {number} {time.format(start + 100us * number)} pass in mark-0 calf male 1"
}

fn main() {
  server = start_full_server(crowded_report)
  doubts = server.connect("ann").fetch_board().count(line => line.ends_with(" twice = yes"))
  if doubts != helpers.size * reports_each - 1 { panic("a sighting isn't in doubt") }

  server.stop()
}
