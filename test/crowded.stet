// Fills the built server with sightings that are all around one change of shift. If it compared
// each with all that are near it, the board would never come.
import exec
import io
import settings
import tasks
import time
import ./support/rig { Handheld, helpers, layout, reports_each, start, start_server }

// All three see every animal come in, within 10 seconds that have a change of shift in the middle.
fn crowded_report(helper: Str, number: Int) -> Text {
  if helper == "cai" and number == 1 { return "report 1 {time.format(start + 5s)} shift in bo" }
  "report {number} {time.format(start + 100us * number)} pass in mark-0 calf male 1"
}

fn main() {
  port = settings.port("PORT") else panic("PORT isn't set")
  io.save("layout.json", layout)
  server = start_server(port)
  _ = tasks.map(helpers, helper => Handheld(helper, port).send_all_reports(crowded_report))
  doubts = Handheld("ann", port).fetch_board().count(line => line.ends_with(" twice = yes"))
  if doubts != helpers.size * reports_each - 1 { panic("a sighting isn't in doubt") }

  if exec.stop(server, :term, 10s) is not :exited(0) { panic("the server didn't stop cleanly") }
}
