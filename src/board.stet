// The board is all that a handheld shows, as lines that each have a key and a value.
import ./corral { Pen }
import ./corrections
import ./layout { Layout }
import ./release
import ./replay { Roundup, replay }
import ./reports { Name, Report, ReportId }
import ./shift { Shift }
import ./timeline { Timeline }

pub type Board = Map<Text, Text>

pub fn draw(layout: Layout, take reports: List<(ReportId, Report)>) -> Board {
  proved require reports.all_distinct(entry => entry.0)

  render(layout, replay(layout, Timeline(corrections.apply(reports))))
}

// The board is the same whatever order the reports are in.
pub proof fn order_is_ignored(
  layout: Layout,
  reports: List<(ReportId, Report)>,
  reordered: List<(ReportId, Report)>,
) {
  require reports.all_distinct(entry => entry.0), is_permutation(reordered, reports)
  claim if draw(layout, reports) returns board and draw(layout, reordered) returns other {
    identical(board, other)
  }

  prove reordered.all_distinct(entry => entry.0)

  corrections.order_is_ignored(reports, reordered)
  if corrections.apply(reports) returns a and corrections.apply(reordered) returns b {
    timeline.order_is_ignored(a, b)
  }
}

fn render(layout: Layout, roundup: Roundup) -> Board {
  var board = Map<Text, Text>()
  board["total"] = "{roundup.corral.total()}"
  for name in layout.pens() { add_pen(edit board, layout, name, roundup.corral.pen(name)) }
  for shift in roundup.shifts { add_shift(edit board, shift) }

  board
}

fn add_pen(edit board: Board, layout: Layout, name: Name, pen: Pen) {
  board["pen {name}"] = "{pen.held.heads} {release.status(layout, name, pen).name}"
  for kind, heads in pen.held.counts { board["holds {name} {kind.words()}"] = "{heads}" }
  for kind, heads in pen.short.counts { board["short {name} {kind.words()}"] = "{heads}" }
  for gate in pen.disputed_gates { board["disputed {name} {gate}"] = "yes" }
}

fn add_shift(edit board: Board, shift: Shift) {
  counted = shift.counted() else return
  label = if shift.begun_by is some(id) {
    "{shift.gate} {id.helper}/{id.number}"
  } else {
    "{shift.gate} first"
  }

  for tally in shift.tallies {
    role = if tally.helper == counted.helper { "counted" } else { "compared" }
    board["tally {label} {tally.helper}"] = "{tally.seen.heads} {role}"
    for kind, heads in tally.seen.counts {
      if shift.disputes(kind) {
        board["differs {label} {kind.words()} {tally.helper}"] = "{heads}"
      }
    }
  }
}
