// The board is all that a handheld shows, as lines that each have a key and a value.
import ./corral { Pen }
import ./corrections
import ./doubts { Doubts }
import ./layout { Layout }
import ./recounts { Finding }
import ./release
import ./replay { Roundup, replay }
import ./reports { Name, Report, ReportId }
import ./shift { Shift }
import ./timeline { Timeline }

pub type Board = Map<Text, Text>

// Whether the board has this roundup's total, and each pen's own count and status.
spec fn shows(board: Board, layout: Layout, roundup: Roundup) -> Bool {
  board.get("total") is some(total)
    and total.bytes == signed_decimal(roundup.total())
    and every name in layout.pens() { shows_pen(board, layout, name, roundup.corral.pen(name)) }
}

spec fn shows_pen(board: Board, layout: Layout, name: Name, pen: Pen) -> Bool {
  board.get("pen {name}") == "{pen.held.heads} {release.status(layout, name, pen).name}"
}

// Whether a key is the total's or a pen's own, and not that of one of the lines under them.
spec fn is_headline(key: Str) -> Bool { key == "total" or key.starts_with("pen ") }

spec fn keeps_headlines(before: Board, after: Board) -> Bool {
  every key: Text {
    if is_headline(key) { after.get(key) == before.get(key) }
  }
}

pub fn draw(layout: Layout, reports: [(ReportId, Report)]) -> Board {
  proved require reports.all_distinct(entry => entry.0)
  claim if replay(layout, Timeline(corrections.apply(reports))) returns roundup {
    shows(result, layout, roundup)
  }

  render(layout, replay(layout, Timeline(corrections.apply(reports))))
}

// The board is the same whatever order the reports are in.
pub proof fn order_is_ignored(
  layout: Layout,
  reports: List<(ReportId, Report)>,
  reordered: List<(ReportId, Report)>,
) {
  require reports.all_distinct(entry => entry.0), is_permutation(reordered, reports)
  claim if draw(layout, reports) returns board and draw(layout, reordered) returns other {
    identical(board, other)
  }

  corrections.order_is_ignored(reports, reordered)
  if corrections.apply(reports) returns a and corrections.apply(reordered) returns b {
    timeline.order_is_ignored(a, b)
  }
}

fn render(layout: Layout, roundup: Roundup) -> Board {
  claim shows(result, layout, roundup)

  var board = totals(roundup)
  for name in layout.pens() { add_pen(edit board, layout, name, roundup.corral.pen(name)) }

  // The rest adds only the lines under these.
  prove shows(board, layout, roundup)
  add_findings(edit board, roundup.findings)
  for shift in roundup.shifts {
    // Without this, the proof takes a long search.
    invariant shows(board, layout, roundup)

    add_shift(edit board, shift)
  }

  add_doubts(edit board, roundup.doubles)
  add_doubts(edit board, roundup.strays)
  add_doubts(edit board, roundup.leftovers)

  board
}

fn totals(roundup: Roundup) -> Board {
  claim result.get("total") is some(total) and total.bytes == signed_decimal(roundup.total())

  var board = Map<Text, Text>()
  found = roundup.findings.sum(finding => finding.change())
  board["total"] = "{roundup.corral.balance() - found}"
  if roundup.findings.any(finding => finding.outcome is :whole(_)) { board["found"] = "{found}" }
  board
}

fn add_pen(edit board: Board, layout: Layout, name: Name, pen: Pen) {
  claim shows_pen(board, layout, name, pen)
  claim every key: Text {
    if is_headline(key) and key != "pen {name}" { board.get(key) == (old board).get(key) }
  }

  board["pen {name}"] = "{pen.held.heads} {release.status(layout, name, pen).name}"
  for kind, heads in pen.held.counts { board["holds {name} {kind.words()}"] = "{heads}" }
  for kind, heads in pen.short.counts { board["short {name} {kind.words()}"] = "{heads}" }
  for source in pen.disputes { board["disputed {name} {source.words()}"] = "yes" }
}

fn add_findings(edit board: Board, findings: [Finding]) {
  claim keeps_headlines(old board, board)

  for finding in findings {
    board["recount {finding.pen} {finding.id.words()}"] = match finding.outcome {
      :whole(change) => "{change}"
      :unfinished(sum, heads) => "{sum} of {heads}"
    }
  }
}

fn add_shift(edit board: Board, shift: Shift) {
  claim keeps_headlines(old board, board)

  counted = shift.counted() else return
  label = "{shift.gate} {beginning(shift.begun_by)}"
  for tally in shift.tallies {
    invariant keeps_headlines(old board, board)

    role = if tally.helper == counted.helper { "counted" } else { "compared" }
    board["tally {label} {tally.helper}"] = "{tally.seen.heads} {role}"
    for kind, heads in tally.seen.counts {
      if shift.sums_differ(kind) {
        board["differs {label} {kind.words()} {tally.helper}"] = "{heads}"
      }
    }
  }

  for kind, splits in shift.splits {
    for split in splits {
      board["split {label} {beginning(split.stretch)} {kind.words()} {split.helper}"] =
        "{split.heads}"
    }
  }
}

fn add_doubts(edit board: Board, doubts: Doubts) {
  claim keeps_headlines(old board, board)

  board.reserve(doubts.size)
  for id, doubt in doubts {
    board["doubt {doubt.source.words()} {id.words()} {doubt.reason.word()}"] = "yes"
  }
}

// Names a shift or a stretch by the report that began it.
fn beginning(begun_by: ReportId?) -> Text {
  if begun_by is some(id) { id.words() } else { "first" }
}
