// Why a report wasn't saved. The handheld is told the case's name, and whether to send it again.
pub table Refusal | is_final: Bool {
  malformed       | true   // Its words are not those of any report.
  no_such_gate    | true   // The layout has no gate of that name.
  no_such_pen     | true   // The layout has no pen of that name.
  reused          | true   // The helper has already sent a different report with this number.
  not_correctable | true   // It corrects a correction. Correct the original again instead.
  full            | true   // The roundup, or this helper, has no room for more reports.
  future          | false  // It's dated well ahead of the server's clock, which may be behind.
  no_such_report  | false  // What it corrects hasn't arrived, or not yet.
  unsaved         | false  // The disk failed. The report may have been saved even so.
}
