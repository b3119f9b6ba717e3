// The saved data, which is every report as it was sent. The pens are worked out from these.
import server/saved_state
import server/store
import ./refusal { Refusal }
import ./reports { Name, Report, ReportId, ReportNumber }

pub data Quota { in_all: Size = 300_000, per_helper: Size = 100_000 }

// A report from further ahead would be replayed after mergers that haven't happened yet.
const max_clock_lead = 5m

pub type State { reports: store.Table<(Name, ReportNumber), Report> = store.Table() }

pub State is store.Tables

pub const database = saved_state.Database<State>.new()

pub State is saved_state.Stored {
  fn rules(before: State, after: State, edit tx: saved_state.Tx) {
    are_fixed = after.reports.all_old_rows(before.reports, _ => false)
    kept = tx.keeps_rule("a saved report is never changed or removed", are_fixed)
    proved require kept
  }
}

pub fn State.report_count(self) -> Size { @reports.size() }

pub fn State.all_reports(self) -> List<(ReportId, Report)> {
  // Every saved report is listed once, and nothing else is.
  claim result.all_distinct(entry => entry.0)
  claim every (id, report) in result { @reports.row((id.helper, id.number)) == report }
  claim every id: ReportId {
    if @reports.row((id.helper, id.number)) is some(report) { result.has((id, report)) }
  }

  // This moves each report, where `map` would copy it.
  var listed = List<(ReportId, Report)>()
  listed.reserve(@reports.size())
  rows = @reports.all().to_list()
  spec all = rows.map((((helper, number), report)) => (ReportId { helper, number }, report))
  for done, ((helper, number), report) in take rows {
    invariant listed == all[..done]

    listed.push((ReportId { helper, number }, report))
  }

  listed
}

pub fn State.reports_of(
  self,
  helper: Name,
  from: ReportNumber,
  limit: Size,
) -> List<(ReportNumber, Report)> {
  @reports.all()
    .under(helper)
    .from((helper, from))
    .limit(limit)
    .map(row => (row.key().1, row.value()))
}

// Saves a report, unless it's already saved.
pub fn State.record(edit self, id: ReportId, report: Report, now: Moment, quota: Quota = Quota {}) {
  spec key = (id.helper, id.number)

  // A resent report is confirmed again, and counts once.
  claim if (old @reports).row(key) == report { succeeds and identical(self, old self) }

  // A report is confirmed only if it's saved as it was sent, and no other is touched.
  claim if succeeds {
    @reports.row(key) == report and @reports.differs_only_at(old @reports, key)
  }

  claim if fails { identical(self, old self) }

  // A new observation is taken however late it is, while there's room.
  claim if (old @reports).row(key) is none
      and report is :observation(observation)
      and observation.at <= now
      and (old @reports).count_in(:all) < quota.in_all
      and (old @reports).count_in(:under(id.helper)) < quota.per_helper {
    succeeds
  }

  if @reports.get((id.helper, id.number)) is some(saved) {
    if saved != report { fail Refusal.reused }
    return
  }

  if report.latest_time() > now + max_clock_lead { fail Refusal.future }
  if report is :correction(correction) { @check_correctable(correction.target) }
  if @reports.size() >= quota.in_all or @reports.count_under(id.helper) >= quota.per_helper {
    fail Refusal.full
  }

  @reports.insert((id.helper, id.number), report)
}

// If a correction were saved before its target, a mistyped number would spoil some later report.
fn State.check_correctable(self, id: ReportId) {
  target = @reports.get((id.helper, id.number)) else fail Refusal.no_such_report
  if target is :correction(_) { fail Refusal.not_correctable }
}
