import ./reports { Heads, Kind }

const noon = Moment.from_seconds(1_800_000_000)

fn sighting(heads: Heads, at: Moment = noon) -> Report {
  Report { at, event: :pass("north", Kind { earmark: "sara-1", age: :calf, sex: :male }, heads) }
}

fn id(helper: Name, number: ReportNumber) -> ReportId { ReportId { helper, number } }

test "a number stands for one report of one helper" {
  var state = State {}
  state.record(id("ann", 1), sighting(1), noon)
  state.record(id("ann", 1), sighting(1), noon)
  expect state.record(id("ann", 1), sighting(2), noon) fails :reused
  expect state.report_count() == 1

  state.record(id("bo", 1), sighting(2), noon)
  expect state.report_count() == 2
}

test "a report may be any amount late, but only five minutes early" {
  var state = State {}
  state.record(id("ann", 1), sighting(1, noon - 1000h), noon)
  state.record(id("ann", 2), sighting(1, noon + 5m), noon)
  expect state.record(id("ann", 3), sighting(1, noon + 301s), noon) fails :future
}

test "a helper who has used up their quota doesn't shut out the others, and can still resend" {
  var state = State {}
  quota = Quota { in_all: 3, per_helper: 2 }
  for number in 1..=2 { state.record(id("ann", number), sighting(1), noon, quota) }

  expect state.record(id("ann", 3), sighting(1), noon, quota) fails :full
  state.record(id("anna", 1), sighting(1), noon, quota)
  expect state.record(id("bo", 1), sighting(1), noon, quota) fails :full
  state.record(id("ann", 2), sighting(1), noon, quota)
}
