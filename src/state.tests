import ./reports { Correction, Heads, Kind, Observation }

const noon = Moment.from_seconds(1_800_000_000)

fn sighting(heads: Heads, at: Moment = noon) -> Report {
  calf = Kind { earmark: "sara-1", age: :calf, sex: :male }
  :observation(Observation { at, event: :pass("north", calf, heads) })
}

fn id(helper: Name, number: ReportNumber) -> ReportId { ReportId { helper, number } }

test "a number stands for one report of one helper" {
  var state = State {}
  state.record(id("ann", 1), sighting(1), noon)
  state.record(id("ann", 1), sighting(1), noon)
  expect state.record(id("ann", 1), sighting(2), noon) fails :reused
  expect state.report_count() == 1

  state.record(id("bo", 1), sighting(2), noon)
  expect state.report_count() == 2
}

test "a report may be any amount late, but only five minutes early" {
  var state = State {}
  state.record(id("ann", 1), sighting(1, noon - 1000h), noon)
  state.record(id("ann", 2), sighting(1, noon + 5m), noon)
  expect state.record(id("ann", 3), sighting(1, noon + 301s), noon) fails :future
}

test "a helper who has used up their quota doesn't shut out the others, and can still resend" {
  var state = State {}
  quota = Quota { in_all: 3, per_helper: 2 }
  for number in 1..=2 { state.record(id("ann", number), sighting(1), noon, quota) }

  expect state.record(id("ann", 3), sighting(1), noon, quota) fails :full
  state.record(id("anna", 1), sighting(1), noon, quota)
  expect state.record(id("bo", 1), sighting(1), noon, quota) fails :full
  state.record(id("ann", 2), sighting(1), noon, quota)
}

test "a correction waits for the observation that it names, and can't be corrected itself" {
  var state = State {}
  void_of_ann = Report.correction(Correction { at: noon, target: id("ann", 1), replacement: none })
  expect state.record(id("bo", 1), void_of_ann, noon) fails :no_such_report

  state.record(id("ann", 1), sighting(1), noon)
  state.record(id("bo", 1), void_of_ann, noon)
  void_of_bo = Report.correction(Correction { at: noon, target: id("bo", 1), replacement: none })
  expect state.record(id("bo", 2), void_of_bo, noon) fails :not_correctable
}

type Few = Int where 1 <= it <= 3
type Minutes = Int where 0 <= it <= 15

// A sighting, or else the void of another report.
data Attempt { number: Few, dated: Minutes, voids: Few? }

fn Attempt.report(self) -> Report {
  at = noon + 1m * @dated
  target = @voids else return sighting(1, at)
  :correction(Correction { at, target: id("ann", target), replacement: none })
}

test "a handheld is never told to give up on a report that would be saved later" (
  attempts: List<Attempt>,
  clocks: [Minutes; 3],
) {
  var state = State {}, given_up = Set<Attempt>()
  for clock in clocks {
    for attempt in attempts {
      now = noon + 1m * clock
      state.record(id("ann", attempt.number), attempt.report(), now, Quota { in_all: 2 }) catch e {
        if e.is_final { given_up.add(attempt) }
        continue
      }

      expect not given_up.has(attempt)
    }
  }
}
