const calf = Kind { earmark: "sara-1", age: :calf, sex: :male }
const cow = Kind { earmark: "gaup-1", age: :adult, sex: :female }

fn shift_of(crew: [Name], sightings: [(Name, Kind, Heads)]) -> Shift {
  var shift = Shift("north", none, crew)
  for index, (helper, kind, heads) in sightings {
    id = ReportId { helper, number: index + 1 }
    shift.add(Sighting { id, at: Moment.epoch(), kind, heads })
  }

  shift
}

fn Shift.heads(self) -> Int { @counted()?.seen.heads else 0 }

fn Shift.disputed_kinds(self) -> List<Kind> { [calf, cow].filter(kind => @disputes(kind)) }

test "two helpers who saw the same animals agree, however they ordered and grouped them" {
  shift = shift_of(
    [],
    [("ann", calf, 2), ("bo", cow, 1), ("ann", cow, 1), ("bo", calf, 1), ("bo", calf, 1)],
  )
  expect shift.heads() == 3
  expect shift.disputed_kinds().is_empty()
}

test "the longer tally counts, and only the kind that was missed is disputed" {
  shift = shift_of([], [("ann", calf, 2), ("bo", calf, 2), ("bo", cow, 1)])
  expect shift.counted()?.helper == "bo"
  expect shift.disputed_kinds() == [cow]
}

test "an animal that two helpers read differently is still one animal" {
  shift = shift_of([], [("ann", calf, 1), ("bo", cow, 1)])
  expect shift.heads() == 1 and shift.counted()?.helper == "ann"
  expect shift.disputed_kinds() == [calf, cow]
}

test "a lone helper is believed, unless the crew has another who's been silent" {
  expect shift_of(["ann", "ann"], [("ann", calf, 1)]).disputed_kinds().is_empty()
  expect shift_of(["ann", "bo"], [("ann", calf, 1)]).disputed_kinds() == [calf]
}
