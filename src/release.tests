import ./helpers { parse_timeline, sample_layout }
import ./replay { replay }

fn status_after(pen: Name, lines: [Str]) -> Status {
  layout = sample_layout()
  status(layout, pen, replay(layout, parse_timeline(lines)).corral.pen(pen))
}

test "a family's pen is ready when it holds only animals with that family's earmarks" {
  sorted: List<Str> = [
    "ann 1 08:00 pass north sara-1 calf male 1",
    "ann 2 08:01 pass north sara-2 adult female 1",
  ]
  expect status_after("sara-pen", sorted) == :ready
  expect status_after("gaup-pen", sorted) == :empty
  expect status_after("corral", sorted) == :working
}

test "an animal that isn't the family's holds up the pen until it's taken out" {
  earmark = each("gaup-1", "unmarked")
  lines: List<Str> = [
    "ann 1 08:00 pass north sara-1 calf male 1",
    "ann 2 08:01 pass north {earmark} calf male 1",
  ]
  expect status_after("sara-pen", lines) == :mixed
  expect status_after("sara-pen", lines + ["bo 1 08:02 pass back {earmark} calf male 1"]) == :ready
  expect status_after("sara-pen", lines + ["bo 1 08:00 pass back {earmark} calf male 1"]) == :mixed
}

test "a pen that an animal left without entering isn't ready" {
  lines: List<Str> = [
    "ann 1 08:00 pass north sara-1 calf male 1",
    "bo 1 08:01 pass back gaup-1 calf male 1",
  ]
  expect status_after("sara-pen", lines) == :short
}

test "a dispute holds up the pens on both sides of the gate, and no others" {
  lines: List<Str> = [
    "ann 1 08:00 pass north sara-1 calf male 2",
    "ann 2 08:00 pass south gaup-1 calf male 1",
  ]
  coming = lines + ["bo 1 08:00 pass north sara-1 calf male 1"]
  expect status_after("sara-pen", coming) == :disputed
  expect status_after("gaup-pen", coming) == :ready
  expect status_after("sara-pen", coming + ["bo 2 08:01 pass north sara-1 calf male 1"]) == :ready

  going = lines + ["cai 1 08:05 shift back bo cai", "cai 2 08:06 pass back sara-1 calf male 1"]
  expect status_after("sara-pen", going) == :disputed
}

test "a dispute goes with a merger, even if it's about an animal that wasn't counted" {
  lines: List<Str> = [
    "ann 1 08:00 pass east sara-1 calf male 1",
    "bo 1 08:00 pass east sara-1 calf male 1",
    "bo 2 08:01 pass east gaup-1 calf male 1",
    "cai 1 08:10 merge sara-spare sara-pen",
    "ann 2 08:20 pass east sara-2 calf male 2",
  ]
  expect status_after("sara-pen", lines) == :disputed
}

test "a pen that was merged away starts again without its dispute" {
  lines: List<Str> = [
    "ann 1 08:00 pass east sara-1 calf male 1",
    "bo 1 08:00 pass east sara-1 calf female 1",
    "cai 1 08:10 merge sara-spare sara-pen",
    "ann 2 08:20 pass east sara-2 adult male 1",
    "bo 2 08:20 pass east sara-2 adult male 1",
  ]
  expect status_after("sara-pen", lines) == :disputed
  expect status_after("sara-spare", lines) == :ready
}

test "a stray that two helpers put on opposite sides of a merger holds up both pens" {
  crew = each("ann bo", "bo ann")
  lines: List<Str> = [
    "ann 1 08:00 pass east gaup-1 calf male 1",
    "cai 2 08:01 merge sara-spare gaup-pen",
    "bo 1 08:02 pass east gaup-1 calf male 1",
    "ann 2 08:10 pass east sara-1 calf male 5",
    "bo 2 08:10 pass east sara-1 calf male 5",
  ]
  shift = "cai 1 07:00 shift east {crew}"
  expect status_after("sara-spare", lines + [shift[..]]) == :disputed
  expect status_after("gaup-pen", lines + [shift[..]]) == :disputed
}

test "a miss before a merger isn't made up for by the other helper's miss after it" {
  lines: List<Str> = [
    "ann 1 08:00 pass east sara-1 calf male 5",
    "bo 1 08:00 pass east sara-1 calf male 4",
    "cai 1 09:00 merge sara-spare sara-pen",
    "ann 2 10:00 pass east sara-1 calf male 3",
    "bo 2 10:00 pass east sara-1 calf male 4",
  ]
  expect status_after("sara-pen", lines) == :disputed
  expect status_after("sara-spare", lines) == :disputed
}

test "a stray that was taken out doesn't hide a later one that only the other helper saw" {
  lines: List<Str> = [
    "ann 1 08:00 pass north sara-1 calf male 5",
    "bo 1 08:00 pass north sara-1 calf male 5",
    "ann 2 08:01 pass north gaup-1 calf male 1",
    "cai 1 08:30 pass back gaup-1 calf male 1",
    "bo 2 10:00 pass north gaup-1 calf male 1",
  ]
  expect status_after("sara-pen", lines) == :disputed
}

test "two helpers' clocks may differ while animals go on through a working pen, or are released" {
  lines: List<Str> = [
    "ann 1 08:00 pass in sara-1 calf male 3",
    "cai 1 08:01 pass north sara-1 calf male 2",
    "bo 1 08:02 pass in sara-1 calf male 3",
    "ann 2 08:03 pass out sara-1 calf male 1",
    "bo 2 08:04 pass north sara-1 calf male 2",
    "cai 2 08:05 merge corral sara-pen",
  ]
  expect status_after("sara-pen", lines) == :ready
}
