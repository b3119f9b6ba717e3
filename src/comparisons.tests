// Draws the board for generated roundups, and compares it with the model's, or with the board of a
// roundup that differs in one way.
import random
import ./board { Board }
import ./helpers { parse_reports, sample_layout }
import ./model {
  Animal, Draw, Event, Few, Gate, Heads, Helper, Makeup, Tick, Pen, model_board, play, time_of,
}

fn observed(helper: Helper, tick: Tick, event: Event) -> Draw {
  Draw { helper, tick, deed: :observe(event) }
}

// Draws the board, and expects it to be the model's.
fn checked_board(draws: [Draw]) -> Board {
  (lines, facts) = play(draws)
  drawn = board.draw(sample_layout(), parse_reports(lines.map(line => line[..])))
  expect drawn == model_board(facts)
  drawn
}

test "the board is the model's, whatever order the reports are in" (draws: List<Draw>, seed: u32) {
  (lines, facts) = play(draws)
  var reports = parse_reports(lines.map(line => line[..])), rng = random.new(seed)
  rng.shuffle(edit reports)
  expect board.draw(sample_layout(), reports) == model_board(facts)
}

// ## Two helpers at a gate

// An animal that Ann and Bo both report, each by their own clock.
data SharedSighting { animal: Animal, by_ann: Tick, by_bo: Tick }

// What Cai reports meanwhile.
type Aside = merge(Tick, Pen, Pen) | pass(Tick, Gate, Animal) | count(Tick, Pen, Makeup)

// Longer lists are slow for the model, and leave almost every pen disputed.
type SharedSightings = List<SharedSighting> where it.size <= 16
type Asides = List<Aside> where it.size <= 16

fn board_by(watchers: [Helper], gate: Gate, sightings: [SharedSighting], asides: [Aside]) -> Board {
  var draws = List<Draw>()
  for helper in watchers {
    for sighting in sightings {
      tick = if helper is :ann { sighting.by_ann } else { sighting.by_bo }
      draws.push(observed(helper, tick, :pass(gate, sighting.animal, 1)))
    }
  }

  for aside in asides {
    match aside {
      :merge(tick, from, into) => draws.push(observed(:cai, tick, :merge(from, into)))
      :count(tick, pen, makeup) =>
        draws.push(Draw { helper: :cai, tick, deed: :count(pen, makeup) })
      :pass(tick, other, animal) => if other != gate {
        draws.push(observed(:cai, tick, :pass(other, animal, 1)))
      }
    }
  }

  // The model's own draws seldom give two tallies the same sums.
  checked_board(draws)
}

fn count_at(lines: Board, key: Str) -> Int {
  digits = lines.get(key) else return 0
  digits.to_int() else panic("it's a count")
}

// How many animals of a kind went into a pen, less those that came out.
fn balance(lines: Board, pen: Pen, animal: Animal) -> Int {
  count_at(lines, "holds {pen.word} {animal.words}")
    - count_at(lines, "short {pen.word} {animal.words}")
}

test "a ready pen's count doesn't depend on which helper is believed" (
  gate: Gate,
  sightings: SharedSightings,
  asides: Asides,
) {
  both = board_by([:ann, :bo], gate, sightings, asides)
  alone = board_by([each(Helper.ann, Helper.bo)], gate, sightings, asides)
  for pen in Pen.all.filter(pen => both["pen {pen.word}"].ends_with(" ready")) {
    for animal in Animal.all {
      expect balance(alone, pen, animal) == balance(both, pen, animal)
    }
  }
}

// The model's own draws seldom put two sightings around a change of shift at one gate.
type Turn =
  | see(Helper, Tick, Animal)
  | relieve(Helper, Tick)
  | merge(Tick, Pen, Pen)
  | count(Helper, Tick, Pen, Makeup)

type Turns = List<Turn> where it.size <= 16

test "the board is the model's while the crew of one gate keeps changing" (
  gate: Gate,
  turns: Turns,
) {
  _ = checked_board(turns.map(turn => match turn {
    :see(helper, tick, animal) => observed(helper, tick, :pass(gate, animal, 1))
    :relieve(helper, tick) => observed(helper, tick, :shift(gate, helper, helper))
    :merge(tick, from, into) => observed(:cai, tick, :merge(from, into))
    :count(helper, tick, pen, makeup) => Draw { helper, tick, deed: :count(pen, makeup) }
  }))
}

// ## Recounts

type Draws = List<Draw> where it.size <= 16

// Adds a recount by Dag, whom the draws never name. The parts are dated at the end.
fn board_with_recount(draws: [Draw], tick: Tick, pen: Pen, heads: Int, makeup: Makeup) -> Board {
  var lines = play(draws).0
  lines.push("dag 1 {time_of(tick)} recount {pen.word} {heads}")
  for i, (animal, few) in makeup { lines.push("dag {i + 2} 08:30 part 1 {animal.words} {few}") }

  board.draw(sample_layout(), parse_reports(lines.map(line => line[..])))
}

fn counts_on(lines: Board) -> Board {
  var counts = lines
  counts.retain((key, _) => ["total", "found", "holds", "short"].any(word => key.starts_with(word)))
  counts
}

test "no recount changes the total, and an unfinished one changes no count and readies no pen" (
  draws: Draws,
  tick: Tick,
  pen: Pen,
  heads: Heads,
  makeup: Makeup,
) {
  before = checked_board(draws)
  sum = makeup.sum(part => Int(part.1))
  expect board_with_recount(draws, tick, pen, sum, makeup)["total"] == before["total"]
  if heads == sum { return }

  after = board_with_recount(draws, tick, pen, heads, makeup)
  expect counts_on(after) == counts_on(before)
  expect after.all((key, value) => not value.ends_with(" ready") or before[key] == value)
}

// The model's own draws seldom take some of a pen's strays out before it's recounted.
type Sorting =
  | enter(Helper, Few)
  | leave(Helper, Few)
  | count(Helper, Makeup)
  | relieve(Helper, Gate)
  | other(Helper, Event)

type Sortings = List<Sorting> where it.size <= 8

test "the board is the model's while strays come and go, and their pen is recounted" (
  sortings: Sortings,
) {
  var draws = List<Draw>()
  for i, sorting in sortings {
    tick = min(i, 6)
    draws.push(match sorting {
      :enter(helper, heads) => observed(helper, tick, :pass(:north, :gaup_calf, heads))
      :leave(helper, heads) => observed(helper, tick, :pass(:back, :gaup_calf, heads))
      :count(helper, makeup) => Draw { helper, tick, deed: :count(:main, makeup) }
      :relieve(helper, gate) => observed(helper, tick, :shift(gate, helper, helper))
      :other(helper, event) => observed(helper, tick, event)
    })
  }

  draws.push(Draw { helper: :cai, tick: 7, deed: :count(:main, [(:sara_calf, 1)]) })
  _ = checked_board(draws)
}
