import ./board { Board }
import ./helpers { parse_reports, sample_layout }
import ./model { Animal, Draw, Event, Gate, Helper, Minute, Pen, model_board, play }

// An animal that Ann and Bo both report, each by their own clock.
data Passage { animal: Animal, by_ann: Minute, by_bo: Minute }

// What Cai reports meanwhile.
type Aside = merge(Minute, Pen, Pen) | pass(Minute, Gate, Animal)

// Longer lists are slow for the model, and leave almost every pen disputed.
type Passages = List<Passage> where it.size <= 16
type Asides = List<Aside> where it.size <= 16

fn observed(helper: Helper, minute: Minute, event: Event) -> Draw {
  Draw { helper, minute, deed: :observe(event) }
}

fn board_by(watchers: [Helper], gate: Gate, passages: [Passage], asides: [Aside]) -> Board {
  var draws = List<Draw>()
  for helper in watchers {
    for passage in passages {
      minute = if helper is :ann { passage.by_ann } else { passage.by_bo }
      draws.push(observed(helper, minute, :pass(gate, passage.animal, 1)))
    }
  }

  for aside in asides {
    match aside {
      :merge(minute, from, into) => draws.push(observed(:cai, minute, :merge(from, into)))
      :pass(minute, other, animal) => if other != gate {
        draws.push(observed(:cai, minute, :pass(other, animal, 1)))
      }
    }
  }

  // The model's own draws seldom give two tallies the same sums.
  (lines, facts) = play(draws)
  drawn = board.draw(sample_layout(), parse_reports(lines.map(line => line[..])))
  expect drawn == model_board(facts)
  drawn
}

fn count_at(lines: Board, key: Str) -> Int {
  digits = lines.get(key) else return 0
  digits.to_int() else panic("it's a count")
}

// How many animals of a kind went into a pen, less those that came out.
fn balance(lines: Board, pen: Pen, animal: Animal) -> Int {
  count_at(lines, "holds {pen.word} {animal.words}")
    - count_at(lines, "short {pen.word} {animal.words}")
}

test "a ready pen's count doesn't depend on which helper is believed" (
  gate: Gate,
  passages: Passages,
  asides: Asides,
) {
  both = board_by([:ann, :bo], gate, passages, asides)
  alone = board_by([each(Helper.ann, Helper.bo)], gate, passages, asides)
  for pen in Pen.all.filter(pen => both["pen {pen.word}"].ends_with(" ready")) {
    for animal in Animal.all {
      expect balance(alone, pen, animal) == balance(both, pen, animal)
    }
  }
}
