// A slow model of the board that's written from README.md, and that follows each animal by itself.
// It uses few names and times, so that random reports often meet. comparisons.tests runs it.

pub table Gate | from: Str  | to: Str {
  north        | "corral"   | "sara-pen"
  east         | "corral"   | "sara-spare"
  back         | "sara-pen" | "corral"
  entrance     | "outside"  | "corral"
  out          | "sara-pen" | "outside"
}

fn Gate.word(self) -> Str {
  if self is :entrance { "in" } else { @name }
}

pub table Pen | word: Str {
  corral      | "corral"
  main        | "sara-pen"
  spare       | "sara-spare"
  other       | "gaup-pen"
}

pub table Animal | words: Str            | pens: Str {
  sara_calf      | "sara-1 calf male"    | "sara-"
  sara_cow       | "sara-2 adult female" | "sara-"
  gaup_calf      | "gaup-1 calf male"    | "gaup-"
}

pub type Helper = ann | bo | cai
pub type Few = Int where 1 <= it <= 3

// The ticks are close enough together that only some are over 10 seconds apart.
pub type Tick = Int where 0 <= it <= 7

fn seconds(tick: Tick) -> Int { 5 * tick }

pub fn time_of(tick: Tick) -> Text { "08:00:{seconds(tick).zero_pad(2)}" }

pub type Heads = Int where 0 <= it <= 6
pub type Number = Int where it >= 1
pub type Makeup = List<(Animal, Few)> where it.size <= 2

pub type Event =
  | pass(Gate, Animal, Few)
  | merge(Pen, Pen)
  | shift(Gate, Helper, Helper)
  | recount(Pen, Heads)
  | part(Number, Animal, Few)

// `count` is a recount with all of its parts, since those that are drawn singly seldom add up.
pub type Deed =
  | observe(Event)
  | count(Pen, Makeup)
  | void(target: u8)
  | fix(target: u8, Tick, Event)

pub data Draw { helper: Helper, tick: Tick, deed: Deed }

// An observation. Its number is its place among all the reports.
pub data Fact { tick: Tick, helper: Helper, number: Int, event: Event }

fn Fact.order(self) -> (Int, Int, Int) { (@tick, Int(@helper), @number) }

fn Event.words(self) -> Text {
  match self {
    :pass(gate, animal, heads) => "pass {gate.word()} {animal.words} {heads}"
    :merge(from, into) => "merge {from.word} {into.word}"
    :shift(gate, first, second) => "shift {gate.word()} {first.name} {second.name}"
    :recount(pen, heads) => "recount {pen.word} {heads}"
    :part(number, animal, heads) => "part {number} {animal.words} {heads}"
  }
}

// Returns the reports to send, and the facts that stand once they're corrected. It leaves out the
// two things that the server refuses: a merger of a pen with itself, and a correction of nothing.
pub fn play(draws: [Draw]) -> (List<Text>, List<Fact>) {
  var lines = List<Text>()
  var facts = List<Fact>()
  var corrections = List<((Int, Int, Int), Int, Fact?)>()
  for draw in draws {
    number = lines.size + 1
    if draw.deed is :observe(:merge(a, b)) | :fix(_, _, :merge(a, b)) and a == b { continue }
    start = "{draw.helper.name} {number} {time_of(draw.tick)}"
    made = (draw.tick, Int(draw.helper), number)
    match draw.deed {
      :observe(event) => {
        lines.push("{start} {event.words()}")
        facts.push(Fact { tick: draw.tick, helper: draw.helper, number, event })
      }
      :count(pen, makeup) => {
        recount = Event.recount(pen, makeup.sum(part => Int(part.1)))
        for i, event in [recount] + makeup.map(part => Event.part(number, part.0, part.1)) {
          // A part's own time makes no difference, so it gets another.
          tick = (draw.tick + 3 * i) % 8
          lines.push("{draw.helper.name} {number + i} {time_of(tick)} {event.words()}")
          facts.push(Fact { tick, helper: draw.helper, number: number + i, event })
        }
      }
      :void(_) | :fix(_, _, _) if facts.is_empty() => {}
      :void(pick) => {
        target = facts[Int(pick) % facts.size]
        lines.push("{start} void {target.helper.name} {target.number}")
        corrections.push((made, target.number, none))
      }
      :fix(pick, tick, event) => {
        target = facts[Int(pick) % facts.size]
        lines.push(
          "{start} fix {target.helper.name} {target.number} 2027-03-01T{time_of(tick)}Z {event.words()}"
        )
        corrections.push((made, target.number, Fact { ..target, tick, event }))
      }
    }
  }

  standing = facts.filter_map(fact => {
    // The corrections are in the order of their numbers.
    by_helper = Helper.all.filter_map(
      helper => corrections.last_where(each => each.1 == fact.number and each.0.1 == Int(helper))
    )
    last = by_helper.max_by(each => each.0) else return fact
    last.2
  })

  (lines, standing.sorted_by(fact => fact.order()))
}

// The report that began the shift that's at a gate at some tick.
fn shift_at(facts: [Fact], gate: Gate, tick: Tick) -> Fact? {
  facts.last_where(fact => fact.tick <= tick and fact.event is :shift(g, _, _) and g == gate)
}

// Each helper of that shift with the animals that they saw, in the order that they joined it.
fn tallies(facts: [Fact], gate: Gate, shift: Fact?) -> Map<Helper, List<Animal>> {
  var seen = Map<Helper, List<Animal>>()
  if shift?.event is some(:shift(_, first, second)) {
    for helper in [first, second] { seen[helper] = [] }
  }

  for fact in facts {
    if fact.event is :pass(g, animal, heads)
        and g == gate
        and shift_at(facts, g, fact.tick) == shift {
      seen.get_or_insert(fact.helper, []).extend(List.filled(heads, animal))
    }
  }

  seen
}

fn counted(seen: Map<Helper, List<Animal>>) -> Helper? {
  seen.keys().first_where(helper => seen.all((_, other) => other.size <= seen[helper].size))
}

fn differ(seen: Map<Helper, List<Animal>>, animal: Animal) -> Bool {
  Set.of(seen.map((_, animals) => animals.count(each => each == animal))).size > 1
}

// The animals in a recount's parts.
fn makeup_of(facts: [Fact], recount: Fact) -> List<Animal> {
  var animals = List<Animal>()
  for fact in facts.filter(fact => fact.helper == recount.helper) {
    if fact.event is :part(number, animal, heads) and number == recount.number {
      animals.extend(List.filled(heads, animal))
    }
  }

  animals
}

fn is_whole_recount(facts: [Fact], fact: Fact, pen: Str) -> Bool {
  fact.event is :recount(it, heads) and it.word == pen and makeup_of(facts, fact).size == heads
}

fn is_about(fact: Fact, pen: Pen) -> Bool {
  match fact.event {
    :pass(gate, _, _) => gate.from == pen.word or gate.to == pen.word
    :merge(from, into) => from == pen or into == pen
    :shift(_, _, _) | :recount(_, _) | :part(_, _, _) => false
  }
}

fn contradicts_another(facts: [Fact], recount: Fact, pen: Pen) -> Bool {
  now = makeup_of(facts, recount)
  for fact in facts.filter(fact => fact.order() < recount.order()).reversed() {
    if is_about(fact, pen) { return false }
    :recount(it, heads) = fact.event else continue
    if it != pen { continue }
    if is_whole_recount(facts, fact, pen.word) {
      was = makeup_of(facts, fact)
      return fact.helper != recount.helper
        and Animal.all.any(animal => was.count(a => a == animal) != now.count(a => a == animal))
    }

    if fact.helper != recount.helper and heads != now.size { return true }
  }

  false
}

// The report that began the stretch of a sighting.
fn stretch_of(facts: [Fact], sighting: Fact, gate: Gate, animal: Animal) -> Fact? {
  is_stray = gate.to.starts_with("sara-") and not gate.to.starts_with(animal.pens)
  facts.last_where(
    fact => fact.order() < sighting.order() and match fact.event {
      :merge(from, _) => from.word == gate.from or from.word == gate.to
      :pass(exit, taken, _) => is_stray and taken == animal and exit.from == gate.to
      :recount(_, _) => [gate.from, gate.to].any(end => is_whole_recount(facts, fact, end))
      :shift(_, _, _) | :part(_, _, _) => false
    }
  )
}

// Each helper's count of an animal in the stretches where they differ, if their sums don't.
fn splits(facts: [Fact], gate: Gate, shift: Fact?, animal: Animal) -> List<(Fact?, Helper, Int)> {
  if differ(tallies(facts, gate, shift), animal) { return [] }
  differences(facts, gate, shift, animal)
}

fn differences(
  facts: [Fact],
  gate: Gate,
  shift: Fact?,
  animal: Animal,
) -> List<(Fact?, Helper, Int)> {
  seen = tallies(facts, gate, shift)
  var each_animal = List<(Fact?, Helper)>()
  for fact in facts {
    if fact.event is :pass(g, a, heads)
        and g == gate
        and a == animal
        and shift_at(facts, g, fact.tick) == shift {
      each_animal.extend(List.filled(heads, (stretch_of(facts, fact, gate, animal), fact.helper)))
    }
  }

  each_animal.filter_map(((stretch, helper)) => {
    counts = Map.of(seen.keys(), other => (other, each_animal.count(it => it == (stretch, other))))
    if Set.of(counts.values()).size > 1 { (stretch, helper, counts[helper]) } else { none }
  })
}

fn name_of(begun_by: Fact?) -> Text {
  begun_by.map(fact => "{fact.helper.name}/{fact.number}") else "first"
}

// The sightings that put a fact in doubt as `twice`.
fn doubles_of(facts: [Fact], fact: Fact) -> List<Fact> {
  :pass(gate, animal, _) = fact.event else return []
  facts.filter(
    other => other.event is :pass(g, a, _)
      and g == gate
      and a == animal
      and other.helper != fact.helper
      and (seconds(other.tick) - seconds(fact.tick)).abs() <= 10
      and shift_at(facts, gate, other.tick) != shift_at(facts, gate, fact.tick)
  )
}

fn may_count_twice(facts: [Fact], fact: Fact) -> Bool { not doubles_of(facts, fact).is_empty() }

// A thing that's in a pen, and goes with it in a merger.
type Thing = animal(Animal) | missing(Animal) | dispute(source: Text)

// Also returns how much each whole recount changed its pen.
fn things_in_pens(facts: [Fact]) -> (List<(Str, Thing)>, List<(Pen, Fact, Int)>) {
  var things = List<(Str, Thing)>(), changes = List<(Pen, Fact, Int)>()
  for fact in facts {
    if fact.event is :merge(from, into) {
      for edit thing in things {
        if thing.0 == from.word { thing.0 = into.word }
      }
    }

    if fact.event is :recount(pen, _) and not is_whole_recount(facts, fact, pen.word) {
      things.push((pen.word, :dispute(name_of(fact))))
    }

    if fact.event is :recount(pen, _) and is_whole_recount(facts, fact, pen.word) {
      makeup = makeup_of(facts, fact)
      inside = things.filter(thing => thing.0 == pen.word).map(thing => thing.1)
      before = inside.count(it => it is :animal(_)) - inside.count(it => it is :missing(_))
      changes.push((pen, fact, makeup.size - before))
      things.retain(thing => thing.0 != pen.word)
      for animal in makeup { things.push((pen.word, :animal(animal))) }

      if contradicts_another(facts, fact, pen) { things.push((pen.word, :dispute(name_of(fact)))) }
    }

    :pass(gate, animal, heads) = fact.event else continue
    shift = shift_at(facts, gate, fact.tick)
    seen = tallies(facts, gate, shift)
    differing = differences(facts, gate, shift, animal)
    for end in [gate.from, gate.to] {
      tallies_dispute = if changes.any(change => change.0.word == end) {
        stretch = stretch_of(facts, fact, gate, animal)
        differing.any(difference => difference.0 == stretch)
      } else {
        differ(seen, animal) or not differing.is_empty()
      }

      if tallies_dispute or may_count_twice(facts, fact) {
        things.push((end, :dispute(gate.word())))
      }
    }

    if counted(seen) != fact.helper { continue }
    for _ in 0..heads {
      match things.find((gate.from, :animal(animal))) {
        some(index) => _ = things.remove(index)
        none => things.push((gate.from, :missing(animal)))
      }

      things.push((gate.to, :animal(animal)))
    }
  }

  (things.filter(thing => thing.0 != "outside"), changes)
}

// A sighting, or a part, as something that entered a pen. `start` is the sighting or the recount.
data Arrival { start: Fact, source: Text, pen: Text, animal: Animal }

fn arrival_of(facts: [Fact], fact: Fact) -> Arrival? {
  if fact.event is :pass(gate, animal, _) {
    return Arrival { start: fact, source: gate.word(), pen: gate.to, animal }
  }

  :part(number, animal, _) = fact.event else return none
  start = try facts.first_where(it => it.helper == fact.helper and it.number == number)
  :recount(pen, _) = start.event else return none
  Arrival { start, source: name_of(start), pen: pen.word, animal }
}

// The family's pen that an arrival ends in, if it's a stray there and the pen shows none like it.
fn pen_hiding(facts: [Fact], things: [(Str, Thing)], arrival: Arrival) -> Pen? {
  animal = arrival.animal
  var pen: Str = arrival.pen
  for fact in facts.filter(fact => fact.order() > arrival.start.order()) {
    match fact.event {
      :merge(from, into) if from.word == pen => pen = into.word
      :pass(exit, taken, _) if exit.from == pen and taken == animal => return none
      else => {}
    }
  }

  is_stray = pen != "outside" and pen != "corral" and not pen.starts_with(animal.pens)
  if not is_stray or things.has((pen, :animal(animal))) { return none }
  Pen.all.first_where(it => it.word == pen)
}

// Whether a fact is a sighting of an animal that's going into a pen, or else out of it.
fn goes(fact: Fact, animal: Animal, pen: Str, is_in: Bool) -> Bool {
  fact.event is :pass(gate, it, _)
    and it == animal
    and pen == if is_in { gate.to } else { gate.from }
}

// The fact that began a sighting's run. That's animals going the other way, where a merger is such
// a move, and a whole recount is like an arrival.
fn run_of(facts: [Fact], sighting: Fact, animal: Animal, pen: Str, is_in: Bool) -> Fact? {
  facts.last_where(
    fact => fact.order() < sighting.order()
      and (goes(fact, animal, pen, not is_in)
        or (fact.event is :merge(from, into)
          and (from.word == pen or (into.word == pen and not is_in)))
        or (is_whole_recount(facts, fact, pen) and not is_in))
  )
}

fn is_merged_away(facts: [Fact], pen: Str, after: Fact, before: Fact) -> Bool {
  facts.any(
    fact => after.order() < fact.order() < before.order()
      and fact.event is :merge(from, _)
      and from.word == pen
  )
}

// How many of a sighting's animals nobody else has reported. Each is first taken for one that was
// reported within 10 seconds, or else for one that was reported in the same shift and run.
fn new_heads(facts: [Fact], sighting: Fact, is_in: Bool) -> Int {
  :pass(gate, animal, _) = sighting.event else panic("it's a sighting")
  if not is_in and doubles_of(facts, sighting).any(other => other.tick < sighting.tick) { return 0 }

  pen = if is_in { gate.to } else { gate.from }

  // Each animal is a list of its reports, the latest first. The one that has waited longest is
  // first.
  var animals = List<List<Fact>>()
  for fact in facts.filter(fact => fact.order() <= sighting.order()) {
    :pass(g, a, heads) = fact.event else continue
    (shift, run) = (shift_at(facts, gate, fact.tick), run_of(facts, fact, animal, pen, is_in))
    if g != gate or a != animal { continue }
    if is_in and shift != shift_at(facts, gate, sighting.tick) { continue }
    if is_in and is_merged_away(facts, pen, fact, sighting) { continue }
    for _ in 0..heads {
      recent = animals.find_where(
        it => not has_report_by(it, fact.helper) and seconds(fact.tick) - seconds(it[0].tick) <= 10
      )
      in_run = animals.find_where(
        it => not has_report_by(it, fact.helper)
          and shift_at(facts, gate, it[0].tick) == shift
          and run_of(facts, it[0], animal, pen, is_in) == run
      )
      earlier = (recent else in_run).map(index => animals.remove(index)) else []
      animals.push([fact] + earlier)
    }
  }

  animals.count(reports => reports == [sighting])
}

fn has_report_by(reports: [Fact], helper: Helper) -> Bool {
  reports.any(fact => fact.helper == helper)
}

// The reports of an animal in each recounted pen that more of them went into than came out of.
fn leftovers(facts: [Fact], animal: Animal) -> List<(Str, Fact)> {
  // `heads` has a pen's name for each animal in it.
  var heads = List<Str>(), reports = List<(Str, Fact)>(), recounted = Set<Str>()
  for fact in facts {
    match fact.event {
      :pass(gate, it, _) if it == animal => {
        is_stray = gate.from == "sara-pen" and not gate.from.starts_with(animal.pens)
        for _ in 0..if is_stray { new_heads(facts, fact, false) } else { heads.size } {
          if heads.find(gate.from) is some(index) { _ = heads.remove(index) }
        }

        reports.retain(report => report.0 != gate.from or heads.has(report.0))
        heads.extend(List.filled(new_heads(facts, fact, true), gate.to))
        reports.push((gate.to, fact))
      }
      :merge(from, into) => {
        heads = heads.map(pen => if pen == from.word { into.word } else { pen })
        reports = reports.map(it => if it.0 == from.word { (into.word, it.1) } else { it })
        if recounted.swap_remove(from.word) { recounted.add(into.word) }
      }
      :recount(pen, _) => {
        in_parts = makeup_of(facts, fact).count(it => it == animal)
        while heads.count(it => it == pen.word) < in_parts { heads.push(pen.word) }

        for part in facts {
          if arrival_of(facts, part) is some(it) and it.start == fact and it.animal == animal {
            reports.push((pen.word, part))
          }
        }

        if is_whole_recount(facts, fact, pen.word) { recounted.add(pen.word) }
      }
      else => {}
    }
  }

  reports.filter(report => recounted.has(report.0))
}

fn add_pen(edit lines: Map<Text, Text>, pen: Pen, things: [Thing]) {
  for thing in things {
    count = things.count(each => each == thing)
    match thing {
      :animal(animal) => lines["holds {pen.word} {animal.words}"] = "{count}"
      :missing(animal) => lines["short {pen.word} {animal.words}"] = "{count}"
      :dispute(source) => lines["disputed {pen.word} {source}"] = "yes"
    }
  }

  status = if pen is :corral {
    "working"
  } else if things.any(thing => thing is :dispute(_)) {
    "disputed"
  } else if things.any(thing => thing is :animal(a) and not pen.word.starts_with(a.pens)) {
    "mixed"
  } else if things.any(thing => thing is :missing(_)) {
    "short"
  } else if things.is_empty() {
    "empty"
  } else {
    "ready"
  }

  lines["pen {pen.word}"] = "{things.count(thing => thing is :animal(_))} {status}"
}

pub fn model_board(facts: [Fact]) -> Map<Text, Text> {
  var lines = Map<Text, Text>(), total = 0
  var (things, changes) = things_in_pens(facts)
  for (pen, recount, change) in changes {
    lines["recount {pen.word} {name_of(recount)}"] = "{change}"
    lines["found"] = "{changes.sum(each => each.2)}"
  }

  for fact in facts {
    if fact.event is :recount(pen, heads) and not is_whole_recount(facts, fact, pen.word) {
      lines["recount {pen.word} {name_of(fact)}"] = "{makeup_of(facts, fact).size} of {heads}"
    }

    arrival = arrival_of(facts, fact) else continue
    doubt = "doubt {arrival.source} {name_of(fact)}"
    if may_count_twice(facts, fact) { lines["{doubt} twice"] = "yes" }
    if pen_hiding(facts, things, arrival) is some(pen) {
      lines["{doubt} stray"] = "yes"
      things.push((pen.word, :dispute(arrival.source)))
    }
  }

  for pen in Pen.all {
    add_pen(edit lines, pen, things.filter(it => it.0 == pen.word).map(it => it.1))
    if not lines["pen {pen.word}"].ends_with(" ready") { continue }

    for animal in Animal.all.filter(animal => not pen.word.starts_with(animal.pens)) {
      for (_, fact) in leftovers(facts, animal).filter(it => it.0 == pen.word) {
        arrival = arrival_of(facts, fact) else panic("it's a sighting or a part")
        lines["doubt {arrival.source} {name_of(fact)} stray"] = "yes"
        things.push((pen.word, :dispute(arrival.source)))
      }
    }

    add_pen(edit lines, pen, things.filter(it => it.0 == pen.word).map(it => it.1))
  }

  for gate in Gate.all {
    var shifts: List<Fact?> = [none]
    for fact in facts {
      if fact.event is :shift(g, _, _) and g == gate { shifts.push(fact) }
    }

    for shift in shifts {
      label = "{gate.word()} {name_of(shift)}"
      for animal in Animal.all {
        for (stretch, helper, heads) in splits(facts, gate, shift, animal) {
          lines["split {label} {name_of(stretch)} {animal.words} {helper.name}"] = "{heads}"
        }
      }

      seen = tallies(facts, gate, shift)
      for helper, animals in seen {
        is_counted = counted(seen) == helper
        if is_counted and gate is :entrance { total += animals.size }
        if is_counted and gate is :out { total -= animals.size }
        lines["tally {label} {helper.name}"] =
          "{animals.size} {if is_counted { "counted" } else { "compared" }}"
        for animal in animals.filter(each => differ(seen, each)) {
          lines["differs {label} {animal.words} {helper.name}"] =
            "{animals.count(each => each == animal)}"
        }
      }
    }
  }

  lines["total"] = "{total}"
  lines
}
