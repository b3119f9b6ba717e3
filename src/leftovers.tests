import ./helpers { expect_lines, lines_of }
import ./model { Few, Heads }
import ./samples { came_in, differing, four_counted, four_in, recounted }

// ## Each stray that leaves accounts for one

test "a recount can't leave out the second of two strays, if only one was seen leaving" {
  arrivals: List<Str> = each(
    ["ann 2 08:02 pass north G 2", "bo 2 08:02 pass north G 2"],
    ["ann 2 08:02 pass north G 1", "ann 3 08:03 pass north G 1"],
    ["bo 2 08:02 pass north G 1", "bo 3 08:03 pass north G 1"],
    ["bo 2 08:02 recount sara-pen 2", "bo 3 08:30 part 2 G 2"],
    ["bo 2 08:02 pass in G 2", "bo 3 08:03 merge corral sara-pen"],
  )
  one_out = recounted + arrivals + ["eli 1 08:05 pass back G 1", "fia 1 08:05 pass back G 1"]
  expect_lines(one_out, ["pen sara-pen = 5 disputed"])
  expect not lines_of("doubt", one_out).is_empty()

  both_out = one_out + [
    each(
      "eli 2 08:06 pass back G 1",
      "gro 1 08:06 pass out G 1",
      "eli 2 08:30 fix eli 1 2027-03-01T08:05:00Z pass back G 2",
    ),
  ]
  expect_lines(both_out, ["pen sara-pen = 5 ready"])
}

test "strays that outnumber those seen leaving are doubted by their reports, through a merger" {
  reports = recounted + [
    "ann 2 08:02 pass north G 2",
    "bo 2 08:02 pass north G 2",
    "eli 1 08:05 pass back G 1",
    "cai 2 08:20 merge sara-pen sara-spare",
  ]
  expect lines_of("disputed sara", reports) == ["disputed sara-spare north = yes"]
  expect lines_of("doubt", reports)
    == ["doubt north ann/2 stray = yes", "doubt north bo/2 stray = yes"]

  fix = "2027-03-01T08:02:00Z pass north G 1"
  fixes = ["cai 3 08:30 fix ann 2 {fix}", "cai 4 08:30 fix bo 2 {fix}"]
  expect_lines(reports + [fixes[0][..], fixes[1][..]], ["pen sara-spare = 5 ready"])
}

test "strays that were each seen leaving, by whichever helper, don't hold up a recounted pen" {
  expect_lines(
    recounted + [
      "ann 2 08:02 pass north G 1",
      "bo 2 08:02 pass north G 1",
      "eli 1 08:03 pass back G 1",
      "ann 3 08:04 pass north G 2",
      "fia 1 08:05 pass back G 1",
      "gro 1 08:06 shift back gro",
      "gro 2 08:07 pass back G 1",
    ],
    ["pen sara-pen = 5 ready"],
  )
}

test "a stray that leaves again, after a merger brought it back, isn't left over" {
  expect_lines(
    recounted + [
      "eli 1 08:02 pass back G 1",
      "cai 2 08:03 merge corral sara-pen",
      "fia 1 08:04 pass back G 1",
    ],
    ["pen sara-pen = 5 ready"],
  )
}

test "a recount settles a working pen's slip, even after a merger into a family's pen" {
  merged = differing + [
    "cai 2 08:02 pass in G 20",
    "eli 1 08:03 pass south G 19",
    "cai 3 08:04 merge corral sara-pen",
  ]
  expect_lines(merged, ["holds sara-pen G = 1"])
  expect_lines(merged + ["dag 1 08:10 recount sara-pen 10", "dag 2 08:30 part 1 S 10"], [
    "pen sara-pen = 10 ready",
  ])
}

// ## Two helpers see a stray leave

const crossing: List<Str> = four_in
  + four_counted
  + ["cai 4 08:01 pass north G 1", "ann 1 08:05:00 pass back G 1", "cai 5 08:05:01 pass north G 1"]

test "a stray that two helpers see leave accounts for one, though another goes in between" {
  reports = crossing + [each("bo 1 08:05:02 pass back G 1", "bo 1 08:05:10 pass back G 1")]
  expect_lines(reports, [
    "pen sara-pen = 4 disputed",
    "doubt north cai/5 stray = yes",
    "found = -1",
  ])

  both_out = reports + ["ann 2 08:20 pass back G 1", "bo 2 08:20 pass back G 1"]
  expect_lines(both_out, ["pen sara-pen = 4 ready", "found = 0"])
  expect lines_of("doubt", both_out).is_empty()
}

test "it accounts for one across a merger into the pen, or a recount" {
  between: List<Str> = each(
    ["cai 5 08:05:01 merge sara-spare sara-pen"],
    ["eva 1 08:05:01 recount sara-pen 4", "eva 2 08:50 part 1 S 4"],
  )
  reports = four_in
    + four_counted
    + between
    + ["cai 4 08:01 pass north G 2", "ann 1 08:05:00 pass back G 1", "bo 1 08:05:02 pass back G 1"]
  expect_lines(reports, ["pen sara-pen = 4 disputed", "doubt north cai/4 stray = yes"])
}

test "it's another stray if it's over 10 seconds later, or the same helper's, or at another gate" {
  second = each(
    "bo 1 08:05:10.001 pass back G 1",
    "ann 2 08:05:02 pass back G 1",
    "bo 1 08:05:02 pass out G 1",
  )
  expect_lines(crossing + [second], ["pen sara-pen = 4 ready"])
}

test "a third helper sees the same stray as the second, if nothing lies between those two" {
  reports = crossing + ["bo 1 08:05:02 pass back G 1"]
  expect_lines(reports + ["eva 1 08:06 pass back G 1"], ["pen sara-pen = 4 disputed"])
  expect_lines(reports + ["ann 2 08:06 pass back G 1"], ["pen sara-pen = 4 ready"])
}

test "a third helper sees the same stray, within 10 seconds of the second" {
  reports = crossing + ["bo 1 08:05:08 pass back G 1", "cai 6 08:05:09 merge sara-spare sara-pen"]
  expect_lines(reports + ["eva 1 08:05:18 pass back G 1"], ["pen sara-pen = 4 disputed"])
  expect_lines(reports + ["eva 1 08:05:19 pass back G 1"], ["pen sara-pen = 4 ready"])
}

test "a sighting is matched only with the animals that were reported within 10 seconds of it" {
  (went_in, status) = each((4, "disputed"), (3, "ready"))
  expect_lines(
    four_in + four_counted + [
      "cai 4 08:01 pass north G {went_in}"[..],
      "ann 1 08:02:00 pass back G 1",
      "ann 2 08:05:00 pass back G 1",
      "cai 5 08:05:01 merge sara-spare sara-pen",
      "bo 1 08:05:02 pass back G 2",
    ],
    ["pen sara-pen = 4 {status}"[..]],
  )
}

test "a stray is taken to leave at its first report, until that report's time is fixed" {
  reports = crossing + ["bo 1 08:05:02 pass back G 1", "cai 6 08:50 void cai 4"]
  expect_lines(reports, ["pen sara-pen = 4 disputed", "doubt north cai/5 stray = yes"])
  expect_lines(reports + ["ann 2 08:50 fix ann 1 2027-03-01T08:05:02Z pass back G 1"], [
    "pen sara-pen = 4 ready",
  ])
}

// ## Two helpers see a stray go in

const sorted_by_two: List<Str> =
  came_in + four_counted + ["ann 1 08:01 pass north S 4", "bo 1 08:01 pass north S 4"]

test "a stray that two helpers see go in counts once, though another leaves in between" {
  one_out = sorted_by_two + [
    "ann 2 08:02 pass north G 1",
    "bo 2 08:02 pass north G 1",
    "ann 3 08:05:00 pass north G 1",
    "cai 3 08:05:01 pass back G 1",
    "bo 3 08:05:02 pass north G 1",
  ]
  expect_lines(one_out, ["pen sara-pen = 4 disputed", "doubt north bo/3 stray = yes"])

  both_out = one_out + ["cai 4 08:10 pass back G 1"]
  expect_lines(both_out, ["pen sara-pen = 4 ready", "found = 0"])
  expect lines_of("doubt", both_out).is_empty()
}

test "strays that go in minutes apart, with one leaving in between, all count" {
  expect_lines(
    sorted_by_two + [
      "ann 2 08:02 pass north G 1",
      "cai 3 08:03 pass back G 1",
      "bo 2 08:05 pass north G 2",
      "cai 4 08:10 pass back G 1",
    ],
    ["pen sara-pen = 4 disputed", "doubt north bo/2 stray = yes"],
  )
}

test "a stray that both saw go in doesn't make up for one that either saw alone" {
  expect_lines(
    sorted_by_two + [
      "ann 2 08:02:00 pass north G 1",
      "ann 3 08:05:00 pass north G 1",
      "bo 2 08:05:00 pass north G 1",
      "cai 3 08:05:01 pass back G 1",
      "bo 3 08:05:02 pass north G 1",
      "cai 4 08:10 pass back G 1",
    ],
    ["pen sara-pen = 4 disputed"],
  )
}

test "a sighting that adds no stray is still in doubt with the rest" {
  reports = sorted_by_two + [
    "bo 2 08:05:00 pass north G 1",
    "cai 3 08:05:01 pass back G 1",
    "ann 2 08:05:02 pass north G 1",
    "bo 3 08:06 pass north G 2",
    "cai 4 08:10 pass back G 1",
  ]
  expect lines_of("doubt", reports)
    == ["doubt north ann/2 stray = yes", "doubt north bo/3 stray = yes"]
}

// ## A change of shift

const handed_over: List<Str> = four_in + four_counted + [
  "cai 4 08:01 pass north G 2",
  "ann 1 08:05:00 pass back G 1",
  "bo 1 08:05:01 shift back bo",
  "bo 2 08:05:02 pass back G 1",
]

test "a stray that's seen leaving on both sides of a change of shift accounts for one" {
  expect_lines(handed_over, [
    "pen sara-pen = 4 disputed",
    "doubt north cai/4 stray = yes",
    "doubt back ann/1 twice = yes",
    "doubt back bo/2 twice = yes",
    "found = 0",
  ])

  settled = handed_over + [
    each(
      "bo 3 08:50 fix bo 2 2027-03-01T08:05:11Z pass back G 1",
      "bo 3 08:20 pass back G 1",
      "cai 5 08:50 fix cai 4 2027-03-01T08:01:00Z pass north G 1",
    ),
  ]
  expect_lines(settled, ["pen sara-pen = 4 ready"])
  expect not lines_of("doubt", settled).any(line => line.contains("stray"))
}

test "the later sighting accounts for none, whatever its heads, and whoever else sees the same" {
  more = each(
    "bo 3 08:50 fix bo 2 2027-03-01T08:05:02Z pass back G 2",
    "eva 1 08:05:11 pass back G 1",
    "eva 1 08:06 pass back G 1",
  )
  expect_lines(handed_over + [more], ["pen sara-pen = 4 disputed", "doubt north cai/4 stray = yes"])
}

test "a stray that's seen going in on both sides of a change of shift counts in both" {
  expect_lines(
    four_in + four_counted + [
      "ann 1 08:05:00 pass north G 1",
      "bo 1 08:05:01 shift north bo",
      "bo 2 08:05:02 pass north G 1",
      "cai 4 08:10 pass back G 1",
    ],
    ["pen sara-pen = 4 disputed", "doubt north bo/2 stray = yes"],
  )
}

// ## The pen is merged away

const away_and_back: List<Str> = [
  "cai 5 08:05:01 merge sara-pen sara-spare",
  "cai 6 08:05:02 merge sara-spare sara-pen",
]

test "a stray that's seen going in on both sides of the pen's being merged away counts twice" {
  reports = four_in
    + four_counted
    + ["ann 1 08:05:00 pass north G 1", "bo 1 08:05:03 pass north G 1", "cai 7 08:10 pass back G 1"]
  expect_lines(reports, ["pen sara-pen = 4 ready"])
  expect lines_of("doubt", reports).is_empty()

  expect_lines(reports + away_and_back, ["pen sara-pen = 4 disputed"])
  expect lines_of("doubt", reports + away_and_back)
    == ["doubt north ann/1 stray = yes", "doubt north bo/1 stray = yes"]
}

const one_left_over: List<Str> =
  four_in + four_counted + ["cai 4 08:01 pass north G 2", "ann 1 08:05:00 pass back G 1"]

test "one that's seen leaving on both sides of that counts once, if it's within 10 seconds" {
  soon = one_left_over + away_and_back + ["bo 1 08:05:03 pass back G 1"]
  expect_lines(soon, ["pen sara-pen = 4 disputed", "doubt north cai/4 stray = yes"])

  late = one_left_over + away_and_back + ["bo 1 08:05:11 pass back G 1"]
  expect_lines(late, ["pen sara-pen = 4 ready"])
  expect lines_of("doubt", late).is_empty()
}

// ## When the doubt is shown

test "a left-over stray is in doubt only while its pen would otherwise be ready" {
  expect lines_of("doubt", one_left_over) == ["doubt north cai/4 stray = yes"]

  disputed = one_left_over + ["eva 1 08:40 recount sara-pen 4"]
  expect_lines(disputed, ["pen sara-pen = 4 disputed"])
  expect lines_of("disputed", disputed) == ["disputed sara-pen eva/1 = yes"]
  expect lines_of("doubt", disputed).is_empty()

  let_out = one_left_over + ["cai 5 08:40 pass out S 4"]
  expect_lines(let_out, ["pen sara-pen = 0 empty", "total = 3"])
  expect lines_of("doubt", let_out).is_empty()
}

// ## What really happened

// Each stray is seen by some of three helpers, whose clocks are at most 10 seconds apart.
type Skew = Int where 0 <= it <= 10
type Skews = [Skew; 3]

const witness_names: List<Text> = ["ann", "bo", "cai"]

table Witnesses | indexes: List<Int> {
  all           | [0, 1, 2]
  ann_and_bo    | [0, 1]
  bo_and_cai    | [1, 2]
  ann           | [0]
  cai           | [2]
}

type Move =
  | enter(Few, Witnesses)
  | leave(Few, Witnesses)
  | recount(missed: Heads)
  | merge_in
  | merge_away_and_back
  | change_shift(crew: Witnesses)

type Moves = List<Move> where it.size <= 10

// Each move comes this many seconds after the one before.
type Pause = Int where 1 <= it <= 12
type QuickMoves = List<(Pause, Move)> where it.size <= 10

// The reports of a Sara pen, with how many strays it really holds. Every sighting is true, but a
// recount may miss some.
type Story {
  watched: List<Str>,  // The witnesses watch these gates, and Eva the others, by the right time.
  skews: Skews = [0, 0, 0],
  kept: Int = 0,  // how many strays never leave
  reports: List<Text> = [],
  strays: Int = 0,
  second: Int = 60,
}

fn Story.report(edit self, helper: Str, skew: Int, event: Str) {
  at = @second + skew
  time = "08:{(at / 60).zero_pad(2)}:{(at % 60).zero_pad(2)}"
  @reports.push("{helper} {@reports.size + 1} {time} {event}")
}

// The witnesses' clocks are early at the entrance, so that no stray is seen leaving before it came.
fn Story.pass(edit self, gate: Str, heads: Int, witnesses: Witnesses) {
  event = "pass {gate} G {heads}"
  @strays += if gate == "north" { heads } else { -heads }
  if not @watched.has(gate) { return @report("eva", 0, event) }
  for i in witnesses.indexes {
    @report(witness_names[i], @skews[i] - if gate == "north" { 10 } else { 5 }, event)
  }
}

// A part's own time makes no difference, so it's dated 30 minutes later.
fn Story.recount(edit self, missed: Int) {
  (number, seen) = (@reports.size + 1, max(@strays - missed, 0))
  @report("dag", 0, "recount sara-pen {4 + seen}")
  @report("dag", 1_800, "part {number} S 4")
  if seen > 0 { @report("dag", 1_800, "part {number} G {seen}") }
}

fn Story.play(edit self, pause: Int, move: Move) {
  @second += pause
  match move {
    :enter(heads, witnesses) => @pass("north", heads, witnesses)
    :leave(heads, witnesses) => if heads + @kept <= @strays { @pass("back", heads, witnesses) }
    :recount(missed) => @recount(missed)
    :change_shift(crew) =>
      @report("dag", 0, "shift back {crew.indexes.map(i => witness_names[i]).join(" ")}")
    :merge_in => @report("dag", 0, "merge sara-spare sara-pen")
    // A stray that's seen going in on both sides of these could be in either pen.
    :merge_away_and_back => if not @watched.has("north") {
      @report("dag", 0, "merge sara-pen sara-spare")
      @report("dag", 0, "merge sara-spare sara-pen")
    }
  }
}

fn Story.shown(self) -> List<Text> { lines_of("pen sara-pen", @reports.map(line => line[..])) }

// Three strays go in before the moves. After them, Eva lets out all that aren't kept, and a recount
// finds none.
fn shown_after(take story: Story, moves: QuickMoves) -> List<Text> {
  story.pass("north", 3, :all)
  for (pause, move) in moves { story.play(pause, move) }

  story.second += 60
  if story.strays > story.kept { story.pass("out", story.strays - story.kept, :all) }
  story.second += 60
  story.recount(story.strays)
  story.shown()
}

test "a pen with a stray left in it is never ready, whoever saw the others leave" (
  moves: QuickMoves,
  skews: Skews,
) {
  story = Story { watched: ["back"], skews, kept: 1 }
  expect shown_after(story, moves) == ["pen sara-pen = 4 disputed"]
}

test "a pen whose strays were all seen leaving is ready, whoever saw them go in" (
  moves: QuickMoves,
  skews: Skews,
) {
  expect shown_after(Story { watched: ["north"], skews }, moves) == ["pen sara-pen = 4 ready"]
}

// The reports can settle how many strays there were if one helper saw them all.
fn with_ann(witnesses: Witnesses) -> Witnesses {
  match witnesses {
    :bo_and_cai => :ann_and_bo
    :cai => :ann
    :all | :ann_and_bo | :ann => witnesses
  }
}

test "after a recount, a pen is ready exactly when every stray has really left" (moves: Moves) {
  var story = Story { watched: ["north", "back"] }
  for move in moves + [:recount(6)] {
    story.play(60, match move {
      :enter(heads, witnesses) => :enter(heads, with_ann(witnesses))
      :leave(heads, witnesses) => :leave(heads, with_ann(witnesses))
      else => move
    })
  }

  expect (story.shown() == ["pen sara-pen = 4 ready"]) == (story.strays == 0)
}
