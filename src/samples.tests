// Reports that the tests of several modules build on. helpers.tests spells out S and G.

pub const came_in: List<Str> = ["cai 1 08:00 pass in S 4", "cai 2 08:00 pass in G 3"]

// The Sara family's four calves go on to their pen.
pub const four_in: List<Str> = came_in + ["cai 3 08:01 pass north S 4"]

// Dag finds those four, and no stray.
pub const four_counted: List<Str> = ["dag 1 08:30 recount sara-pen 4", "dag 2 08:50 part 1 S 4"]

// In another roundup, Ann and Bo differ about the Sara pen.
pub const differing: List<Str> = [
  "cai 1 08:00 pass in S 10",
  "ann 1 08:01 pass north S 4",
  "bo 1 08:01 pass north S 3",
]

// Dag settles that with a recount.
pub const recounted: List<Str> =
  differing + ["dag 1 08:10 recount sara-pen 5", "dag 2 08:30 part 1 S 5"]
