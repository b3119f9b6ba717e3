// Keeps the board as a list of numbered changes, so that a handheld can catch up a page at a time.
// A cursor is the number of the last change that a handheld has. Only the latest change to each key
// is kept, so a handheld's copy is whole once its cursor has reached the end.
//
// Changes are numbered in twos, and a page that isn't the last ends between two of them. Such a
// page leaves out the keys that have changed again, so a push that was made before they did mustn't
// be able to follow it. Pushes only start from cursors that were once the end.
import ./board { Board }

// This leaves room for a heading in a datagram that no network has to split.
pub const max_page_size = 1_100

// A removed key is remembered for handhelds that still have it, up to this many.
const max_removed_keys = 100_000

pub type Cursor = Int where it >= 0

data Change { number: Cursor, key: Text, value: Text? }

// A cursor outside `start..=end` is from some other feed, as after a restart.
pub type Feed {
  board: Board = Map(),
  changes: List<Change> = [],
  start: Cursor,
  pub readonly end: Cursor,
}

pub data Page { from: Cursor, to: Cursor, is_last: Bool, lines: Text }

// Pick `start` at random, and above 0, so that no handheld has a cursor in this feed yet.
pub fn Feed.new(start: Cursor) -> Feed { Feed { start, end: start } }

pub fn Feed.update(edit self, take board: Board, max_removed: Size = max_removed_keys) {
  if @changes.size - @board.size > max_removed { self = Feed(@end + 1) }

  var changed = Set<Text>()
  for key, value in board {
    if @board.get(key) != value { changed.add(key) }
  }

  for key, _ in @board {
    if not board.has(key) { changed.add(key) }
  }

  @changes.retain(change => not changed.has(change.key))
  for key in changed {
    @end += 2
    @changes.push(Change { number: @end, key, value: board.get(key) })
  }

  @board = board
}

// Returns as many of the changes after a cursor as fit in a datagram.
pub fn Feed.page_after(self, from: Cursor) -> Page {
  is_known = @start <= from <= @end
  next = if is_known { @changes.partition_point(change => change.number <= from) } else { 0 }

  var lines = if is_known { "" } else { "clear\n" }
  for change in @changes[next..] {
    line = "{change.key} = {change.value else "none"}\n"
    if lines.size + line.size > max_page_size {
      return Page { from, to: change.number - 1, is_last: false, lines }
    }

    lines.add(line)
  }

  Page { from, to: @end, is_last: true, lines }
}
