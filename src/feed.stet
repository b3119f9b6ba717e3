// Keeps the board as a list of numbered changes, so that a handheld can catch up a page at a time.
// A cursor is the number of the last change that a handheld has. Only the latest change to each key
// is kept, so a handheld's copy is whole once its cursor has reached the end.
//
// Changes are numbered in twos, and a page that isn't the last ends between two of them. Such a
// page leaves out the keys that have changed again, so a push that was made before they did mustn't
// be able to follow it. Pushes only start from cursors that were once the end.
import ./board { Board }

part rules/handhelds

// This leaves room for a heading in a datagram that no network has to split.
pub const max_page_size = 1_100

// A removed key is remembered for handhelds that still have it, up to this many.
const max_removed_keys = 100_000

pub type Cursor = Int where it >= 0

data Change { number: Cursor, key: Text, value: Text? }

// A cursor outside `start..=end` is from some other feed, as after a restart.
pub type Feed {
  pub readonly board: Board = Map(),
  changes: List<Change> = [],
  start: Cursor,
  pub readonly end: Cursor,
}
  claim @start <= @end and (@end - @start) % 2 == 0
  claim @changes.strictly_sorted((a, b) => a.number < b.number)
  claim every change in @changes {
    @start < change.number <= @end and (change.number - @start) % 2 == 0
  }
  // The changes spell out the whole board.
  claim every change in @changes { change.value == @board.get(change.key) }
  claim every key, _ in @board {
    any change in @changes { change.key == key }
  }

pub data Page { from: Cursor, to: Cursor, is_last: Bool, lines: Text }

// Pick `start` at random, and above 0, so that no handheld has a cursor in this feed yet.
pub fn Feed.new(start: Cursor) -> Feed { Feed { start, end: start } }

pub fn Feed.update(edit self, take board: Board, max_removed: Size = max_removed_keys) {
  claim identical(@board, board) and @follows(old self)
  claim every key: Text {
    if @mentions(key) { (old self).mentions(key) or board.has(key) }
  }

  if @changes.size - @board.size > max_removed { self = Feed(@end + 1) }

  changed = changed_keys(@board, board)
  spec before = self
  @changes.retain(change => not changed.has(change.key))
  spec kept = @changes
  @end = add_changes(edit @changes, @end, changed, board)
  @board = board

  prove every change in kept { @changes.has(change) }
  prove every key: Text {
    if changed.has(key) {
      any change in @changes { change.key == key and change.number > before.end }
    }
  }
}

fn changed_keys(before: Board, after: Board) -> Set<Text> {
  claim every key: Text { result.has(key) == (before.get(key) != after.get(key)) }

  var changed = Set<Text>()
  for key, value in after {
    invariant every each: Text {
      changed.has(each)
        == (after.has(each) and not _rest.has(each) and before.get(each) != after.get(each))
    }

    if before.get(key) != value { changed.add(key) }
  }

  for key, _ in before {
    invariant every each: Text {
      changed.has(each)
        == ((after.has(each) or not _rest.has(each)) and before.get(each) != after.get(each))
    }

    if not after.has(key) { changed.add(key) }
  }

  changed
}

// Returns the new end.
fn add_changes(edit changes: List<Change>, end: Cursor, keys: Set<Text>, board: Board) -> Cursor {
  claim result == end + 2 * keys.size and changes.size == old changes.size + keys.size
  claim changes[..old changes.size] == old changes
  claim every i, added in changes[old changes.size..] {
    added.number == end + 2 * (i + 1)
      and added.key == keys.keys()[i]
      and added.value == board.get(added.key)
  }

  var number = end
  for key in keys {
    number += 2
    changes.push(Change { number, key, value: board.get(key) })
  }

  number
}

// Returns as many of the changes after a cursor as fit in a datagram.
pub fn Feed.page_after(self, from: Cursor) -> Page {
  claim result.from == from and @has_page(result)
  claim result.lines.size <= max_page_size

  // A handheld gets further with every page.
  claim if every change in @changes { line_for(change).size + "clear\n".size <= max_page_size } {
    result.is_last or not @changes_between(from, result.to).is_empty()
  }

  is_known = @start <= from <= @end
  next = if is_known { @changes.partition_point(change => change.number <= from) } else { 0 }

  var lines = if is_known { "" } else { "clear\n" }
  prove every i in 0..@changes.size { (i >= next) == (not is_known or @changes[i].number > from) }
  for done, change in @changes[next..] {
    invariant lines.bytes == text_for(not is_known, @changes[next..next + done])

    line = "{change.key} = {change.value else "none"}\n"
    if lines.size + line.size > max_page_size {
      proof page_is_a_slice(self, from, change.number - 1, next, next + done)
      return Page { from, to: change.number - 1, is_last: false, lines }
    }

    lines.add(line)
  }

  proof page_is_a_slice(self, from, @end, next, @changes.size)
  Page { from, to: @end, is_last: true, lines }
}
