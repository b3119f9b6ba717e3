// Why a handheld that applies a feed's pages holds the server's board whenever it reaches the end.
part of feed

// ## What a page says

pub spec fn Feed.knows(self, cursor: Int) -> Bool { @start <= cursor <= @end }

spec fn Feed.changes_between(self, from: Int, to: Int) -> [Change] {
  @changes.filter(change => (change.number > from or not @knows(from)) and change.number <= to)
}

spec fn line_for(change: Change) -> [u8] {
  change.key.bytes + " = ".bytes + (change.value else "none").bytes + "\n".bytes
}

spec fn text_for(clears: Bool, changes: [Change]) -> [u8] {
  (if clears { "clear\n".bytes } else { [] }) + changes.flat_map(change => line_for(change))
}

// Whether a page lists all of this feed's changes between its two cursors.
pub spec fn Feed.has_page(self, page: Page) -> Bool {
  @knows(page.to)
    and (page.from <= page.to or not @knows(page.from))
    and page.is_last == (page.to == @end)
    and page.is_last == @can_push_from(page.to)
    and page.lines.bytes == text_for(not @knows(page.from), @changes_between(page.from, page.to))
}

// Whether some page could have a line for a key, even if only to remove it.
pub spec fn Feed.mentions(self, key: Text) -> Bool {
  any change in @changes { change.key == key }
}

pub spec fn Feed.has_line(self, page: Page, key: Text) -> Bool {
  any change in @changes_between(page.from, page.to) { change.key == key }
}

pub spec fn Feed.can_push_from(self, cursor: Int) -> Bool {
  cursor < @start or (cursor <= @end and (cursor - @start) % 2 == 0)
}

// A handheld's value for a key once it has applied a page, if it had `value` before.
spec fn Feed.value_after(self, page: Page, key: Text, value: Text?) -> Text? {
  changes = @changes_between(page.from, page.to)
  if changes.find_last_where(change => change.key == key) is some(i) { return changes[i].value }
  if @knows(page.from) { value } else { none }
}

// ## What a handheld has

spec fn Feed.is_pending(self, key: Text, cursor: Int) -> Bool {
  any change in @changes { change.key == key and change.number > cursor }
}

// A handheld is in step if it has the board's value for each key that no later page will set.
spec fn Feed.is_in_step(self, cursor: Int, key: Text, value: Text?) -> Bool {
  @is_pending(key, cursor) or value == @board.get(key)
}

// Whether this is the same feed some time later. Either it has started again, or it has a new
// change for each key whose value is new, and has forgotten no key that a handheld is owed.
pub spec fn Feed.follows(self, earlier: Feed) -> Bool {
  @start > earlier.end
    or (@start == earlier.start
      and @end >= earlier.end
      and (every key: Text { @is_in_step(earlier.end, key, earlier.board.get(key)) })
      and every change in earlier.changes { @is_pending(change.key, change.number - 1) })
}

pub proof fn follows_over_any_updates(first: Feed, second: Feed, third: Feed) {
  claim first.follows(first)
  claim if second.follows(first) and third.follows(second) { third.follows(first) }
}

// A handheld's first page puts it in step whatever it had, and so does its first after a restart.
pub proof fn a_first_page_starts_afresh(feed: Feed, page: Page, key: Text, value: Text?) {
  require feed.has_page(page), not feed.knows(page.from)
  claim feed.is_in_step(page.to, key, feed.value_after(page, key, value))
}

// Each further page keeps it in step. That page may be newer than the one before, or it may be a
// push that was held back.
pub proof fn a_page_keeps_it_in_step(
  had: Feed,
  previous: Page,
  feed: Feed,
  page: Page,
  key: Text,
  value: Text?,
) {
  require had.has_page(previous), had.is_in_step(previous.to, key, value)
  require feed.has_page(page), page.from == previous.to
  require feed.follows(had) or (had.follows(feed) and feed.can_push_from(page.from))
  claim feed.is_in_step(page.to, key, feed.value_after(page, key, value))
}

// So after a last page, it has the board that the server had when it made that page.
pub proof fn a_last_page_leaves_the_board(feed: Feed, page: Page, key: Text, value: Text?) {
  require feed.has_page(page), page.is_last, feed.is_in_step(page.to, key, value)
  claim value == feed.board.get(key)
}

proof fn page_is_a_slice(feed: Feed, from: Int, to: Int, first: Int, end: Int) {
  require 0 <= first <= end <= feed.changes.size
  require every i, change in feed.changes {
    (first <= i < end) == ((change.number > from or not feed.knows(from)) and change.number <= to)
  }

  claim feed.changes_between(from, to) == feed.changes[first..end]

  changes = feed.changes
  prove changes == changes[..first] + changes[first..end] + changes[end..]
  filter_all(
    changes[first..end],
    change => (change.number > from or not feed.knows(from)) and change.number <= to,
  )
}
