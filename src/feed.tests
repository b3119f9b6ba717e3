import ./helpers { Handheld }

type Key = Int where 0 <= it <= 12
type Value = Int where 0 <= it <= 2

// An update pushes a page that follows the last one sent, whether or not that arrived.
// The network may hold a page back for any time, and deliver it any number of times.
type Step = update(List<(Key, Value)>) | ask | deliver(pick: u8) | ask_and_deliver | restart

// Most keys are long, so that a board takes several pages. The rest fit in what those leave over.
fn board_of(lines: [(Key, Value)]) -> Board {
  Map.of(lines, ((key, value)) => ("{key}".repeat(if key <= 9 { 300 } else { 1 }), "{value}"))
}

fn deliver(edit handheld: Handheld, page: Page) {
  expect page.lines.size <= max_page_size
  handheld.take_page(page.from, page.to, page.is_last, page.lines)
}

test "a handheld only shows a board that the server had, and always catches up" (
  steps: List<Step>,
) {
  var feed = Feed(1), handheld = Handheld {}, pages = List<Page>(), boards: List<Board> = [Map()]
  var last_sent: Page? = none
  for index, step in steps {
    match step {
      :update(lines) => {
        boards.push(board_of(lines))
        feed.update(board_of(lines), max_removed: 3)
        if last_sent is some(sent) and sent.is_last and sent.to != feed.end {
          pages.push(feed.page_after(sent.to))
          last_sent = pages.last()
        }
      }
      :restart => {
        feed = Feed((index + 1) * 1_000_000)
        feed.update(boards[boards.size - 1])
      }
      :ask => {
        pages.push(feed.page_after(handheld.cursor))
        last_sent = pages.last()
      }
      :deliver(pick) => if not pages.is_empty() {
        deliver(edit handheld, pages[Int(pick) % pages.size])
      }
      :ask_and_deliver => deliver(edit handheld, feed.page_after(handheld.cursor))
    }

    expect boards.has(handheld.shown)
  }

  for _ in 0..4 { deliver(edit handheld, feed.page_after(handheld.cursor)) }

  expect handheld.shown == boards[boards.size - 1]
}

test "a handheld that's up to date is sent only what has changed" {
  var feed = Feed(100)
  feed.update(Map.of_pairs([("a", "1"), ("b", "2"), ("c", "3")]))
  expect feed.page_after(0)
    == Page { from: 0, to: 106, is_last: true, lines: "clear\na = 1\nb = 2\nc = 3\n" }

  feed.update(Map.of_pairs([("a", "1"), ("b", "5")]))
  expect feed.page_after(106).lines == "b = 5\nc = none\n"
  expect feed.page_after(110).lines == ""
}

test "once too many keys have been removed, they're forgotten and every handheld starts again" {
  var feed = Feed(100)
  for key in ["a", "b", "c"] { feed.update(Map.of_pairs([(key, "1")]), max_removed: 1) }

  cursor = feed.end
  feed.update(Map.of_pairs([("d", "1")]), max_removed: 1)
  expect feed.page_after(cursor).lines == "clear\nd = 1\n"
}

// The newer page leaves out "pen", which has changed again, and the push was made before that.
test "a push that was held back doesn't complete a newer page that said there was more" {
  var feed = Feed(100), handheld = Handheld {}, board = board_of([(1, 0), (2, 0), (3, 0)])
  board["pen"] = "1 mixed"
  feed.update(board)
  lost = feed.page_after(handheld.cursor)

  board["4".repeat(300)] = "0"
  feed.update(board)
  held_back = feed.page_after(lost.to)

  board["pen"] = "2 mixed"
  feed.update(board)
  deliver(edit handheld, feed.page_after(handheld.cursor))
  deliver(edit handheld, held_back)
  expect handheld.shown.size == 0

  deliver(edit handheld, feed.page_after(handheld.cursor))
  expect handheld.shown == board
}
