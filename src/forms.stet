// A handheld watches either the whole board or just the pens' counts. Each form has a feed of its
// own, so the lines that are left out take no room in a brief page, and don't move a brief cursor.
import ./board { Board }
import ./feed { Cursor, Feed, Page }

pub type Form = whole | brief

// The feeds' cursors lie far apart, so a handheld that changes form is told to `clear` its copy.
// A roundup's changes never come near this number.
const gap_between_feeds = 1 << 51

pub type Feeds { whole: Feed, brief: Feed }
  // A brief watcher misses none of its lines, and they never lag behind the whole board's.
  claim every key: Text {
    @brief.board.get(key) == if is_asked_for(key) { @whole.board.get(key) } else { none }
  }
  claim every key: Text {
    if @brief.mentions(key) { is_asked_for(key) }
  }

spec fn is_asked_for(key: Text) -> Bool {
  key == "total" or key == "found" or key.starts_with("pen ")
}

// A brief page never sets or removes another line, whatever cursor it was asked from.
pub proof fn a_brief_page_has_no_other_line(feeds: Feeds, page: Page, key: Text) {
  require feeds.in_form(:brief).has_page(page)
  claim if feeds.in_form(:brief).has_line(page, key) { is_asked_for(key) }
}

// Pick `start` as for a single feed.
pub fn Feeds.new(start: Cursor) -> Feeds {
  Feeds { whole: Feed(start), brief: Feed(start + gap_between_feeds) }
}

pub fn Feeds.in_form(self, form: Form) -> read Feed {
  match form {
    :whole => @whole
    :brief => @brief
  }
}

pub fn Feeds.update(edit self, take board: Board) {
  claim identical(@whole.board, board)
  claim every form: Form { @in_form(form).follows((old self).in_form(form)) }

  @brief.update(brief_lines(board))
  @whole.update(board)
}

fn brief_lines(board: Board) -> Board {
  claim every key: Text {
    result.get(key) == if is_asked_for(key) { board.get(key) } else { none }
  }

  board.filter((key, _) => key == "total" or key == "found" or key.starts_with("pen "))
}
