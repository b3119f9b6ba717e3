// A handheld watches either the whole board or just the pens' counts. Each form has a feed of its
// own, so the lines that are left out take no room in a brief page, and don't move a brief cursor.
import ./board { Board }
import ./feed { Cursor, Feed }

pub type Form = whole | brief

// The feeds' cursors lie far apart, so a handheld that changes form is told to `clear` its copy.
// A roundup's changes never come near this number.
const gap_between_feeds = 1 << 51

pub type Feeds { whole: Feed, brief: Feed }

// Pick `start` as for a single feed.
pub fn Feeds.new(start: Cursor) -> Feeds {
  Feeds { whole: Feed(start), brief: Feed(start + gap_between_feeds) }
}

pub fn Feeds.in_form(self, form: Form) -> read Feed {
  match form {
    :whole => @whole
    :brief => @brief
  }
}

pub fn Feeds.update(edit self, take board: Board) {
  @brief.update(brief_lines(board))
  @whole.update(board)
}

fn brief_lines(board: Board) -> Board {
  board.filter((key, _) => key == "total" or key == "found" or key.starts_with("pen "))
}
