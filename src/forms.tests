import ./helpers { Handheld }

// The long names make either form take several pages. A pen or a gate may be named like a line.
fn keys() -> List<Text> {
  short: List<Text> = ["total", "found", "pen a", "holds pen a", "tally total", "recount found"]
  short + ["b", "c", "d"].flat_map(name => ["pen {name.repeat(400)}", "short {name.repeat(400)}"])
}

type Key = Int where 0 <= it < 12
type Value = Int where 0 <= it <= 2
type Step = update(List<(Key, Value)>) | ask(Form)

fn is_wanted(form: Form, line: Str) -> Bool {
  form is :whole or line.cut(' ').0 is "total" | "found" | "pen"
}

test "a handheld has just the board's lines of the form that it asked for, however it switches" (
  steps: List<Step>,
) {
  var feeds = Feeds(1), board: Board = Map(), handheld = Handheld {}
  for step in steps {
    match step {
      :update(lines) => {
        board = Map.of(lines, ((key, value)) => (keys()[key], "{value}"))
        feeds.update(board)
      }
      :ask(form) => {
        page = feeds.in_form(form).page_after(handheld.cursor)
        expect page.lines.lines().all(line => line == "clear" or is_wanted(form, line))

        handheld.take_page(page.from, page.to, page.is_last, page.lines)
        if page.is_last {
          expect handheld.shown == board.filter((key, _) => is_wanted(form, key))
        }
      }
    }
  }
}

test "a brief cursor stays at the end while only other lines change" {
  var feeds = Feeds(1)
  feeds.update(Map.of_pairs([("total", "1"), ("tally a", "1")]))
  first = feeds.in_form(:brief).page_after(0)
  expect first.lines == "clear\ntotal = 1\n"

  feeds.update(Map.of_pairs([("total", "1"), ("tally b", "1")]))
  expect feeds.in_form(:brief).end == first.to
}
