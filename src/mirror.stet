// Redraws the board when reports are saved, and sends the changes to the handhelds that watch it.
import cores
import net
import tasks
import ./board { Board }
import ./feed { Cursor, Page }
import ./forms { Feeds, Form }
import ./layout { Layout }
import ./protocol
import ./reports { Name }
import ./state { database }

// How long a `watch` keeps the changes coming.
const watch_period = 30s

// In a busy corral, this lets several reports share one replay and one datagram.
const pause_between_redraws = 100ms

const board_redrawn = tasks.Notify.new()

// Where a `watch` came from, and what it asked for.
pub data Destination { address: net.Peer, form: Form }

// `destination` is from the helper's last `watch` to arrive. There's no `progress`, and so nothing
// is pushed, until one for that destination has been answered, or once it has run out.
data Watcher { destination: Destination, progress: Progress? = none }

// `cursor` is as far as it has been sent. If a page was lost, its next `watch` sets that back.
// `is_paging` means that its last page, of either form, said there was more.
data Progress { cursor: Cursor, is_paging: Bool, until: MonotonicTime }

pub shared port Mirror = Audience {
  continues_whole_board,
  drawn_count,
  note_arrival,
  watch,
  publish,
}

// Reports are only ever added, so `drawn`, the number that the board takes in, says how fresh it
// is.
pub type Audience { feeds: Feeds, drawn: Size, watchers: Map<Name, Watcher> = Map() }
  claim every _, watcher in @watchers {
    if watcher.progress is some(progress) {
      progress.is_paging or @feeds.in_form(watcher.destination.form).can_push_from(progress.cursor)
    }
  }
  claim every method {
    every form: Form { @feeds.in_form(form).follows((old self).feeds.in_form(form)) }
  }

spec fn Audience.last_asked(self, helper: Name) -> Destination? {
  @watchers.get(helper)?.destination
}

// Starts with the saved reports, so that no handheld is shown empty pens after a restart.
pub fn Audience.new(layout: Layout) -> Audience {
  reports = database.state().all_reports()
  drawn = reports.size
  var feeds = Feeds(1 + Random.below(1 << 52))  // JavaScript can hold their cursors exactly.
  feeds.update(board.draw(layout, reports))
  Audience { feeds, drawn }
}

pub fn Audience.drawn_count(self) -> Size { @drawn }

// Whether a helper is asking for the page of the whole board that follows one that said there was
// more.
pub fn Audience.continues_whole_board(self, helper: Name, cursor: Cursor) -> Bool {
  watcher = @watchers.get(helper) else return false
  progress = watcher.progress else return false
  watcher.destination.form is :whole and progress.is_paging and progress.cursor == cursor
}

// Notes that a `watch` has arrived, and stops any pushes that it doesn't ask for.
pub fn Audience.note_arrival(edit self, helper: Name, destination: Destination) {
  claim every name: Name {
    @last_asked(name) == if name == helper { destination } else { (old self).last_asked(name) }
  }

  if @watchers.get(helper)?.destination != destination {
    @watchers[helper] = Watcher { destination }
  }
}

// Returns the page that answers a `watch`. Changes follow it, unless a later one has asked
// otherwise.
pub fn Audience.watch(
  edit self,
  helper: Name,
  destination: Destination,
  cursor: Cursor,
  now: MonotonicTime,
) -> Page {
  claim result.from == cursor and @feeds.in_form(destination.form).has_page(result)
  claim every name: Name { @last_asked(name) == (old self).last_asked(name) }
  claim if @last_asked(helper) == destination {
    @watchers.get(helper)?.progress is not none
  } else {
    identical(@watchers, old @watchers)
  }

  page = @feeds.in_form(destination.form).page_after(cursor)
  if edit @watchers.get(helper) is some(watcher) and watcher.destination == destination {
    watcher.progress = Progress {
      cursor: page.to,
      is_paging: not page.is_last,
      until: now + watch_period,
    }
  }

  page
}

// Returns the next page for each watcher who now lacks something.
pub fn Audience.publish(
  edit self,
  take latest: Board,
  drawn: Size,
  now: MonotonicTime,
) -> List<(net.Peer, Page)> {
  claim identical(@feeds.in_form(:whole).board, latest)
  claim every name: Name { @last_asked(name) == (old self).last_asked(name) }

  // A page goes where, and as, a watcher's last `watch` asked.
  claim every (address, page) in result {
    any _, watcher in old @watchers {
      watcher.progress is not none
        and watcher.destination.address == address
        and @feeds.in_form(watcher.destination.form).has_page(page)
        and @feeds.in_form(watcher.destination.form).can_push_from(page.from)
    }
  }

  @feeds.update(latest)
  @drawn = drawn
  board_redrawn.wake_all()

  var pages = List<(net.Peer, Page)>()
  for _, edit watcher in @watchers {
    if watcher.progress?.until is some(until) and now >= until { watcher.progress = none }
    edit progress = watcher.progress else continue
    feed = @feeds.in_form(watcher.destination.form)
    if progress.is_paging or progress.cursor == feed.end { continue }
    page = feed.page_after(progress.cursor)
    progress.cursor = page.to
    progress.is_paging = not page.is_last
    pages.push((watcher.destination.address, page))
  }

  pages
}

// Answers a `watch`, or returns none if it's canceled. It first waits for the board to take in
// every confirmed report, so that it doesn't call a pen ready that's known not to be. The whole
// board's later pages don't wait again, or a handheld could fall ever further behind a busy corral.
// Brief pages are few enough for each to wait.
pub fn answer_watch(helper: Name, address: net.Peer, cursor: Cursor, form: Form) -> Text? {
  destination = Destination { address, form }
  must_wait = form is :brief or not Mirror.continues_whole_board(helper, cursor)

  // Nothing may wait between a datagram's arrival and this, or a later `watch` could get here
  // first.
  Mirror.note_arrival(helper, destination)
  if must_wait {
    saved = database.state().report_count()
    if not board_redrawn.wait_until(() => Mirror.drawn_count() >= saved) { return none }
  }

  protocol.page(Mirror.watch(helper, destination, cursor, Clock.monotonic()), Clock.now())
}

// Runs until it's canceled.
pub fn keep_current(socket: net.Socket, layout: Layout) {
  loop {
    drawn = Mirror.drawn_count()
    news = database.watch(state => state.report_count() != drawn)
    if not news.key.wait_until(() => news.is_due()) { return }

    reports = database.state().all_reports()
    latest = cores.compute(() => Frozen.of(board.draw(layout, reports))) else return
    for (address, page) in Mirror.publish(latest.into_owned(), reports.size, Clock.monotonic()) {
      _ = Udp.reply(socket, address, protocol.page(page, Clock.now()))
    }

    if tasks.sleep(pause_between_redraws) is not :woke { return }
  }
}
