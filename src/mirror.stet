// Redraws the board when reports are saved, and sends the changes to the handhelds that watch it.
import cores
import net
import tasks
import ./board { Board }
import ./feed { Cursor, Page }
import ./forms { Feeds, Form }
import ./layout { Layout }
import ./protocol
import ./reports { Name }
import ./state { database }

// How long a `watch` keeps the changes coming.
const watch_period = 30s

// In a busy corral, this lets several reports share one replay and one datagram.
const pause_between_redraws = 100ms

const board_redrawn = tasks.Notify.new()

// Where a `watch` came from, and what it asked for.
pub data Destination { address: net.Peer, form: Form }

// `cursor` is as far as it has been sent. If a page was lost, its next `watch` sets that back.
data Watcher { destination: Destination, cursor: Cursor, is_paging: Bool, until: MonotonicTime }

pub shared port Mirror = Audience { drawn_count, is_paging, note_arrival, watch, publish }

// Reports are only ever added, so `drawn`, the number that the board takes in, says how fresh it
// is. `last_asked` is from each helper's last `watch` to arrive, which may not be answered yet.
pub type Audience {
  feeds: Feeds,
  drawn: Size,
  last_asked: Map<Name, Destination> = Map(),
  watchers: Map<Name, Watcher> = Map(),
}
  claim every helper, watcher in @watchers { @last_asked.get(helper) == watcher.destination }
  claim every _, watcher in @watchers {
    watcher.is_paging or @feeds.in_form(watcher.destination.form).can_push_from(watcher.cursor)
  }
  claim every method {
    every form: Form { @feeds.in_form(form).follows((old self).feeds.in_form(form)) }
  }

// Starts with the saved reports, so that no handheld is shown empty pens after a restart.
pub fn Audience.new(layout: Layout) -> Audience {
  reports = database.state().all_reports()
  drawn = reports.size
  var feeds = Feeds(1 + Random.below(1 << 52))  // JavaScript can hold their cursors exactly.
  feeds.update(board.draw(layout, reports))
  Audience { feeds, drawn }
}

pub fn Audience.drawn_count(self) -> Size { @drawn }

// Whether a helper is asking for the page of the whole board that follows one that said there was
// more.
pub fn Audience.is_paging(self, helper: Name, cursor: Cursor) -> Bool {
  watcher = @watchers.get(helper) else return false
  watcher.destination.form is :whole and watcher.is_paging and watcher.cursor == cursor
}

// Notes that a `watch` has arrived, and stops any pushes that it doesn't ask for.
pub fn Audience.note_arrival(edit self, helper: Name, destination: Destination) {
  claim every name: Name {
    @last_asked.get(name) == if name == helper { destination } else { (old @last_asked).get(name) }
  }

  @last_asked[helper] = destination
  if @watchers.get(helper)?.destination != destination { @watchers.swap_remove(helper) }
}

// Returns the page that answers a `watch`. Changes follow it, unless a later one has asked
// otherwise.
pub fn Audience.watch(
  edit self,
  helper: Name,
  destination: Destination,
  cursor: Cursor,
  now: MonotonicTime,
) -> Page {
  claim result.from == cursor and @feeds.in_form(destination.form).has_page(result)
  claim identical(@last_asked, old @last_asked)
  claim if @last_asked.get(helper) == destination {
    @watchers.get(helper)?.destination == destination
  } else {
    identical(@watchers, old @watchers)
  }

  page = @feeds.in_form(destination.form).page_after(cursor)
  if @last_asked.get(helper) != destination { return page }
  @watchers[helper] = Watcher {
    destination,
    cursor: page.to,
    is_paging: not page.is_last,
    until: now + watch_period,
  }

  page
}

// Returns the next page for each watcher who now lacks something.
pub fn Audience.publish(
  edit self,
  take latest: Board,
  drawn: Size,
  now: MonotonicTime,
) -> List<(net.Peer, Page)> {
  claim identical(@feeds.in_form(:whole).board, latest)
  claim identical(@last_asked, old @last_asked)

  // A page goes where, and as, a watcher's last `watch` asked.
  claim every (address, page) in result {
    any helper, watcher in old @watchers {
      @last_asked.get(helper) == watcher.destination
        and watcher.destination.address == address
        and @feeds.in_form(watcher.destination.form).has_page(page)
        and @feeds.in_form(watcher.destination.form).can_push_from(page.from)
    }
  }

  @feeds.update(latest)
  @drawn = drawn
  board_redrawn.wake_all()
  @watchers.retain((_, watcher) => now < watcher.until)

  var pages = List<(net.Peer, Page)>()
  for _, edit watcher in @watchers {
    feed = @feeds.in_form(watcher.destination.form)
    if watcher.is_paging or watcher.cursor == feed.end { continue }
    page = feed.page_after(watcher.cursor)
    watcher.cursor = page.to
    watcher.is_paging = not page.is_last
    pages.push((watcher.destination.address, page))
  }

  pages
}

// Answers a `watch`, or returns none if it's canceled. It first waits for the board to take in
// every confirmed report, so that it doesn't call a pen ready that's known not to be. The whole
// board's later pages don't wait again, or a handheld could fall ever further behind a busy corral.
// Brief pages are few enough for each to wait.
pub fn answer_watch(helper: Name, address: net.Peer, cursor: Cursor, form: Form) -> Text? {
  destination = Destination { address, form }
  must_wait = form is :brief or not Mirror.is_paging(helper, cursor)

  // Nothing may wait between a datagram's arrival and this, or a later `watch` could get here
  // first.
  Mirror.note_arrival(helper, destination)
  if must_wait {
    saved = database.state().report_count()
    if not board_redrawn.wait_until(() => Mirror.drawn_count() >= saved) { return none }
  }

  protocol.page(Mirror.watch(helper, destination, cursor, Clock.monotonic()), Clock.now())
}

// Runs until it's canceled.
pub fn keep_current(socket: net.Socket, layout: Layout) {
  loop {
    drawn = Mirror.drawn_count()
    news = database.watch(state => state.report_count() != drawn)
    if not news.key.wait_until(() => news.is_due()) { return }

    reports = database.state().all_reports()
    latest = cores.compute(() => Frozen.of(board.draw(layout, reports))) else return
    for (address, page) in Mirror.publish(latest.into_owned(), reports.size, Clock.monotonic()) {
      _ = Udp.reply(socket, address, protocol.page(page, Clock.now()))
    }

    if tasks.sleep(pause_between_redraws) is not :woke { return }
  }
}
