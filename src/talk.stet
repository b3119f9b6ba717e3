// Receives datagrams, and answers each one in a task of its own.
import error
import net
import tasks
import server/auth
import server/config
import server/rules
import server/saved_state
import ./layout { Layout }
import ./mirror
import ./protocol
import ./refusal { Refusal }
import ./reports { Name, Report, ReportId }
import ./state { database }

// Reports that wait for the disk together share one sync. While this many are waiting, datagrams
// queue in the socket, and those that don't fit are lost and resent.
const max_requests_at_once = 256

// How long a report may wait for the disk, and so hold up a shutdown.
const save_timeout = 5s

// What the operator gave the server at its start.
pub data Setup { layout: Layout, tokens: config.Tokens }

data Datagram { sender: net.Peer, bytes: List<u8> }

// Returns when it's canceled, or if the socket fails.
pub fn serve(socket: net.Socket, setup: Setup) {
  tasks.workers<Datagram>(
    max_tasks: max_requests_at_once,
    limits: tasks.request_limits,
    () => next_datagram(socket),
    datagram => handle_datagram(socket, setup, datagram),
  )
}

fn next_datagram(socket: net.Socket) -> tasks.Next<Datagram> {
  var bytes = List<u8>()
  match Udp.receive(socket, edit bytes, protocol.max_request_size) {
    :ok(_, sender) => :ok(Datagram { sender, bytes })
    :refused | :timed_out => :not_yet
    :closed | :canceled | :malformed => :done
  }
}

// A sender's address can be forged, so a datagram without a valid token gets no reply at all.
fn handle_datagram(socket: net.Socket, setup: Setup, datagram: Datagram) {
  text = datagram.bytes.utf8() else return
  words = text.words().list()
  caller = auth.verify_token_text(words.first() else return, setup.tokens) else return
  helper = Name.of(caller.subject) else panic("main checks the helpers' names")

  reply = match protocol.parse(words[1..]) {
    some(:report(number, report)) => save(setup.layout, ReportId { helper, number }, report)
    some(:malformed_report(number)) => protocol.refusal(number, :malformed)
    some(:watch(cursor, form)) =>
      mirror.answer_watch(helper, datagram.sender, cursor, form) else return
    some(:list(sender, from)) => protocol.listing(
      sender,
      from,
      database.state().reports_of(sender, from, protocol.reports_to_list),
    )
    none => protocol.not_understood
  }

  // If the reply is lost, the handheld asks again.
  _ = as_cleanup(() => Udp.reply(socket, datagram.sender, reply))
}

// Returns the reply, which confirms the report only once it's on disk.
fn save(layout: Layout, id: ReportId, report: Report) -> Text {
  claim before protocol.confirmation(number) {
    number == id.number and saved_state.Database.change returned _
  }

  // A replay couldn't place a report of a gate that isn't in the layout.
  claim before saved_state.Database.change(_, _, _) { layout.refusal(report) is none }

  if layout.refusal(report) is some(reason) { return protocol.refusal(id.number, reason) }

  tasks.uncanceled(save_timeout, () => {
    database.change(rules.no_caller(), (state, tx) => state.record(id, report, tx.now))
  }) catch e {
    match e {
      Refusal(reason) => return protocol.refusal(id.number, reason)
      error.Error(failure) => {
        Log.line("can't save a report: {failure}")
        return protocol.refusal(id.number, :unsaved)
      }
    }
  }

  protocol.confirmation(id.number)
}
