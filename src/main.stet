// corral --listen HOST:PORT --layout FILE [--data FOLDER]
//
// A UDP server that keeps herders' handhelds agreed on the animals in each pen during a roundup.
// TOKENS lists the handhelds, as `helper:token` pairs with commas between them.
import cli
import net
import serving
import settings
import system
import tasks
import server/config
import server/saved_state
import ./layout { Layout }
import ./mirror { Mirror }
import ./reports { Name }
import ./state { database }
import ./talk

data Options is cli.Cli {
  listen: net.Address,  // where handhelds send their datagrams
  layout: cli.File,     // a JSON file of the pens, gates and earmarks
  data: cli.File?,      // the folder that holds this roundup's reports (data by default)
}

fn read_tokens() -> config.Tokens {
  tokens = config.tokens_from_env("TOKENS")
  if tokens.names().any(helper => Name.of(helper) is none) {
    fail config.invalid(
      "TOKENS",
      "a helper's name must be 1 to 32 bytes of letters, digits, - and _",
    )
  }

  tokens
}

fn read_layout(file: Path) -> Layout {
  layout = settings.json_file<Layout>(file)
  if layout.mistake() is some(mistake) { fail config.invalid("--layout", mistake) }
  layout
}

// The layout may have been edited since the saved reports were accepted.
fn check_saved_reports(layout: Layout) {
  for (id, report) in database.state().all_reports() {
    if layout.refusal(report) is some(reason) {
      fail config.invalid(
        "--layout",
        "it doesn't suit report {id.number} of {id.helper}: {reason.name}",
      )
    }
  }
}

// Serves until the process is told to stop.
fn serve(address: net.Address, setup: talk.Setup) {
  _serving = serving.begin()
  socket = net.listen_udp(address.host, address.port)
  with Mirror = mirror.Audience(setup.layout) {
    Console.line("listening on {address}")
    tasks.cancel_when(
      () => mirror.keep_current(socket, setup.layout),
      () => answer_until_stopped(socket, setup),
    )
  }

  if not serving.is_shutting_down() { fail config.exit_error(1, "the socket failed") }
}

fn answer_until_stopped(socket: net.Socket, setup: talk.Setup) {
  tasks.cancel_when(() => talk.serve(socket, setup), () => { _ = Signal.wait_for_term() })
}

// The exit code is 2 for a bad setting, 3 if the data is in use, 4 if it's damaged, and 1 for any
// other failure.
fn main() {
  system.private_file_modes()
  options = cli.read<Options>("corral")
  setup = talk.Setup { layout: read_layout(options.layout.path()), tokens: read_tokens() }
  data: Path = options.data?.path() else "data"
  with saved_state.Store = database.open_in(data) {
    check_saved_reports(setup.layout)
    database.upkeep().run(() => serve(options.listen, setup))
  }
}
