// How the server starts and stops, and all of it against the model. scenes/ has its other subjects.
import io
import random
import tasks
import server/scenarios {
  checkpoint, power_loss, run_command, send_sigterm, set_disk_fault, start, stored_rows, wait,
  write_file,
}
import ./helpers { Handheld, sample_layout_json }
import ./model { Draw, model_board, play }
import ./scenes/stage { brief_part, catch_up, drain, one_calf, report, send, token, with_server }

with scenarios

test "the server won't start if the layout has lost a gate that a saved report names" {
  with_server(() => {
    expect report("ann", 1, 0, one_calf) == "ok 1"
    send_sigterm()
    write_file("layout.json", sample_layout_json.replace(`"in"`, `"entrance"`))
    since = checkpoint()
    start([])
    expect since.exit_codes() == [2]
    expect since.was_logged("no_such_gate")
  })
}

test "a helper's name that's too long stops the server before it listens or makes a data folder" {
  with_server(() => {
    tokens = "{"a".repeat(33)}:{token("ann")}"
    ended = run_command("TOKENS={tokens} --listen 127.0.0.1:8091 --layout layout.json --data other")
    expect ended.exit_code == 2 and ended.stdout == ""
    expect ended.stderr.contains("a helper's name must be 1 to 32 bytes")
    expect io.exists("data") and not io.exists("other")
  })
}

test "a shutdown waits for a report that's being saved" {
  with_server(() => {
    set_disk_fault(:slow(1s))
    since = checkpoint()
    (reply, _) = tasks.all(
      () => report("ann", 1, 0, one_calf),
      () => {
        wait(100ms)
        send_sigterm()
      },
    )
    expect reply == "ok 1"
    expect since.exit_codes() == [0]
  })
}

// ## Against the model

type Draws = List<Draw> where it.size <= 12

// Sends one of the model's lines, such as "ann 1 08:00:05 merge a b", and says whether it was
// confirmed. A correction that has overtaken its target isn't.
fn send_line(line: Str) -> Bool {
  words = line.words().list()
  reply = send(words[0], "report {words[1]} 2027-03-01T{words[2]}Z {words[3..].join(" ")}")
  expect reply == "ok {words[1]}" or reply == "retry {words[1]} no_such_report"
  reply.starts_with("ok")
}

test "handhelds end up with the model's board, through late reports, resends and power cuts" (
  draws: Draws,
  seed: u32,
) {
  (lines, facts) = play(draws)
  var arrivals = lines + lines, rng = random.new(seed)
  rng.shuffle(edit arrivals)
  with_server(() => {
    // Dag only watches, and reads one datagram for each `watch`, so his pages pile up and go stale.
    // Eli does the same, but briefly.
    var dag = Handheld {}, eli = Handheld {}, unconfirmed = List<Text>()
    for line in arrivals {
      if not send_line(line) { unconfirmed.push(line) }
      match rng.below(8) {
        0 => {
          power_loss()
          start([])
        }
        1 | 2 => _ = dag.receive(send("dag", "watch {dag.cursor}"))
        3 | 4 => _ = eli.receive(send("eli", "watch {eli.cursor} brief"))
        else => {}
      }
    }

    for line in unconfirmed { expect send_line(line) }

    for page in drain("dag") { _ = dag.receive(page) }

    for page in drain("eli") { _ = eli.receive(page) }

    var ann = Handheld {}
    catch_up(edit ann, "ann")
    catch_up(edit dag, "dag")
    expect ann.shown == model_board(facts) and dag.shown == ann.shown
    catch_up(edit eli, "eli", :brief)
    expect eli.shown == brief_part(ann.shown)
    expect stored_rows("reports").size == lines.size
  })
}
