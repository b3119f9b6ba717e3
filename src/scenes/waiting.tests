// Watches that arrive while a confirmed report isn't on the board yet.
import sim
import tasks
import server/scenarios { udp_connect_to, wait, write_bytes }
import /src/forms { Form }
import /src/helpers { Handheld, sample_layout_json }
import ./stage {
  await_push, brief_part, catch_up, drain, exchange, fill_spare_pen, large_layout, one_calf, report,
  send, token, watch, with_layout, with_server,
}

with scenarios

// Sends a report while the server pauses between redraws, so that a `watch` has to wait if it comes
// 40 ms after this is called. Ann's merger of two empty pens changes no line, but starts the pause,
// which lasts 100 ms. An earlier pause has to be over by then.
fn report_during_a_pause(helper: Str, number: Int, minute: Int, event: Str) {
  (_, reply) = tasks.all(
    () => report("ann", 100, 0, "merge gaup-pen corral"),
    () => {
      wait(20ms)
      report(helper, number, minute, event)
    },
  )
  expect reply == "ok {number}"
}

// ## Fresh answers

// Has Cai watch after Bo's report is confirmed and before it's drawn, and returns any reply that
// comes in time.
fn watch_before_redraw(event: Str, cursor: Int, form: Form, patience: Duration) -> Text {
  wait(1s)
  (_, page) = tasks.all(
    () => report_during_a_pause("bo", 1, 1, event),
    () => {
      wait(40ms)
      write_bytes("cai", "{token("cai")} {watch(cursor, form)}", patience).bytes().utf8_lossy()
    },
  )
  page
}

test "a watch isn't answered from a board that lacks a confirmed report" {
  has_watched = each(false, true)
  with_server(() => {
    var cai = Handheld {}
    expect report("ann", 1, 0, "pass north sara-1 calf male 1") == "ok 1"
    if has_watched { catch_up(edit cai, "cai") }

    _ = cai.receive(watch_before_redraw("pass north gaup-1 calf male 1", cai.cursor, :whole, 3s))
    expect cai.shown["pen sara-pen"] == "1 disputed"
  })
}

test "a handheld that's partway through its pages waits for a redraw only if it starts again" {
  starts_again = each(false, true)
  with_server(() => {
    fill_spare_pen()
    var cai = Handheld {}
    expect cai.receive(send("cai", "watch 0"))

    page = watch_before_redraw(one_calf, if starts_again { 0 } else { cai.cursor }, :whole, 30ms)
    expect page.is_empty() == starts_again
  })
}

test "a watch that is brief, or follows a brief one, waits for every confirmed report" {
  earlier: Form? = each(none, :whole, :brief)
  form: Form = if earlier is some(:brief) { each(:brief, :whole) } else { :brief }
  layout = each(copy sample_layout_json, large_layout())
  with_layout(layout, () => {
    var cai = Handheld {}
    expect report("ann", 1, 0, "pass north sara-1 calf male 1") == "ok 1"

    // With the large layout, this leaves the handheld partway through its pages.
    if earlier is some(its_form) { _ = cai.receive(send("cai", watch(0, its_form))) }

    expect watch_before_redraw("pass north gaup-1 calf male 1", cai.cursor, form, 30ms) == ""
    if cai.receive(exchange("cai", "")) { catch_up(edit cai, "cai", form) }
    expect cai.shown["pen sara-pen"] == "1 disputed"
  })
}

// ## Watches that cross

// Has Dag watch from a port after a delay, and returns all the pages that come to it.
fn watch_after(delay: Duration, port: Str, form: Form) -> List<Text> {
  wait(delay)
  drain(port, "{token("dag")} {watch(0, form)}")
}

// Work takes no time here, so one report stands for each helper's 2,000, and it's the pause that
// makes the first `watch` wait.
test "of two watches from different ports, the later is pushed the next change" {
  gap = each(1ms, 50ms, 200ms)
  with_server(() => {
    udp_connect_to("relay", 8090)
    expect report("ann", 1, 0, "pass in sara-1 calf male 2000") == "ok 1"
    for helper in ["bo", "cai"] {
      expect report(helper, 1, 1, "pass north sara-1 calf male 2000") == "ok 1"
    }

    expect report("eli", 1, 10, "shift in eli") == "ok 1"
    expect report("eli", 2, 10, "shift north eli") == "ok 2"
    wait(1s)
    (_, old_port, new_port) = simulate(only: [], () => {
      sim.set_max_delay(0ms)  // This keeps the two in order on their way to the server.
      tasks.all(
        () => report_during_a_pause("eli", 3, 11, one_calf),
        () => watch_after(40ms, "dag", :whole),
        () => watch_after(40ms + gap, "relay", :brief),
      )
    })

    expect old_port.size == 1 and new_port.size == 1

    var dag = Handheld {}
    _ = dag.receive_last(new_port[0])
    expect report("eli", 4, 12, "pass north gaup-1 calf male 1") == "ok 4"
    expect dag.receive_last(exchange("relay", "")) == ["pen sara-pen = 2001 mixed"]
    expect exchange("dag", "") == ""
  })
}

test "nothing is pushed to the old port while a watch from a new one waits for its answer" {
  with_server(() => {
    udp_connect_to("relay", 8090)
    var old_port = Handheld {}
    catch_up(edit old_port, "dag")
    wait(1s)
    (_, pages) = tasks.all(
      () => report_during_a_pause("eli", 3, 11, one_calf),
      () => watch_after(40ms, "relay", :brief),
    )
    expect pages.size == 1 and pages[0].lines().has("total = 1")
    expect exchange("dag", "") == ""
  })
}

type Pause = Int where 1 <= it <= 120

// Each comes this many milliseconds after the one before, and from a port of its own.
data Watch { pause: Pause, form: Form }
type Watches = List<Watch> where 1 <= it.size <= 4

test "every watch is answered, and changes are pushed just where and as the last one asked" (
  watches: Watches,
) {
  with_server(() => {
    for i in 0..watches.size { udp_connect_to("port-{i}", 8090) }

    wait(1s)
    (_, replies) = simulate(only: [], () => {
      sim.set_max_delay(0ms)
      tasks.all(
        () => report_during_a_pause("eli", 3, 11, one_calf),
        () => tasks.map_index(
          watches.size,
          i => watch_after(
            40ms + 1ms * watches[..i + 1].sum(each => Int(each.pause)),
            "port-{i}",
            watches[i].form,
          ),
        ),
      )
    })

    expect replies.all(pages => pages.size == 1)

    expect report("ann", 1, 12, "pass north gaup-1 calf male 1") == "ok 1"
    last = watches.size - 1
    for i in 0..last { expect exchange("port-{i}", "") == "" }

    var dag = Handheld {}, ann = Handheld {}
    _ = dag.receive_last(replies[last][0])
    await_push(edit dag, "port-{last}")
    catch_up(edit ann, "ann")
    expect dag.shown == if watches[last].form is :brief { brief_part(ann.shown) } else { ann.shown }
  })
}
