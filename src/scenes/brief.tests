// Handhelds that watch just the total and the pens.
import tasks
import server/scenarios { power_loss, start, udp_connect_to }
import /src/helpers { Handheld }
import ./stage {
  await_push, brief_part, catch_up, exchange, follow_pushes, large_layout, one_calf, report, send,
  token, with_layout, with_server,
}

with scenarios

const first_brief_page: List<Text> = [
  "clear",
  "pen corral = 6 working",
  "pen gaup-pen = 0 empty",
  "pen sara-pen = 4 disputed",
  "pen sara-spare = 0 empty",
  "total = 10",
]

// Ann and Bo differ about the Sara pen, and Dag watches briefly. Returns his handheld.
fn start_watching_briefly() -> Handheld {
  expect report("cai", 1, 0, "pass in sara-1 calf male 10") == "ok 1"
  expect report("ann", 1, 1, "pass north sara-1 calf male 4") == "ok 1"
  expect report("bo", 1, 1, "pass north sara-1 calf male 3") == "ok 1"
  var dag = Handheld {}
  expect dag.receive_last(send("dag", "watch 0 brief")) == first_brief_page
  dag
}

test "a brief watch gets just the total and the pens, and then nothing new" {
  with_server(() => {
    var dag = start_watching_briefly()
    expect dag.receive_last(send("dag", "watch {dag.cursor} brief")) == []
  })
}

test "a brief watcher is pushed just the pen that changed" {
  with_server(() => {
    var dag = start_watching_briefly()
    expect report("bo", 2, 2, "pass north sara-1 calf male 1") == "ok 2"
    expect dag.receive_last(exchange("dag", "")) == ["pen sara-pen = 4 ready"]
  })
}

test "a brief watcher is pushed nothing until one of its own lines changes" {
  with_server(() => {
    var dag = start_watching_briefly(), ann = Handheld {}
    catch_up(edit ann, "ann")
    expect ann.shown["tally north first bo"] == "3 compared"

    expect report("bo", 2, 2, "pass north sara-2 adult female 1") == "ok 2"
    expect ann.receive_last(exchange("ann", ""))
      == ["differs north first sara-2 adult female bo = 1", "tally north first bo = 4 compared"]
    expect exchange("dag", "") == ""

    expect report("cai", 2, 3, one_calf) == "ok 2"
    expect dag.receive_last(exchange("dag", "")) == ["pen corral = 7 working", "total = 11"]
  })
}

test "a brief watcher is sent what a recount found, and its removal" {
  with_server(() => {
    var dag = start_watching_briefly()
    expect report("cai", 2, 10, "recount sara-pen 5") == "ok 2"
    expect exchange("dag", "") == ""
    expect report("cai", 3, 10, "part 2 sara-1 calf male 5") == "ok 3"
    expect dag.receive_last(exchange("dag", "")) == ["found = 1", "pen sara-pen = 5 ready"]

    expect report("cai", 4, 30, "void cai 2") == "ok 4"
    expect dag.receive_last(exchange("dag", "")) == ["found = none", "pen sara-pen = 4 disputed"]
  })
}

test "after a restart, a brief watcher's old copy is replaced" {
  with_server(() => {
    var dag = start_watching_briefly()
    power_loss()
    start([])
    expect dag.receive_last(send("dag", "watch {dag.cursor} brief")) == first_brief_page
  })
}

test "the lines that a brief watch leaves out take no pages" {
  with_server(() => {
    for number in 1..=500 {
      expect report("cai", number, 0, "pass in m{number} calf male 1") == "ok {number}"
    }

    var dag = Handheld {}
    expect dag.receive_last(send("dag", "watch 0 brief")) == [
      "clear",
      "pen corral = 500 working",
      "pen gaup-pen = 0 empty",
      "pen sara-pen = 0 empty",
      "pen sara-spare = 0 empty",
      "total = 500",
    ]
  })
}

test "a brief watch of many pens takes several pages" {
  with_layout(large_layout(), () => {
    var dag = Handheld {}
    expect dag.receive(send("dag", "watch 0 brief"))

    catch_up(edit dag, "dag", :brief)
    expect dag.shown["total"] == "0" and dag.shown.size == 105
    expect dag.shown.count((key, _) => key.starts_with("pen ")) == 104
  })
}

test "a watch may have no other word after its cursor" {
  request = each("watch brief", "watch 0 short", "watch 0 brief brief", "watch 0 whole")
  with_server(() => { expect send("dag", request) == "unknown" })
}

test "a handheld that changes form and keeps its cursor has just the lines of the new form" {
  with_server(() => {
    var dag = start_watching_briefly(), ann = Handheld {}
    catch_up(edit ann, "ann")
    catch_up(edit dag, "dag")
    expect dag.shown == ann.shown

    expect report("bo", 2, 2, "pass north sara-2 adult female 1") == "ok 2"
    await_push(edit dag, "dag")
    expect dag.shown["tally north first bo"] == "4 compared"

    expect dag.receive_last(send("dag", "watch {dag.cursor} brief")) == first_brief_page
    expect report("cai", 2, 3, one_calf) == "ok 2"
    expect dag.receive_last(exchange("dag", "")) == ["pen corral = 7 working", "total = 11"]
  })
}

test "a brief watch from a new address stops the pushes to the old one" {
  with_server(() => {
    udp_connect_to("relay", 8090)
    var old_port = Handheld {}, new_port = Handheld {}
    catch_up(edit old_port, "dag")
    _ = new_port.receive_last(exchange("relay", "{token("dag")} watch 0 brief"))
    expect report("cai", 1, 0, one_calf) == "ok 1"
    expect new_port.receive_last(exchange("relay", "")) == ["pen corral = 1 working", "total = 1"]
    expect exchange("dag", "") == ""
  })
}

test "helpers who report, watch and watch briefly at the same time are each sent their own form" {
  with_server(() => {
    (replies, brief_page, whole_page) = simulate(
      only: [],
      () => tasks.all(
        () => tasks.map(["ann", "bo"], helper => report(helper, 1, 0, one_calf)),
        () => send("dag", "watch 0 brief"),
        () => send("cai", "watch 0"),
      ),
    )
    expect replies == ["ok 1", "ok 1"]

    whole = follow_pushes("cai", whole_page).shown
    expect whole["total"] == "1" and whole["tally in first bo"] == "1 compared"
    expect follow_pushes("dag", brief_page).shown == brief_part(whole)
  })
}
