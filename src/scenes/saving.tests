// A confirmed report is saved once, and kept whatever fails.
import tasks
import server/scenarios {
  power_loss, set_disk_fault, start, stored_rows, udp_connect_to, write_bytes,
}
import ./stage { exchange, one_calf, report, send, token, with_server }

with scenarios

test "a report is confirmed each time it's sent, and saved once" {
  with_server(() => {
    for _ in 0..2 { expect report("ann", 1, 0, one_calf) == "ok 1" }

    expect report("ann", 1, 5, one_calf) == "refused 1 reused"
    expect stored_rows("reports").size == 1
  })
}

test "copies of a report that arrive together are saved once" {
  with_server(() => {
    udp_connect_to("relay", 8090)
    datagram = "{token("ann")} report 1 2027-03-01T08:00:00Z {one_calf}"
    replies =
      simulate(only: [], () => tasks.map(["ann", "relay"], from => exchange(from, datagram)))
    expect replies == ["ok 1", "ok 1"]
    expect stored_rows("reports").size == 1
  })
}

test "a report that can't be saved isn't confirmed, and can be sent again" {
  with_server(() => {
    set_disk_fault(:full)
    expect report("ann", 1, 0, one_calf) == "retry 1 unsaved"
    set_disk_fault(:ok)
    expect report("ann", 1, 0, one_calf) == "ok 1"
  })
}

// The resend has a socket of its own, since the first may still hold the reply to a repeated
// datagram.
fn expect_saved_once(first_reply: Str) {
  if first_reply != "ok 1" {
    udp_connect_to("relay", 8090)
    expect exchange("relay", "{token("ann")} report 1 2027-03-01T08:00:00Z {one_calf}") == "ok 1"
  }

  power_loss()
  start([])
  expect stored_rows("reports").size == 1
}

test "whatever fails, a confirmed report is kept, and a resent one is saved once" {
  with_server(() => expect_saved_once(simulate(() => report("ann", 1, 0, one_calf))))
}

test "a report that's repeated while the disk is full is saved once when it's resent" {
  with_server(() => {
    reply = simulate(
      replay: "disk_full(write, 1), repeated(datagram, 2)",
      () => report("ann", 1, 0, one_calf),
    )
    expect reply == "retry 1 unsaved" and exchange("ann", "") == "retry 1 unsaved"
    expect_saved_once(reply)
  })
}

test "a copy of a report isn't confirmed while the first is still on its way to the disk" {
  with_server(() => {
    udp_connect_to("relay", 8090)
    datagram = "{token("ann")} report 1 2027-03-01T08:00:00Z {one_calf}"
    set_disk_fault(:slow(2s))
    for from in ["ann", "relay"] { expect write_bytes(from, datagram, 500ms).bytes().is_empty() }

    expect exchange("relay", "") == "ok 1"
  })
}

test "a report whose time is finer than a millisecond is known again after a restart" {
  with_server(() => {
    request = "report 1 2027-03-01T08:00:00.123456789Z {one_calf}"
    expect send("ann", request) == "ok 1"
    power_loss()
    start([])
    expect send("ann", request) == "ok 1"
  })
}
