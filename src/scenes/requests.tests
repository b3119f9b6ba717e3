// What the server takes, refuses and ignores, and how it lists the reports.
import server/scenarios { power_loss, start, stored_rows, wait, write_bytes }
import ./stage { exchange, one_calf, report, send, token, with_server }

with scenarios

test "a datagram without a valid token gets no reply and changes nothing" {
  with_server(() => {
    request = "report 1 2027-03-01T08:00:00Z {one_calf}"
    for datagram in [" ", request, "{token("eve")} {request}"] {
      expect exchange("ann", datagram) == ""
    }

    expect stored_rows("reports").is_empty()
  })
}

test "a datagram that's too long or isn't UTF-8 is dropped, and not saved as something else" {
  with_server(() => {
    opening = "{token("ann")} report 1 2027-03-01T08:00:00Z"
    garbled = concat(["{opening} pass in sara", [0xE1], " calf male 1"])
    expect write_bytes("ann", garbled, 3s).bytes().is_empty()
    expect exchange("ann", "{opening} {one_calf}".pad_end(513)) == ""
    expect exchange("ann", "{opening} {one_calf}".pad_end(512)) == "ok 1"
  })
}

test "a handheld is told what the server can't read" {
  with_server(() => {
    for request in ["", "hello", "report 0", "report x"] {
      expect send("ann", request) == "unknown"
    }

    for event in ["", "pass in sara-1 calf male 0", "pass in sara-1 old male 1", "{one_calf} 1"] {
      expect report("ann", 1, 0, event) == "refused 1 malformed"
    }

    expect send("ann", "report 1 noon {one_calf}") == "refused 1 malformed"
    expect send("ann", "report 1 9999-12-31T23:59:59Z {one_calf}") == "retry 1 future"
  })
}

test "a report from ahead of the server's clock is retried, and is saved once its time has come" {
  with_server(() => {
    request = "report 1 2027-03-01T09:10:00Z {one_calf}"
    expect send("ann", request) == "retry 1 future"
    expect stored_rows("reports").is_empty()

    wait(6m)
    expect send("ann", request) == "ok 1"
  })
}

test "a report whose time is put right under the same number shuts out its delayed copy" {
  delay = each(0s, 1h)
  with_server(() => {
    ahead = "report 1 2027-03-01T10:00:00Z {one_calf}"
    expect send("ann", ahead) == "retry 1 future"
    expect send("bo", "watch 0").lines().has("total = 0")

    expect report("ann", 1, 0, one_calf) == "ok 1"
    wait(delay)
    expect send("ann", ahead) == "refused 1 reused"
    expect send("cai", "watch 0").lines().has("total = 1")
  })
}

test "a report has to name the layout's gates and pens, but may have any earmark" {
  with_server(() => {
    expect report("ann", 1, 0, "pass west sara-1 calf male 1") == "refused 1 no_such_gate"
    expect report("ann", 1, 0, "shift west ann") == "refused 1 no_such_gate"
    expect report("ann", 1, 0, "merge corral outside") == "refused 1 no_such_pen"
    expect report("ann", 1, 0, "merge outside corral") == "refused 1 no_such_pen"
    expect report("ann", 1, 0, "merge corral corral") == "refused 1 malformed"
    expect report("ann", 1, 0, "pass in Áilu-7 calf male 1") == "ok 1"
  })
}

test "a recount and its parts are checked, resent and listed like other reports" {
  with_server(() => {
    part = "part 2 sara-1 calf male 5"
    for _ in 0..2 { expect report("cai", 1, 30, part) == "ok 1" }

    expect report("cai", 2, 10, "recount outside 1") == "refused 2 no_such_pen"
    expect report("cai", 2, 10, "recount corral 100001") == "refused 2 malformed"
    expect report("cai", 2, 30, "part 1 sara-1 calf male 0") == "refused 2 malformed"
    expect send("cai", "report 2 2027-03-01T10:00:00Z {part}") == "retry 2 future"
    for _ in 0..2 { expect report("cai", 2, 10, "recount corral 5") == "ok 2" }

    expect report("cai", 2, 10, "recount corral 6") == "refused 2 reused"
    expect report("bo", 1, 30, "fix cai 2 2027-03-01T08:10:00Z recount west 5")
      == "refused 1 no_such_pen"
    power_loss()
    start([])
    expect send("bo", "list cai 1") == """
      reports cai 1 end
      1 2027-03-01T08:30:00.000Z part 2 sara-1 calf male 5
      2 2027-03-01T08:10:00.000Z recount corral 5
      """
  })
}

test "a fix is checked as a new report would be, and is retried until its target arrives" {
  with_server(() => {
    fix = "fix ann 1 2027-03-01T08:00:00Z {one_calf}"
    expect report("bo", 1, 30, fix) == "retry 1 no_such_report"
    expect report("ann", 1, 0, one_calf) == "ok 1"
    expect report("bo", 1, 30, fix.replace(" in ", " west ")) == "refused 1 no_such_gate"
    expect report("bo", 1, 30, fix.replace("2027", "2028")) == "retry 1 future"
    expect report("bo", 1, 30, fix) == "ok 1"
  })
}

test "any helper can list another's reports, to find the one to correct" {
  with_server(() => {
    for number in [1, 2, 10] {
      expect report("ann", number, number, one_calf) == "ok {number}"
    }

    expect report("bo", 1, 30, "void ann 2") == "ok 1"
    expect send("cai", "list ann 2") == """
      reports ann 2 end
      2 2027-03-01T08:02:00.000Z pass in sara-1 calf male 1
      10 2027-03-01T08:10:00.000Z pass in sara-1 calf male 1
      """
    expect send("cai", "list bo 1") == "reports bo 1 end\n1 2027-03-01T08:30:00.000Z void ann 2"
    expect send("cai", "list cai 1") == "reports cai 1 end"
  })
}

test "a long list of reports comes a page at a time" {
  with_server(() => {
    for number in 1..=30 { expect report("ann", number, 0, one_calf) == "ok {number}" }

    lines = List.filled_by(30, i => "{i + 1} 2027-03-01T08:00:00.000Z {one_calf}")
    expect send("bo", "list ann 1") == "reports ann 1 more\n{lines[..20].join("\n")}"
    expect send("bo", "list ann 21") == "reports ann 21 end\n{lines[20..].join("\n")}"
  })
}
