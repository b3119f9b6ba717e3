// Handhelds that watch the whole board.
import tasks
import server/scenarios { power_loss, start, wait }
import /src/helpers { Handheld }
import ./stage {
  await_push, catch_up, exchange, fill_spare_pen, follow_pushes, one_calf, report, send,
  with_server,
}

with scenarios

test "each watcher is sent a late report's effect, and nothing for a resent one" {
  with_server(() => {
    expect report("ann", 2, 10, "pass east sara-1 calf male 2") == "ok 2"
    expect report("ann", 3, 20, "merge sara-spare sara-pen") == "ok 3"
    var bo = Handheld {}, cai = Handheld {}
    catch_up(edit bo, "bo")
    catch_up(edit cai, "cai")
    expect bo.shown["pen sara-pen"] == "2 ready"

    expect report("ann", 1, 5, "pass east gaup-1 calf male 1") == "ok 1"
    await_push(edit bo, "bo")
    await_push(edit cai, "cai")
    expect bo.shown["pen sara-pen"] == "3 mixed" and bo.shown == cai.shown

    expect report("ann", 1, 5, "pass east gaup-1 calf male 1") == "ok 1"
    expect exchange("bo", "") == ""
  })
}

test "a dispute is shown until a correction settles it" {
  with_server(() => {
    var cai = Handheld {}
    expect report("ann", 1, 0, "pass north sara-1 calf male 1") == "ok 1"
    expect report("bo", 1, 0, "pass north gaup-1 calf male 1") == "ok 1"
    catch_up(edit cai, "cai")
    expect cai.shown["pen sara-pen"] == "1 disputed"
    expect cai.shown["differs north first gaup-1 calf male bo"] == "1"

    expect report("bo", 2, 9, "fix bo 1 2027-03-01T08:00:00Z pass north sara-1 calf male 1")
      == "ok 2"
    await_push(edit cai, "cai")
    expect cai.shown["pen sara-pen"] == "1 ready"
    expect not cai.shown.any((key, _) => key.starts_with("differs"))
  })
}

test "a handheld that missed a page ignores the next, and catches up when it asks" {
  with_server(() => {
    var bo = Handheld {}
    catch_up(edit bo, "bo")
    expect report("ann", 1, 0, "pass north gaup-1 calf male 1") == "ok 1"
    _lost = exchange("bo", "")
    expect report("ann", 2, 1, one_calf) == "ok 2"
    await_push(edit bo, "bo")
    expect bo.shown["total"] == "0"

    catch_up(edit bo, "bo")
    expect bo.shown["total"] == "1" and bo.shown["pen sara-pen"] == "1 mixed"
  })
}

test "a handheld that has gone quiet is sent nothing" {
  with_server(() => {
    expect send("bo", "watch 0").starts_with("board 0 ")
    wait(31s)
    expect report("ann", 1, 0, one_calf) == "ok 1"
    expect exchange("bo", "") == ""
  })
}

test "after a restart, a handheld's old copy is replaced by a board of several pages" {
  with_server(() => {
    var bo = Handheld {}
    expect report("ann", 1, 0, one_calf) == "ok 1"
    catch_up(edit bo, "bo")
    power_loss()
    start([])

    expect report("ann", 2, 1, "void ann 1") == "ok 2"
    for number in 3..63 {
      expect report("ann", number, 2, "pass in mark-{number} calf male 1") == "ok {number}"
    }

    catch_up(edit bo, "bo")
    expect bo.shown["total"] == "60"
    expect bo.shown.count((key, _) => key.starts_with("holds")) == 60
  })
}

test "helpers who report and watch at the same time end up with the same board" {
  with_server(() => {
    (replies, first_page) = simulate(
      only: [],
      () => tasks.all(
        () => tasks.map(["ann", "bo"], helper => report(helper, 1, 0, one_calf)),
        () => send("cai", "watch 0"),
      ),
    )
    expect replies == ["ok 1", "ok 1"]

    cai = follow_pushes("cai", first_page)
    var ann = Handheld {}
    catch_up(edit ann, "ann")
    expect cai.shown == ann.shown
    expect ann.shown["total"] == "1" and ann.shown["tally in first bo"] == "1 compared"
  })
}

test "a change of several pages is pushed one page at a time, and isn't shown until it's whole" {
  with_server(() => {
    fill_spare_pen()
    var bo = Handheld {}
    catch_up(edit bo, "bo")
    expect report("ann", 41, 1, "merge sara-spare sara-pen") == "ok 41"
    expect bo.receive(exchange("bo", ""))
    expect bo.shown["pen sara-pen"] == "0 empty"

    expect report("ann", 42, 2, one_calf) == "ok 42"
    expect exchange("bo", "") == ""
    catch_up(edit bo, "bo")
    expect bo.shown["pen sara-pen"] == "40 mixed" and bo.shown["total"] == "1"
  })
}

test "a watch keeps the changes coming for nearly all of its 30 seconds" {
  with_server(() => {
    var bo = Handheld {}
    catch_up(edit bo, "bo")
    wait(29s)
    expect report("ann", 1, 0, one_calf) == "ok 1"
    await_push(edit bo, "bo")
    expect bo.shown["total"] == "1"
  })
}

test "a cursor from before a restart isn't taken for one of the new feed's" {
  with_server(() => {
    var bo = Handheld {}
    catch_up(edit bo, "bo")
    power_loss()
    start([])
    expect send("bo", "watch {bo.cursor}").lines()[1] == "clear"
  })
}
