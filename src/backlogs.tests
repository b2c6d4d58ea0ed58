import ./packing { Progress }
import ./routes
import ./samples { announce, start }
import ./shipments

test "among equal due dates, one specimen's redirected piece goes ahead of another's planned one" {
  var state = State {}
  announce(edit state, "ammonite", 2h, [1000, 2])
  announce(edit state, "bison", 2h, [1000, 20])
  announce(edit state, "coral", 2h, [1000])
  packing.offer(edit state, "van", 3000, 60)
  expect packing.plan_batch(edit state, Progress {}, 1, start).by_drive == 3
  announce(edit state, "trex", 1h, [300])

  expect survey(state, start).map(backlog => (backlog.specimen, backlog.wire_end))
    == [("trex", 300), ("ammonite", 302), ("bison", 322), ("coral", 300)]

  shipments.record(edit state, "van", :closed, start)
  expect routes.wire_queue(state, start, none, 9).map(piece => piece.checksum.size)
    == [300, 1000, 1000, 1000, 2, 20]
  expect survey(state, start).map(backlog => backlog.wire_end) == [300, 3302, 3322, 3300]
}

test "a piece is stranded only while its drive is expected, and after the due date" {
  var state = State {}
  announce(edit state, "moa", 90s, [1000])
  packing.offer(edit state, "bike", 1000, 60)
  expect packing.plan_batch(edit state, Progress {}, 1, start).by_drive == 1

  (now, stranded, redirected) =
    each((30s, 0, 0), (30s + 1us, 1000, 0), (60s, 1000, 0), (60s + 1us, 0, 1000))
  expect survey(state, start + now) is [moa]
    and (moa.stranded, moa.redirected, moa.planned) == (stranded, redirected, 0)
}

test "the wire's last second counts only if all of it is before the due date" {
  var state = State {}
  announce(edit state, "moa", 10s, [91])
  moa = survey(state, start)[0]
  expect moa.slack(10, start) == 9 and not moa.is_late(10, start)
  expect moa.slack(10, start + 1us) == -1 and moa.is_late(10, start + 1us)
}

test "the largest rate and the furthest due dates don't overflow" {
  var state = State {}
  announce(edit state, "early", -24h * 365 * 1970, [1 << 30])
  announce(edit state, "patient", 24h * 365 * 8030, [1 << 30])
  expect survey(state, start).map(backlog => backlog.is_late(100_000_000_000, start))
    == [true, false]
}
