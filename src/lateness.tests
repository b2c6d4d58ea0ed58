import ./packing { Progress }
import ./protocol { DriveNews }
import ./samples { announce, start }
import ./shipments

// One piece of 1,000 bytes, packed at the start on a drive whose courier takes a minute.
fn packed(due: Duration) -> State {
  var state = State {}
  announce(edit state, "moa", due, [1000])
  packing.offer(edit state, "bike", 1000, 60)
  expect packing.plan_batch(edit state, Progress {}, 1, start).by_drive == 1
  state
}

test "a piece that's expected at its due date is on time, and a moment later it isn't" {
  // The news comes after 10 seconds. An overdue or closed drive's piece is judged on the wire.
  cases: List<(DriveNews?, Duration, Duration)> = [
    (none, 30s, 90s),
    (none, 60s, 120s),
    (none, 61s, 1061s),
    (:shipped, 30s, 70s),
    (:shipped, 70s, 70s),
    (:shipped, 71s, 1071s),
    (:arrived, 30s, 30s),
    (:arrived, 25h, 25h + 1000s),
    (:closed, 30s, 1030s),
  ]

  for (news, now, expected) in cases {
    for (due, late) in [(expected, 0), (expected - 1us, 1)] {
      var state = packed(due)
      if news is some(told) { shipments.record(edit state, "bike", told, start + 10s) }
      expect count(state, 1, start + now) == late
    }
  }
}

test "a wire that needs longer than the calendar lasts is late" {
  var state = State {}
  announce(edit state, "trex", Duration.from_seconds(1 << 30), List.filled(1000, 1 << 30))
  expect count(state, 1, start) == 999
}
