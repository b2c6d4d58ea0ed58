import ./packing { Progress }
import ./samples { announce, start }
import ./shipments

// One piece is on the wire, and one on each of two drives whose couriers take a minute.
fn split_three_ways(due: Duration) -> State {
  var state = State {}
  announce(edit state, "moa", due, [60, 2000, 1000])
  packing.offer(edit state, "bike", 1000, 60)
  packing.offer(edit state, "van", 2000, 60)
  expect packing.plan_batch(edit state, Progress {}, 1, start).by_drive == 2
  state
}

fn only_outlook(state: State, rate: WireRate, now: Duration) -> Outlook {
  [outlook] = page(state, rate, start + now, 9, none) else panic("there's one specimen")
  outlook
}

test "a tie goes to the wire, and then to the first drive by name" {
  state = split_three_ways(1h)
  expect only_outlook(state, 1, 0s) is Outlook { seconds: 60, bytes: 3060, drive: none, .. }
  expect only_outlook(state, 2, 0s) is Outlook { seconds: 60, drive: some("bike"), .. }
}

test "drives that arrive within the same second aren't tied" {
  var state = split_three_ways(1h)
  shipments.record(edit state, "bike", :shipped, start + 100ms)
  shipments.record(edit state, "van", :shipped, start + 200ms)
  expect only_outlook(state, 2, 500ms) is Outlook { seconds: 60, drive: some("van"), .. }
  expect only_outlook(state, 1, 500ms) is Outlook { seconds: 60, drive: none, .. }
}

test "lateness goes by the exact time, and not by the rounded seconds" {
  (due, is_late) = each((60.2s, false), (60.2s - 1us, true))
  var state = split_three_ways(due)
  for drive in state.drives.all().keys() {
    shipments.record(edit state, drive, :shipped, start + 200ms)
  }

  outlook = only_outlook(state, 1000, 500ms)
  expect outlook.seconds == 60 and outlook.is_late == is_late
}

test "the seconds are exact even if the wire needs longer than the calendar lasts" {
  var state = State {}
  announce(edit state, "trex", 24h * 365 * 8000, List.filled(2000, 1 << 30))
  outlook = only_outlook(state, 1, 0s)
  expect outlook.seconds == 2000 << 30 and outlook.is_late
}
