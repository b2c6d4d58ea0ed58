import ./catalog
import ./terms { Checksum }

const start = Moment.epoch()

// Six pieces of 10 bytes, and a drive for four of them, which a plan has only begun to fill.
fn half_planned() -> State {
  var state = State {}
  checksums = List.filled(6, Checksum { size: 10, sha256: [0; 32] })
  catalog.announce(edit state, "trex", 1, start + 1h, checksums)
  offer(edit state, "van", 40, 15)
  expect not plan_batch(edit state, Progress {}, 1, start, batch_size: 3).is_done
  state
}

fn on_wire(state: State, now: Moment) -> List<Int> {
  routes.wire_queue(state, now, none, 9).map(piece => piece.id.index)
}

test "a plan that's cut short and forgotten doesn't strand its pieces" {
  expect on_wire(half_planned(), start) == [0, 3, 4, 5]
  expect on_wire(half_planned(), start + 1m).sorted() == [0, 1, 2, 3, 4, 5]
}

test "the next plan finishes it, however much later" {
  var state = half_planned()
  now = start + each(0s, 24h)
  expect plan_batch(edit state, Progress {}, 1, now).is_done
  expect on_wire(state, now) == [0, 5]
  expect state.drive("van").stage == :packed and state.drive("van").load == 40
}

test "the next plan doesn't take an urgent piece off the wire for a drive that would be late" {
  var state = half_planned()
  now = start + 1h - 12s  // The wire needs 10 seconds for piece 1, and the drive needs 15.
  expect on_wire(state, now) == [1, 2, 0, 3, 4, 5]

  plan = plan_batch(edit state, Progress {}, 1, now)
  expect on_wire(state, now) == [1, 4, 5]
  expect (plan.by_drive, plan.by_wire, plan.late) == (3, 3, 5)
}
