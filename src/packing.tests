import random
import ./catalog
import ./lateness
import ./samples { announce, start }
import ./shipments
import ./terms { Checksum }

// Six pieces of 10 bytes, and a drive for four of them, which a plan has only begun to fill.
fn half_planned() -> State {
  var state = State {}
  announce(edit state, "trex", 1h, List.filled(6, 10))
  offer(edit state, "van", 40, 15)
  expect not plan_batch(edit state, Progress {}, 1, start, batch_size: 3).is_done
  state
}

fn on_wire(state: State, now: Moment) -> List<Int> {
  routes.wire_queue(state, now, none, 9).map(piece => piece.id.index)
}

test "a plan that's cut short and forgotten doesn't strand its pieces" {
  expect on_wire(half_planned(), start) == [0, 3, 4, 5]
  expect on_wire(half_planned(), start + 1m).sorted() == [0, 1, 2, 3, 4, 5]
}

test "a drive that's still being packed can be offered again" {
  var state = half_planned()
  offer(edit state, "van", 40, 15)
  expect state.drive("van") == half_planned().drive("van")
}

test "the next plan finishes it, however much later" {
  var state = half_planned()
  now = start + each(0s, 24h)
  expect plan_batch(edit state, Progress {}, 1, now).is_done

  // Once the drive is overdue, piece 1 is first on the wire, which brings it sooner.
  expect on_wire(state, now) == if now == start { [0, 5] } else { [1, 4, 5] }
  expect state.drive("van").stage == :packed and state.drive("van").load == 40
}

test "the next plan doesn't take an urgent piece off the wire for a drive that would be late" {
  var state = half_planned()
  now = start + 1h - 12s  // The wire needs 10 seconds for piece 1, and the drive needs 15.
  expect on_wire(state, now) == [1, 2, 0, 3, 4, 5]

  plan = plan_batch(edit state, Progress {}, 1, now)
  expect on_wire(state, now) == [1, 4, 5]
  expect (plan.by_drive, plan.by_wire, lateness.count(state, 1, now)) == (3, 3, 5)
}

test "a piece that goes back to a drive that already lists it takes no more room there" {
  var state = half_planned()
  now = start + 1m
  expect not plan_batch(edit state, Progress {}, 1, now, batch_size: 1).is_done

  // Piece 1 was left on the wire, but now the wire has something more urgent to carry.
  announce(edit state, "dodo", now - start, [99])
  expect plan_batch(edit state, Progress {}, 1, now).is_done
  expect state.pieces_of("trex")[1].place == :drive("van")
  expect state.drive("van").load == 10 * state.cargo.size()
}

fn minutes(count: Int) -> Duration { Duration.from_seconds(60 * count) }

// Announces a scan, offers a drive, gives news of one, or makes the first few batches of a plan.
fn take_any_step(edit state: State, step: Int, now: Moment, edit rng: random.Rng) {
  match rng.below(10) {
    0..=1 => {
      checksums = List.filled_by(1 + rng.below(6), _ => {
        Checksum { size: 60 * (1 + rng.below(3)), sha256: [0; 32] }
      })

      catalog.announce(
        edit state,
        "s{rng.below(4)}",
        step + 1,
        now + minutes(rng.below(9)),
        checksums,
      )
    }
    2..=3 => offer(edit state, "d{step}", 60 * (1 + rng.below(12)), 60 * (1 + rng.below(4)))
    4 => if rng.choice(state.drives.all().keys()) is some(name) {
      shipments.record(edit state, name, :closed, now)
    }
    5..=6 => {
      sent = state.drives.all().keys().filter(name => state.drive(name).stage is :packed | :shipped)
      if rng.choice(sent) is some(name) {
        shipments.record(edit state, name, if rng.below(3) > 0 { :shipped } else { :arrived }, now)
      }
    }
    else => {
      var plan = Progress {}
      for _ in 0..1 + rng.below(3) {
        if not plan.is_done {
          plan = plan_batch(edit state, plan, 1, now, 1 + rng.below(3))
        }
      }
    }
  }
}

// Plans to the end, and judges the plan by the routes that it leaves. The wire carries a byte a
// second.
fn check_whole_plan(take state: State, now: Moment, batch_size: PageSize) {
  waiting = routes.wire_queue(state, now, none, 99)
  var plan = Progress {}
  while not plan.is_done { plan = plan_batch(edit state, plan, 1, now, batch_size) }

  var wire_seconds = 0, by_drive = 0, by_wire = 0, late = 0
  for piece in waiting {
    var seconds = wire_seconds + piece.checksum.size
    if routes.route(state, state.piece(piece.id), now) is :drive(name) {
      expect state.drive(name).stage == :packed and state.drive(name).courier <= seconds
      seconds = state.drive(name).courier
      by_drive += 1
    } else {
      wire_seconds = seconds
      by_wire += 1
    }

    if now + Duration.from_seconds(seconds) > piece.due { late += 1 }
  }

  for piece in state.pieces.all().values() {
    if waiting.any(routed => routed.id == piece.id) { continue }
    :drive(name) = routes.route(state, piece, now) else panic("it would have been waiting")
    drive = state.drive(name)
    arrival = match drive.stage {
      :shipped => drive.deadline else panic("it's expected")
      :delivered => now
      else => now + Duration.from_seconds(drive.courier)
    }

    if arrival > piece.due { late += 1 }
  }

  expect (plan.by_drive, plan.by_wire, lateness.count(state, 1, now, batch_size))
    == (by_drive, by_wire, late)
  expect routes.wire_queue(state, now, none, 99).size == by_wire
}

test "however earlier plans ended, a plan counts every piece once, and delays none" (seed: u64) {
  var rng = random.new(seed), state = State {}, now = start
  for step in 0..30 {
    take_any_step(edit state, step, now, edit rng)
    now += minutes(rng.below(4))
    check_whole_plan(copy state, now, 1 + rng.below(5))
  }
}
