// Judges each batch of a rescue by the harm that it could do, while other clients act between them.
// Lateness comes from the queue that NEXT lists, and not from the backlogs.
import random
import sha256
import ./catalog
import ./disks
import ./forecast
import ./packing { Progress }
import ./rescue { Tally, rescue_batch }
import ./routes
import ./shipments
import ./state { State }
import ./terms { Checksum, Name, PieceId, WireRate }

with Fs, Disk, FileInfo, FileControl = disks.with_empty_archive()

fn zeros(size: Size) -> List<u8> { List.filled(size, u8(0)) }

fn stranded_ids(state: State, now: Moment) -> List<PieceId> {
  state.pieces.all().values().filter_map(piece => {
    :drive(name) = routes.route(state, piece, now) else return none
    if (try state.drive(name).expected_at(now)) > piece.due { piece.id } else { none }
  })
}

fn late_specimens(state: State, rate: WireRate, now: Moment) -> Set<Name> {
  var late = Set.of(stranded_ids(state, now).map(id => id.specimen)), bytes = 0
  for piece in routes.wire_queue(state, now, none, 999) {
    bytes += piece.checksum.size
    if now + Duration.from_seconds(bytes.ceil_div(rate)) > piece.due { late.add(piece.id.specimen) }
  }

  late
}

// Announces a scan, plans all or part of the queue onto a new drive, uploads, or gives news of a
// drive.
fn act_as_another_client(edit state: State, step: Int, now: Moment, edit rng: random.Rng) {
  match rng.below(8) {
    0..=3 => {
      sizes = List.filled_by(1 + rng.below(4), _ => 1 + rng.below(60))
      checksums = sizes.map(size => Checksum { size, sha256: sha256.sha256(zeros(size)) })
      due = now.round_down(20s) + 20s * (1 + rng.below(3))
      catalog.announce(edit state, "s{rng.below(9)}", step + 1, due, checksums)
    }
    4..=5 => {
      packing.offer(edit state, "d{step}", 1 + rng.below(300), 1 + rng.below(90))
      _ = packing.plan_batch(edit state, Progress {}, 1, now, 1 + rng.below(40))
    }
    6 => if routes.wire_queue(state, now, none, 1) is [piece] {
      verified = disks.save(piece.id, piece.checksum, zeros(piece.checksum.size))
      _ = disks.receive(edit state, verified, now)
    }
    else => if rng.choice(state.drives.all().keys()) is some(name) {
      match state.drive(name).stage {
        :packed => shipments.record(edit state, name, :shipped, now)
        :closed => {}
        else => shipments.record(edit state, name, :closed, now)
      }
    }
  }
}

fn check_batch(edit state: State, so_far: Tally, rate: WireRate, now: Moment, size: Int) -> Tally {
  before = copy state
  tally = rescue_batch(edit state, so_far, rate, now, size)
  moved = state.pieces.all().values().filter(piece => piece != before.piece(piece.id))
  rescued = Set.of(moved.map(piece => piece.id.specimen))
  (were_late, are_late) = (late_specimens(before, rate, now), late_specimens(state, rate, now))

  expect were_late.has_all(are_late) and not are_late.has_any(rescued)
  expect moved.map(piece => piece.id)
    == stranded_ids(before, now).filter(id => rescued.has(id.specimen))
  expect moved.all(piece => piece.place is :wire(:rescued))
  expect (tally.specimens, tally.pieces, tally.still_late)
    == (so_far.specimens + rescued.size, so_far.pieces + moved.size, are_late.size)

  shown = forecast.page(state, rate, now, 99, none).filter(outlook => outlook.is_late)
  expect Set.of(shown.map(outlook => outlook.specimen)) == are_late
  tally
}

test "whatever happens between its batches, a rescue makes nobody late and splits nobody" (
  seed: u64,
) {
  var rng = random.new(seed), state = State {}, now = Moment.epoch(), tally = Tally {}
  for step in 0..60 {
    act_as_another_client(edit state, step, now, edit rng)
    now += 500ms * rng.below(3)
    if rng.below(3) > 0 { continue }
    if tally.is_done { tally = Tally {} }
    tally = check_batch(edit state, tally, 1 + rng.below(20), now, 1 + rng.below(6))
  }
}
