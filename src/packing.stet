// Takes the drives that the museum offers, and fills them from the wire's queue. A plan is made in
// batches, each of them a change of its own, so that other clients needn't wait for all of it.
import ./counting { newly_missing }
import ./drives { Drive }
import ./pieces { Piece, Turn }
import ./planner { Offer, Planner }
import ./refusal { Refusal }
import ./routes
import ./state { Cargo, State, max_drives }
import ./terms { Capacity, CourierSeconds, Name, PageSize, PieceId, WireRate }
import ./validity { has_true_lists, is_valid, lists_waiting_pieces, load_of }

// Offering the same drive again changes nothing.
pub fn offer(edit state: State, name: Name, capacity: Capacity, courier: CourierSeconds) {
  // An OK means that this very drive is on record, and that its trip is still ahead of it.
  claim if succeeds {
    state.drives.row(name) is some(drive)
      and drive.capacity == capacity
      and drive.courier == courier
      and drive.stage is :spare | :packing | :packed
  }

  claim if (old state).drives.has(name) { identical(state, old state) }

  if state.drives.get(name) is some(known) {
    if known.capacity != capacity or known.courier != courier { fail Refusal.conflict }
    if known.stage is :shipped | :delivered | :closed { fail Refusal.stage }
    return
  }

  if state.drives.size() >= max_drives { fail Refusal.full }
  state.drives.insert(name, Drive(capacity, courier))
}

// How far a plan has got. It isn't saved: a plan that's cut short leaves its drives open, and the
// next one goes on filling them.
pub data Progress {
  last: Turn? = none,
  is_done: Bool = false,
  wire_bytes: Size = 0,
  by_drive: Int = 0,
  by_wire: Int = 0,
}

pub fn plan_batch(
  edit state: State,
  so_far: Progress,
  rate: WireRate,
  now: Moment,
  batch_size: PageSize = 2_000,
) -> Progress {
  claim if succeeds { loads_follow_lists(old state, state) }
  claim if succeeds { only_fills_open_drives(old state, state) }
  claim if succeeds and is_valid(old state) { only_moves_pieces(old state, state) }
  claim if succeeds and is_valid(old state) { is_valid(state) } by {
    counting.other_counts_hold(old state, state, none)
  }

  open = state.drives.all().to_list().filter(((_, drive)) => drive.is_open())
  offers = open.map(((_, drive)) => Offer { room: drive.room(), courier: drive.courier })
  batch = routes.wire_queue(state, now, so_far.last, batch_size)

  var planner = Planner(rate, so_far.wire_bytes, offers), progress = copy so_far
  for piece in batch {
    invariant loads_follow_lists(old state, state)
    invariant only_fills_open_drives(old state, state)
    invariant if is_valid(old state) { only_moves_pieces(old state, state) }
    invariant if is_valid(old state) { has_true_lists(state) and lists_waiting_pieces(state) }

    // A plan that was cut short may have packed this one. Its drive is expected again once this
    // plan ends, so the piece has to leave it if there's a quicker route.
    holder = open_drive_of(state, piece)
    if holder is some(drive) and not planner.can_beat(drive.courier, piece.checksum.size) {
      progress.by_drive += 1
      continue
    }

    match planner.place(piece.checksum.size) {
      :wire => {
        if holder is not none { leave_on_wire(edit state, piece) }
        progress.by_wire += 1
      }
      :drive(at) => {
        pack(edit state, piece, open[at].0, now)
        progress.by_drive += 1
      }
    }
  }

  is_done = batch.size < batch_size
  if is_done { finish_packing(edit state, now) }
  Progress { ..progress, last: batch.last()?.turn(), is_done, wire_bytes: planner.wire_bytes }
}

fn open_drive_of(state: State, piece: Piece) -> Drive? {
  :drive(name) = piece.place else return none
  drive = state.drive(name)
  if drive.is_open() { drive } else { none }
}

fn leave_on_wire(edit state: State, take piece: Piece) {
  piece.stop_waiting()
  state.pieces.put(piece.id, piece)
}

fn pack(edit state: State, take piece: Piece, name: Name, now: Moment) {
  // It's already on the list if one unfinished plan packed it here, and another rerouted it.
  if not state.cargo.has((name, piece.id)) {
    size = piece.checksum.size
    var drive = state.drive(name)
    drive.add(size, now)
    state.drives.put(name, drive)
    state.cargo.insert((name, piece.id), Cargo { drive: name, size })
  }

  piece.assign_to(name)
  state.pieces.put(piece.id, piece)
}

fn finish_packing(edit state: State, now: Moment) {
  for name in state.drives.all().keys() {
    invariant only_fills_open_drives(old state, state)

    var drive = state.drive(name)
    if drive.stage is not :packing { continue }
    drive.finish_packing(now)
    state.drives.put(name, drive)
  }
}

// Whether every drive's load has grown by just what was added to its packing list.
spec fn loads_follow_lists(before: State, after: State) -> Bool {
  every name: Name {
    after.cargo.sum_change(before.cargo, cargo => if cargo.drive == name { cargo.size } else { 0 })
      == some(load_of(after, name) - load_of(before, name))
  }
}

// Whether no piece has changed but for its route.
pub spec fn only_moves_pieces(before: State, after: State) -> Bool {
  (every id: PieceId {
    match (before.pieces.row(id), after.pieces.row(id)) {
      (some(was), some(piece)) => piece.id == was.id
        and piece.due == was.due
        and piece.checksum == was.checksum
        and piece.is_missing() == was.is_missing()
      (none, none) => true
      else => false
    }
  }) and (every name: Name { newly_missing(before, after, name) == some(0) })
}

spec fn only_fills_open_drives(before: State, after: State) -> Bool {
  every name: Name {
    if before.drives.row(name) is some(was) {
      after.drives.row(name) is some(drive)
        and drive.capacity == was.capacity
        and drive.courier == was.courier
        and (was.is_open() or drive == was)
    }
  }
}
