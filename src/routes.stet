// The route that each piece has at a given moment. The wire takes over a drive's pieces for as long
// as that drive isn't expected. That's worked out when it's asked for, so it needs no timer, and a
// drive that turns up late gets its pieces back without any of them being rewritten.
import ./pieces { Piece, Place, Turn }
import ./state { State, wire_lane }
import ./validity { has_newest_pieces }

pub fn route(state: State, piece: Piece, now: Moment) -> Place {
  // **Every missing piece has a route.** It's the wire, unless its own drive is still on time.
  claim (result is :received) == (piece.place is :received)
  claim if piece.place is :wire(_) { result is :wire(_) }
  claim if piece.place is :drive(name) {
    state.drives.row(name) is some(drive)
      and if drive.stage is not :closed and drive.deadline is some(deadline) and now <= deadline {
        result == :drive(name)
      } else {
        result is :wire(_)
      }
  }

  :drive(name) = piece.place else return piece.place
  drive = state.drives.get(name) else panic("drives are never removed")
  if drive.is_expected(now) { return :drive(name) }
  :wire(if drive.stage is :closed { :unread } else { :overdue })
}

// The first of a lane's pieces that haven't been taken yet.
data Head { lane: Text, turn: Turn, piece: Piece }

// Returns the first pieces whose route is the wire, in the order that they should be uploaded.
pub fn wire_queue(state: State, now: Moment, after: Turn?, count: Size) -> List<Piece> {
  claim if has_newest_pieces(state) {
    every piece in result { is_stored(state, piece) }
  }

  var lanes: List<Text> = [wire_lane]
  for row in state.drives.all() {
    if not row.value().is_expected(now) { lanes.push(row.key()) }
  }

  var heads = Heap.of(lanes.filter_map(lane => head_of(state, lane, after)), goes_before)
  var queue = List<Piece>()
  while queue.size < count {
    invariant if has_newest_pieces(state) {
      every piece in queue { is_stored(state, piece) }
    }

    invariant if has_newest_pieces(state) {
      every head in heads.items() { is_stored(state, head.piece) }
    }

    first = heads.pop(goes_before) else break
    if head_of(state, first.lane, first.turn) is some(next) { heads.push(next, goes_before) }
    queue.push(first.piece)
  }

  queue
}

fn head_of(state: State, lane: Text, after: Turn?) -> Head? {
  claim if has_newest_pieces(state) and result is some(head) { is_stored(state, head.piece) }

  waiting = state.pieces.all_by(it => it.lanes).under(lane).after(after.map(turn => (lane, turn)))
  var found = waiting.limit(1).values()
  piece = try found.pop()
  Head { lane, turn: piece.turn(), piece }
}

spec fn is_stored(state: State, piece: Piece) -> Bool { state.pieces.row(piece.id) == some(piece) }

fn goes_before(a: Head, b: Head) -> Bool { a.turn < b.turn }
