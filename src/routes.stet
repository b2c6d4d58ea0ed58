// The route that each piece has at a given moment. The wire takes over a drive's pieces for as long
// as that drive isn't expected. That's worked out when it's asked for, so it needs no timer, and a
// drive that turns up late gets its pieces back without any of them being rewritten.
import ./drives { Drive }
import ./lanes { comes_after, is_in_turn_order, is_listed_or_later, is_stored }
import ./pieces { Piece, Place, Turn }
import ./state { State, wire_lane }
import ./terms { Name, PieceId }
import ./validity { has_newest_pieces, is_valid }

pub fn route(state: State, piece: Piece, now: Moment) -> Place {
  // **Every missing piece has a route.** It's the wire, unless its drive is still expected.
  claim (result is :received) == (piece.place is :received)
  claim if piece.place is :wire(_) { result is :wire(_) }
  claim if piece.place is :drive(name) {
    state.drives.row(name) is some(drive)
      and if is_within_deadline(drive, now) { result == :drive(name) } else { result is :wire(_) }
  }

  :drive(name) = piece.place else return piece.place
  drive = state.drives.get(name) else panic("drives are never removed")
  if drive.is_expected(now) { return :drive(name) }
  :wire(if drive.stage is :closed { :unread } else { :overdue })
}

// Returns the first pieces whose route is the wire, in the order that they should be uploaded.
pub fn wire_queue(state: State, now: Moment, after: Turn?, count: Size) -> List<Piece> {
  // **A museum that uploads until the queue is empty leaves nothing behind.** Every piece has then
  // been received, or is on the packing list of a drive that's still expected.
  claim if is_valid(state) and after is none and count > 0 and result.is_empty() {
    every id: PieceId {
      if state.pieces.row(id) is some(piece) and piece.place is not :received {
        piece.place is :drive(name)
          and state.cargo.row((name, id)) is not none
          and state.drives.row(name) is some(drive)
          and is_within_deadline(drive, now)
      }
    }
  }

  // The most urgent piece comes first.
  claim if after is none and count > 0 {
    every id: PieceId {
      if state.pieces.row(id) is some(piece) and needs_wire(state, piece, now) {
        result.size > 0 and result[0].turn() <= piece.turn()
      }
    }
  }

  // It lists only the wire's pieces, in order, and leaves one out only if it's full of earlier
  // ones.
  // - `finds_next_pieces` is only tested, and so is that no piece is listed twice.
  claim if has_newest_pieces(state) and lanes.finds_next_pieces(state) {
    is_in_turn_order(result)
      and (every piece in result { needs_wire(state, piece, now) and comes_after(piece, after) })
      and every id: PieceId {
        if state.pieces.row(id) is some(piece)
            and needs_wire(state, piece, now)
            and comes_after(piece, after) {
          is_listed_or_later(piece, result, count)
        }
      }
  }

  claim result.size <= count
  claim if has_newest_pieces(state) {
    every piece in result { is_stored(state, piece) }
  }

  lanes.merge(state, wire_lanes(state, now), after, count)
}

// The wire's own lane, and those of the drives that aren't expected.
fn wire_lanes(state: State, now: Moment) -> List<Text> {
  claim result.has(wire_lane)
  claim every name: Name { result.has(name) == is_given_up(state, name, now) }

  var names: List<Text> = [wire_lane]
  for row in state.drives.all() {
    invariant every name: Name {
      names.has(name) == (is_given_up(state, name, now) and not _rest.rows_left().has(name))
    }

    if not row.value().is_expected(now) { names.push(row.key()) }
  }

  names
}

pub spec fn needs_wire(state: State, piece: Piece, now: Moment) -> Bool {
  piece.place is :wire(_) or (piece.place is :drive(name) and is_given_up(state, name, now))
}

spec fn is_given_up(state: State, name: Name, now: Moment) -> Bool {
  state.drives.row(name) is some(drive) and not is_within_deadline(drive, now)
}

spec fn is_within_deadline(drive: Drive, now: Moment) -> Bool {
  drive.stage is not :closed and drive.deadline is some(deadline) and now <= deadline
}
