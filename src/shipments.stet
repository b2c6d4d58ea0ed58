// Follows a packed drive to the loading desk. Nothing here receives a piece: only its bytes can.
import ./counting
import ./pieces { Piece }
import ./protocol { DriveNews }
import ./refusal { Refusal }
import ./state { State }
import ./terms { Name, PieceId }
import ./validity { is_valid }

pub fn record(edit state: State, name: Name, news: DriveNews, now: Moment) {
  claim if succeeds and is_valid(old state) { is_valid(state) }

  var drive = state.drive(name)
  match news {
    :shipped => drive.ship(now)
    :arrived => drive.deliver(now)
    :closed => drive.close(now)
    :unreadable(id) => {
      _ = piece_at_desk(state, name, id)
      note_bad_copy(edit state, name, id, now)
      return
    }
  }

  state.drives.put(name, drive)
}

// Stops counting on the drive for this piece, even if it was closed while the desk was reading.
pub fn note_bad_copy(edit state: State, name: Name, id: PieceId, now: Moment) {
  claim if succeeds and is_valid(old state) { is_valid(state) } by {
    counting.other_counts_hold(old state, state, none)
  }

  var piece = state.piece(id)
  piece.give_up_on(name)
  state.pieces.put(id, piece)
  note_reading(edit state, name, now)
}

// Keeps a drive from going overdue while the desk is getting pieces from it.
pub fn note_reading(edit state: State, name: Name, now: Moment) {
  claim if succeeds and is_valid(old state) { is_valid(state) }

  var drive = state.drive(name)
  drive.note_reading(now)
  state.drives.put(name, drive)
}

// Returns the piece, if it was packed on this drive and the desk has the drive.
pub fn piece_at_desk(state: State, drive: Name, id: PieceId) -> Piece {
  if state.drive(drive).stage is not :delivered { fail Refusal.stage }
  if not state.cargo.has((drive, id)) { fail Refusal.unknown }
  state.piece(id)
}
