// What's true of all the stored rows at every moment, and not just of those that a change edits.
// None of it runs. A new server starts out valid, and `State.rules` has each change prove that it
// stays so.
import ./counting { is_among, missing_among }
import ./state { State }
import ./terms { Name, PieceId }

pub spec fn is_valid(state: State) -> Bool {
  has_newest_pieces(state) and counts_missing_pieces(state)
}

pub proof fn new_state_is_valid() { claim is_valid(State {}) }

// The pieces are all of those in each specimen's newest scan, and no others.
pub spec fn has_newest_pieces(state: State) -> Bool {
  every id: PieceId {
    if state.specimens.row(id.specimen) is some(specimen)
        and id.scan == specimen.scan
        and id.index < specimen.piece_count {
      state.pieces.row(id) is some(piece) and piece.id == id and piece.due == specimen.due
    } else {
      state.pieces.row(id) is none
    }
  }
}

// STATUS and the reports go by this count. `complete_means_received` says what follows from it.
pub spec fn counts_missing_pieces(state: State) -> Bool {
  every name: Name {
    if state.specimens.row(name) is some(specimen) {
      specimen.missing_count
        == missing_among(state.pieces, name, specimen.scan, specimen.piece_count)
    }
  }
}

// **A scan is complete exactly when every one of its pieces has been received.**
pub proof fn complete_means_received(state: State, name: Name) {
  require is_valid(state)

  claim if state.specimens.row(name) is some(specimen) {
    (specimen.missing_count == 0) == every id: PieceId {
      if is_among(id, name, specimen.scan, specimen.piece_count) {
        state.pieces.row(id) is some(piece) and piece.place is :received
      }
    }
  }

  if state.specimens.row(name) is some(specimen) {
    counting.none_missing(state, name, specimen.scan, specimen.piece_count)
  }
}
