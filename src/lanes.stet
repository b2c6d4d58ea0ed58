// Reads several lanes of missing pieces as one queue. The store's index keeps each lane in order,
// so this only looks at the front of each, however many pieces are waiting.
import ./pieces { Piece, Turn }
import ./state { State, wire_lane }
import ./terms { PieceId }
import ./validity { has_newest_pieces }

// The first of a lane's pieces that haven't been taken yet.
data Head { lane: Text, turn: Turn, piece: Piece }

// Returns the first `count` pieces in these lanes whose turns are later than `after`.
pub fn merge(state: State, lanes: [Text], after: Turn?, count: Size) -> List<Piece> {
  spec is_sound = has_newest_pieces(state) and finds_next_pieces(state)
  claim result.size <= count
  claim if has_newest_pieces(state) {
    every piece in result { is_stored(state, piece) }
  }

  claim every id: PieceId {
    if after is none
        and count > 0
        and state.pieces.row(id) is some(piece)
        and belongs_in_queue(piece, lanes, after) {
      result.size > 0 and result[0].turn() <= piece.turn()
    }
  }

  claim if is_sound {
    every id: PieceId {
      if state.pieces.row(id) is some(piece) and belongs_in_queue(piece, lanes, after) {
        is_listed_or_later(piece, result, count)
      }
    }
  }

  claim if is_sound {
    every piece in result { belongs_in_queue(piece, lanes, after) }
  }

  claim if is_sound { is_in_turn_order(result) }

  var heads = Heap.of(heads_of(state, lanes, after), goes_before)
  var queue = List<Piece>()
  while queue.size < count {
    invariant queue.size <= count and is_heap(heads.items(), goes_before)
    invariant every head in heads.items() { head.turn == head.piece.turn() }
    invariant if has_newest_pieces(state) {
      every piece in queue { is_stored(state, piece) }
    }

    invariant if has_newest_pieces(state) {
      every head in heads.items() { is_stored(state, head.piece) }
    }

    // The first piece is right whether or not `next_in` is.
    invariant every id: PieceId {
      if after is none
          and state.pieces.row(id) is some(piece)
          and belongs_in_queue(piece, lanes, after) {
        if queue.size > 0 {
          queue[0].turn() <= piece.turn()
        } else {
          is_behind(piece, heads.items())
        }
      }
    }

    invariant if is_sound {
      every head in heads.items() {
        lane_of(head.piece) == head.lane and belongs_in_queue(head.piece, lanes, after)
      }
    }

    invariant if is_sound {
      every piece in queue { belongs_in_queue(piece, lanes, after) }
    }

    // Nothing that's still waiting is ahead of what has been taken.
    invariant if is_sound {
      every piece in queue {
        every head in heads.items() { piece.turn() <= head.turn }
      }
    }

    invariant if is_sound { is_in_turn_order(queue) }

    // No piece is skipped: it has been taken, or its lane's head hasn't passed it.
    invariant if is_sound {
      every id: PieceId {
        if state.pieces.row(id) is some(piece) and belongs_in_queue(piece, lanes, after) {
          queue.has(piece) or is_behind(piece, heads.items())
        }
      }
    }

    first = heads.pop(goes_before) else break
    if head_of(state, first.lane, first.turn) is some(next) { heads.push(next, goes_before) }
    queue.push(first.piece)
  }

  queue
}

fn goes_before(a: Head, b: Head) -> Bool { a.turn < b.turn }

fn heads_of(state: State, lanes: [Text], after: Turn?) -> List<Head> {
  claim every head in result { head.turn == head.piece.turn() }
  claim if has_newest_pieces(state) {
    every head in result { is_stored(state, head.piece) }
  }

  claim if finds_next_pieces(state) {
    every head in result {
      lane_of(head.piece) == head.lane and belongs_in_queue(head.piece, lanes, after)
    }
  }

  claim if after is none or finds_next_pieces(state) {
    every id: PieceId {
      if state.pieces.row(id) is some(piece) and belongs_in_queue(piece, lanes, after) {
        is_behind(piece, result)
      }
    }
  }

  lanes.filter_map(lane => head_of(state, lane, after))
}

fn head_of(state: State, lane: Text, after: Turn?) -> Head? {
  claim if result is some(head) { head.lane == lane and head.turn == head.piece.turn() }
  claim if has_newest_pieces(state) and result is some(head) { is_stored(state, head.piece) }
  claim if after is none or finds_next_pieces(state) { is_first(state, lane, after, result?.piece) }

  piece = try if after is some(turn) { next_in(state, lane, turn) } else { first_in(state, lane) }
  Head { lane, turn: piece.turn(), piece }
}

fn first_in(state: State, lane: Text) -> Piece? {
  claim if has_newest_pieces(state) and result is some(piece) { is_stored(state, piece) }
  claim is_first(state, lane, none, result)

  [piece] = state.pieces.all_by(it => it.lanes).under(lane).limit(1).values() else return none
  piece
}

fn next_in(state: State, lane: Text, after: Turn) -> Piece? {
  claim if has_newest_pieces(state) and result is some(piece) { is_stored(state, piece) }

  // The prover can't relate `after` to `<` for a key that has a text in the middle.
  tested claim is_first(state, lane, after, result)

  waiting = state.pieces.all_by(it => it.lanes).under(lane).after((lane, after))
  [piece] = waiting.limit(1).values() else return none
  piece
}

spec fn is_first(state: State, lane: Text, after: Turn?, found: Piece?) -> Bool {
  (if found is some(first) { lane_of(first) == lane and comes_after(first, after) })
    and every id: PieceId {
      if state.pieces.row(id) is some(piece)
          and lane_of(piece) == lane
          and comes_after(piece, after) {
        found is some(first) and first.turn() <= piece.turn()
      }
    }
}

// The tested claim of `next_in`, for the proofs that rest on it.
pub spec fn finds_next_pieces(state: State) -> Bool {
  every lane: Text {
    every after: Turn { is_first(state, lane, after, next_in(state, lane, after)) }
  }
}

// Whether one of these heads is the piece, or is ahead of it in its lane.
spec fn is_behind(piece: Piece, heads: [Head]) -> Bool {
  any head in heads { lane_of(piece) == head.lane and head.turn <= piece.turn() }
}

spec fn belongs_in_queue(piece: Piece, lanes: [Text], after: Turn?) -> Bool {
  lane_of(piece) is some(lane) and lanes.has(lane) and comes_after(piece, after)
}

spec fn lane_of(piece: Piece) -> Text? {
  match piece.place {
    :wire(_) => wire_lane
    :drive(name) => name
    :received => none
  }
}

pub spec fn is_listed_or_later(piece: Piece, page: [Piece], count: Int) -> Bool {
  page.has(piece) or (page.size == count and every listed in page { listed.turn() < piece.turn() })
}

pub spec fn is_in_turn_order(pieces: [Piece]) -> Bool {
  every at in 1..pieces.size { pieces[at - 1].turn() <= pieces[at].turn() }
}

pub spec fn comes_after(piece: Piece, after: Turn?) -> Bool {
  if after is some(turn) { turn < piece.turn() }
}

pub spec fn is_stored(state: State, piece: Piece) -> Bool {
  state.pieces.row(piece.id) == some(piece)
}
