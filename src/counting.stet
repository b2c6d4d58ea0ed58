// What proofs mean by a scan's count of missing pieces, and lemmas on how a change moves it.
import server/store
import ./pieces { Piece }
import ./state { PieceIndexes, State }
import ./terms { Name, PieceId, ScanNumber, max_pieces_per_scan }

pub type Pieces = store.Table<PieceId, Piece, store.InMemory, PieceIndexes>

// How many of a scan's first `count` pieces are missing.
pub spec fn missing_among(pieces: Pieces, name: Name, scan: ScanNumber, count: Int) -> Int {
  claim result >= 0

  if not 1 <= count <= max_pieces_per_scan { return 0 }
  last = PieceId { specimen: name, scan, index: count - 1 }
  missing_among(pieces, name, scan, count - 1) + if is_missing(pieces, last) { 1 } else { 0 }
}

// How many more of the specimen's pieces are missing after a change than before it.
pub spec fn newly_missing(before: State, after: State, name: Name) -> Int? {
  after.pieces.sum_change(before.pieces, piece => if piece.id.specimen == name {
    if piece.is_missing() { 1 } else { 0 }
  } else {
    0
  })
}

pub spec fn counts_follow_pieces(before: State, after: State) -> Bool {
  every name: Name {
    newly_missing(before, after, name) == some(count_of(after, name) - count_of(before, name))
  }
}

pub spec fn count_of(state: State, name: Name) -> Int {
  state.specimens.row(name)?.missing_count else 0
}

pub spec fn is_missing(pieces: Pieces, id: PieceId) -> Bool {
  pieces.row(id) is some(piece) and piece.place is not :received
}

// Whether this is one of a scan's first `count` pieces.
pub spec fn is_among(id: PieceId, name: Name, scan: Int, count: Int) -> Bool {
  id.specimen == name and id.scan == scan and id.index < count
}

pub proof fn none_missing(state: State, name: Name, scan: ScanNumber, count: Int) {
  require 0 <= count <= max_pieces_per_scan
  claim (missing_among(state.pieces, name, scan, count) == 0) == every id: PieceId {
    if is_among(id, name, scan, count) { not is_missing(state.pieces, id) }
  }

  if count > 0 { none_missing(state, name, scan, count - 1) }
}

pub proof fn all_missing(state: State, name: Name, scan: ScanNumber, count: Int) {
  require 0 <= count <= max_pieces_per_scan
  require every id: PieceId {
    if is_among(id, name, scan, count) { is_missing(state.pieces, id) }
  }

  claim missing_among(state.pieces, name, scan, count) == count

  if count > 0 { all_missing(state, name, scan, count - 1) }
}

pub proof fn one_less_missing(before: State, after: State, id: PieceId, count: Int) {
  require id.index < count <= max_pieces_per_scan
  require after.pieces.differs_only_at(before.pieces, id)
  require not is_missing(after.pieces, id) and is_missing(before.pieces, id)
  claim missing_among(after.pieces, id.specimen, id.scan, count)
    == missing_among(before.pieces, id.specimen, id.scan, count) - 1

  if id.index < count - 1 { one_less_missing(before, after, id, count - 1) }
}

// A change can only upset the count of a specimen whose row it edits, or whose piece it receives.
pub proof fn other_counts_hold(before: State, after: State, edited: Name?) {
  require every id: PieceId {
    edited == id.specimen or is_missing(after.pieces, id) == is_missing(before.pieces, id)
  }

  claim every name: Name {
    if edited != name and before.specimens.row(name) is some(specimen) {
      missing_among(after.pieces, name, specimen.scan, specimen.piece_count)
        == missing_among(before.pieces, name, specimen.scan, specimen.piece_count)
    }
  }
}
