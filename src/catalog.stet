// The collection's scans. Each function edits a draft of the State, which is discarded if it fails.
import ./archive { Verified }
import ./pieces { Piece }
import ./refusal { Refusal }
import ./state { Completion, Specimen, State, max_pieces }
import ./terms { Checksum, Name, PieceId, ScanNumber }

// Records a specimen's first scan, or a newer one. Announcing the same scan again changes nothing.
pub fn announce(
  edit state: State,
  name: Name,
  scan: ScanNumber,
  due: Moment,
  checksums: [Checksum],
) {
  require 1 <= checksums.size <= terms.max_pieces_per_scan

  // **An older scan never replaces a newer one.**
  claim if (old state).specimens.row(name) is some(known) and scan < known.scan {
    fails :stale and identical(state, old state)
  }

  is_rescan = state.specimens.has(name)
  if state.specimens.get(name) is some(known) {
    if scan < known.scan { fail Refusal.stale }

    known_pieces = state.pieces_of(name)
    if scan == known.scan {
      is_repeat = due == known.due and known_pieces.map(piece => piece.checksum) == checksums
      if not is_repeat { fail Refusal.conflict }
      return
    }

    for piece in known_pieces { state.pieces.remove(piece.id) }
  }

  if state.pieces.size() + checksums.size > max_pieces { fail Refusal.full }
  for index, checksum in checksums {
    id = PieceId { specimen: name, scan, index }
    state.pieces.insert(id, Piece(id, due, checksum, is_rescan))
  }

  state.specimens.put(name, Specimen {
    scan,
    due,
    piece_count: checksums.size,
    missing_count: checksums.size,
  })
}

// What a verified piece turned out to be. `complete` is for the one that its scan was waiting for.
pub type Receipt = received | complete | duplicate

// The specimen may have been rescanned, or the piece received by another route, while it was read.
pub fn receive(edit state: State, verified: Verified, now: Moment) -> Receipt {
  // A piece of an older scan changes nothing, and no piece ever changes another.
  claim if (old state).specimens.row(verified.id.specimen) is some(known)
      and verified.id.scan < known.scan {
    fails :stale and identical(state, old state)
  }

  claim state.pieces.differs_only_at(old state.pieces, verified.id)

  id = verified.id
  var piece = state.piece(id)
  if not piece.is_missing() { return :duplicate }
  piece.receive(verified)
  state.pieces.put(id, piece)

  specimen = state.specimen(id.specimen)
  missing_count = specimen.missing_count - 1
  state.specimens.put(id.specimen, Specimen { ..specimen, missing_count })
  if missing_count > 0 { return :received }

  report = Completion { specimen: id.specimen, scan: id.scan, at: now, due: specimen.due }
  state.completions.insert(state.completions.size() + 1, report)
  :complete
}
