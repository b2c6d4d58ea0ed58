// The collection's scans. Each function edits a draft of the State, which is discarded if it fails.
import ./pieces { Piece }
import ./refusal { Refusal }
import ./state { Specimen, State, max_pieces }
import ./terms { Checksum, Name, PieceId, ScanNumber }

// Records a specimen's first scan, or a newer one. Announcing the same scan again changes nothing.
pub fn announce(
  edit state: State,
  name: Name,
  scan: ScanNumber,
  due: Moment,
  checksums: [Checksum],
) {
  require 1 <= checksums.size <= terms.max_pieces_per_scan

  is_rescan = state.specimens.has(name)
  if state.specimens.get(name) is some(known) {
    if scan < known.scan { fail Refusal.stale }

    known_pieces = state.pieces_of(name)
    if scan == known.scan {
      is_repeat = due == known.due and known_pieces.map(piece => piece.checksum) == checksums
      if not is_repeat { fail Refusal.conflict }
      return
    }

    for piece in known_pieces { state.pieces.remove(piece.id) }
  }

  if state.pieces.size() + checksums.size > max_pieces { fail Refusal.full }
  for index, checksum in checksums {
    id = PieceId { specimen: name, scan, index }
    state.pieces.insert(id, Piece(id, due, checksum, is_rescan))
  }

  state.specimens.put(name, Specimen { scan, due, piece_count: checksums.size })
}
