// The collection's scans. Each function edits a draft of the State, which is discarded if it fails.
import ./refusal { Refusal }
import ./state { Specimen, State }
import ./terms { Checksum, Name, ScanNumber }

// Records a specimen's first scan, or a newer one. Announcing the same scan again changes nothing.
pub fn announce(
  edit state: State,
  name: Name,
  scan: ScanNumber,
  due: Moment,
  checksums: [Checksum],
) {
  require 1 <= checksums.size <= terms.max_pieces_per_scan

  if state.specimens.get(name) is some(known) {
    if scan < known.scan { fail Refusal.stale }
    if scan == known.scan {
      if due != known.due or checksums.size != known.piece_count { fail Refusal.conflict }
      return
    }
  }

  state.specimens.put(name, Specimen { scan, due, piece_count: checksums.size })
}
