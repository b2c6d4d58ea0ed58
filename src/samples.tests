// For tests that build their records directly, and never receive a piece.
import ./catalog
import ./state { State }
import ./terms { Checksum, Name, PieceSize }

pub const start = Moment.epoch()

// Announces a first scan with pieces of these sizes, which is due that long after the start.
pub fn announce(edit state: State, name: Name, due: Duration, sizes: [PieceSize]) {
  checksums = sizes.map(size => Checksum { size, sha256: [0; 32] })
  catalog.announce(edit state, name, 1, start + due, checksums)
}
