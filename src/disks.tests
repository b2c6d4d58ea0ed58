// For tests that save pieces without starting the server.
import system { FakeDisk }
import ./archive { Verified }
import ./catalog { Receipt }
import ./state { State }
import ./terms { Checksum, PieceId }

pub fn with_empty_archive() -> FakeDisk {
  var disk = FakeDisk.new()
  disk.folders["archive"] = true
  disk
}

// The contents have to fit in one chunk.
pub fn save(id: PieceId, checksum: Checksum, contents: [u8], folder: Path = "archive") -> Verified {
  archive.save(folder, id, checksum, () => true, _ => copy contents) else panic("it was wanted")
}

// Records a piece that has been saved, with an inventory of its scan's folder.
pub fn receive(edit state: State, verified: Verified, now: Moment) -> Receipt {
  (id, count) = (verified.id, state.specimen(verified.id.specimen).piece_count)
  inventory = archive.take_inventory("archive", id.specimen, id.scan, count)
  catalog.receive(edit state, verified, inventory, now)
}
