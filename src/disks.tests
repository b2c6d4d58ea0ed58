// For tests that save pieces without starting the server.
import system { FakeDisk }
import ./archive { Verified }
import ./terms { Checksum, PieceId }

pub fn with_empty_archive() -> FakeDisk {
  var disk = FakeDisk.new()
  disk.folders["archive"] = true
  disk
}

// The contents have to fit in one chunk.
pub fn save(id: PieceId, checksum: Checksum, contents: [u8], folder: Path = "archive") -> Verified {
  archive.save(folder, id, checksum, () => true, _ => copy contents) else panic("it was wanted")
}
