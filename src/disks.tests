// The disk for tests that save pieces without starting the server.
import system { FakeDisk }

pub fn with_empty_archive() -> FakeDisk {
  var disk = FakeDisk.new()
  disk.folders["archive"] = true
  disk
}
