// Copying a piece from an older scan's folder, on a disk that the test can tamper with.
import io
import sha256
import ./archive
import ./disks
import ./terms { Checksum, PieceId }

with Fs, Disk, FileInfo, FileControl = disks.with_empty_archive()

const older: Path = "archive/trex@1/0003"
const newer: Path = "archive/trex@2/0003"

fn is_copied(contents: Str) -> Bool {
  id = PieceId { specimen: "trex", scan: 2, index: 3 }
  checksum = Checksum { size: contents.size, sha256: sha256.sha256(contents) }
  archive.copy_from("archive", 1, id, checksum) is not none
}

fn save_older(contents: Str) {
  io.make_folders("archive/trex@1")
  io.save(older, contents)
}

test "a copy has every chunk, and shares nothing with the older file" {
  contents = "vertebra ".repeat(20_000).first_bytes(each(1, 65_536, 65_537, 180_000))
  save_older(contents)
  expect is_copied(contents)
  expect io.read_text(older) == contents

  io.open_to_write(older).write_at(0, "?")
  expect io.read_text(newer) == contents
}

test "a file with other bytes, or of another size, is neither copied nor touched" {
  damaged = each("", "skul", "skill", "skulls")
  save_older(damaged)
  expect not is_copied("skull")
  expect not io.exists(newer) and io.read_text(older) == damaged
}

test "there's no copy of a file that's gone, a folder or unreadable" {
  expect not is_copied("skull")

  io.make_folders(older)
  expect not is_copied("skull")

  io.remove(older)
  save_older("skull")
  Disk.read_at.answer_next(:failed(:other))
  expect not is_copied("skull")

  Fs.denied.push("archive/trex@1/0003")
  expect not is_copied("skull")
  expect not io.exists(newer)
}

test "a copy that can't be saved is a failure" {
  save_older("skull")
  Fs.free_bytes = 0
  expect is_copied("skull") fails io.Error { reason: :full, .. }
  expect not io.exists(newer)
}

test "a file that could be read on another try isn't given up" {
  save_older("skull")
  Disk.read_at.answer_next(:failed(each(:too_many, :busy)))
  expect is_copied("skull") fails io.Error { .. }
  expect is_copied("skull")
}
