// What no client can time: changes to the archive between saving a piece and recording it.
import io
import sha256
import ./archive
import ./catalog
import ./disks
import ./state { State }
import ./terms { Checksum, PieceId }

with Fs, Disk, FileInfo, FileControl = disks.with_empty_archive()

test "a last piece whose own file is gone by the time of the check is lost too" {
  (id, now) = (PieceId { specimen: "trex", scan: 1, index: 0 }, Moment.epoch())
  skull = Checksum { size: 5, sha256: sha256.sha256("skull") }
  var state = State {}
  catalog.announce(edit state, "trex", 1, now, [skull])
  verified = disks.save(id, skull, "skull")
  expect catalog.receive(edit state, verified, none, now) fails catalog.NeedsInventory {
    piece_count: 1,
  }

  io.remove("archive/trex@1/0000")
  inventory = archive.take_inventory("archive", "trex", 1, 1)
  expect catalog.receive(edit state, verified, inventory, now) == :received
  expect state.piece(id).place == :wire(:lost)
  expect state.specimen("trex").missing_count == 1 and state.reports.size() == 0
}

test "a file that can't be looked up is neither found nor lost" {
  io.make_folders("archive/trex@1")
  io.save("archive/trex@1/0000", "skull")
  expect archive.take_inventory("archive", "trex", 1, 2).sizes == [5, none]
  Fs.denied.push("archive/trex@1/0000")
  expect archive.take_inventory("archive", "trex", 1, 2) fails io.Error { reason: :denied, .. }
}

test "files aren't lost because the whole archive has gone" {
  io.remove("archive")
  if each(false, true) { io.save("archive", "not a folder") }
  expect archive.take_inventory("archive", "trex", 1, 2) fails io.Error { .. }
}
