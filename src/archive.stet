// The folder of pieces that have been received. Each scan has a folder of its own in it, so a piece
// of an older scan can't be written over one of a newer scan.
import file_details
import io
import sha256 { Sha256 }
import tasks
import ./refusal { Refusal }
import ./terms { Checksum, Name, PieceCount, PieceId, PieceIndex, ScanNumber }

pub const chunk_size = 64 << 10
const owner_only = 0x1c0  // mode 0700

// Evidence that bytes with this checksum were read, and are on disk under this piece's name.
pub check Verified { pub id: PieceId, pub checksum: Checksum }

// Reads a piece through `read`, which returns exactly as many bytes as it's asked for. The piece's
// file appears only if all of them arrive and match the checksum. If the caller no longer wants the
// piece by then, they're thrown away, and the result is none. A mismatch is refused either way.
pub fn save<E>(
  archive: Path,
  id: PieceId,
  checksum: Checksum,
  is_wanted: fn() -> Bool,
  read: fn(Size) -> List<u8> fails E | io.Error,
) -> Verified? {
  // There's no evidence unless the file was saved, and the hash came out as the museum said.
  claim if succeeds and result is not none { io.save_with returned _ }
  claim if succeeds and result is not none { last matches(_, checksum) returned true }
  claim if succeeds and result is some(verified) {
    verified.id == id and verified.checksum == checksum
  }

  // Nor is there any unless the archive was still there afterward.
  claim if succeeds and result is not none {
    after io.save_with returned _ { check_present(archive) returned _ }
  }

  // It writes this piece's file and no other.
  claim never uses files except [files.read, make_scan_folder, io.save_with, read, is_wanted]
  claim before io.save_with(path, _, _) {
    path == file_in(folder_of(archive, id.specimen, id.scan), id.index)
  }

  folder = folder_of(archive, id.specimen, id.scan)
  make_scan_folder(folder)
  io.save_with(file_in(folder, id.index), add => {
    var hash = Sha256.new()
    for start in 0..checksum.size by chunk_size {
      chunk = read(min(chunk_size, checksum.size - start))
      hash.add(chunk)
      add(chunk)
    }

    if not matches(hash, checksum) { fail Refusal.corrupt }
    if not is_wanted() { fail Discard {} }
  }) catch Discard(_) {
    return none
  }

  check_present(archive)  // A save goes on in its folder, even if that's moved away.
  Verified { id, checksum }
}

// `save` fails with this inside `io.save_with`, which then drops what it has written.
data Discard {}

// It fails if the archive is absent. Whoever made the folder may not have synced its name yet.
fn make_scan_folder(folder: Path) {
  file_details.make_folder(folder, owner_only) catch io.Error { reason: :exists, .. } {
    io.sync_parent(folder)
  }
}

pub fn is_present(archive: Path) -> Bool { io.stat(archive)?.kind is some(:folder) }

fn check_present(archive: Path) {
  if not is_present(archive) { fail io.Error { path: archive.display(), reason: :missing } }
}

// Saves a piece from an older scan's file with the same index, and checks it as if it had been
// sent. It's a copy and not a link, so nothing that's done to one file can harm the other. Returns
// none if the older file is gone, damaged or unreadable.
pub fn copy_from(archive: Path, older: ScanNumber, id: PieceId, checksum: Checksum) -> Verified? {
  // **An older scan's files are only read.** All that's written is the newer piece.
  claim never uses files except [files.read, save]
  claim before save(folder, saved, _, _, _) { folder == archive and saved == id }
  claim if succeeds and result is some(verified) {
    verified.id == id and verified.checksum == checksum
  }

  source = file_in(folder_of(archive, id.specimen, older), id.index)
  found = try read_older(archive, source, () => io.stat(source))
  if found.kind is not :file or found.size != checksum.size { return none }

  var at = 0
  save(archive, id, checksum, is_wanted: () => true, size => {
    // It's opened for each chunk, so that a connection still holds only one file while it waits.
    chunk = read_older(archive, source, () => io.open(source).read_exact(at, size))
    at += size
    chunk else fail CutShort {}
  }) catch e {
    match e {
      CutShort(_) | Refusal(:corrupt) => none
      else => fail e
    }
  }
}

// The older file couldn't be read to its end.
data CutShort {}

// Returns none if the file is gone or unreadable, but fails if another try might read it. Reading
// blocks the core, so other clients get a turn first.
fn read_older<T: Owned>(archive: Path, source: Path, read: fn() -> T? fails io.Error) -> T? {
  if not tasks.yield_now() { fail io.Error { path: source.display(), reason: :canceled } }

  found = read() catch failure {
    if failure.reason is :canceled or failure.reason.is_transient() { fail failure }
    check_present(archive)
    Log.line("can't read an older scan's file: {failure}")
    return none
  }

  if found is none { check_present(archive) }
  found
}

fn matches(hash: Sha256, checksum: Checksum) -> Bool {
  claim every bytes: List<u8> {
    if hash.has_input(bytes) { result == (sha256.sha256_of(bytes) == checksum.sha256) }
  }

  hash.digest() == checksum.sha256
}

// Evidence of what was in a scan's folder: the size of each piece's file, or none if it had none.
pub check Inventory { pub specimen: Name, pub scan: ScanNumber, pub sizes: List<Int?> }

pub fn take_inventory(
  archive: Path,
  specimen: Name,
  scan: ScanNumber,
  count: PieceCount,
) -> Inventory {
  var sizes = List<Int?>()
  for index in 0..count {
    sizes.push(file_size(archive, PieceId { specimen, scan, index }))
  }

  Inventory { specimen, scan, sizes }
}

// It's none if the piece has no file. Fails if the disk can't say, or the whole archive is absent,
// since neither makes it lost.
pub fn file_size(archive: Path, id: PieceId) -> Int? {
  folder = folder_of(archive, id.specimen, id.scan)
  if not tasks.yield_now() { fail io.Error { path: folder.display(), reason: :canceled } }

  found = io.stat(file_in(folder, id.index)) else {
    check_present(archive)
    return none
  }

  if found.kind is :file { found.size } else { none }
}

pub fn Inventory.covers(self, id: PieceId) -> Bool {
  id.specimen == @specimen and id.scan == @scan and id.index < @sizes.size
}

pub fn Inventory.has_whole(self, id: PieceId, checksum: Checksum) -> Bool {
  require @covers(id)

  @sizes[id.index] == checksum.size
}

// Returns the name of something in the archive that's named like a scan's folder.
pub fn find_scan(archive: Path) -> Text? {
  io.list_names(archive).first_where(name => {
    (specimen, number) = name.cut('@')
    Name.of(specimen) is not none and number?.parse_digits(10) is some(scan) and scan >= 1
  })
}

fn folder_of(archive: Path, specimen: Name, scan: ScanNumber) -> Path {
  "{archive}/{specimen}@{scan}"
}

// The padding makes the names sort in the pieces' order.
fn file_in(folder: Path, index: PieceIndex) -> Path { "{folder}/{index.zero_pad(4)}" }
