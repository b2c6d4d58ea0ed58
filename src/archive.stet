// The folder of pieces that have been received. Each scan has a folder of its own in it, so a piece
// of an older scan can't be written over one of a newer scan.
import io
import sha256 { Sha256 }
import ./refusal { Refusal }
import ./terms { Checksum, PieceId }

const chunk_size = 64 << 10

// Evidence that bytes with this checksum were read, and are on disk under this piece's name.
pub check Verified { pub id: PieceId, pub checksum: Checksum }

// Reads a piece through `read`, which returns exactly as many bytes as it's asked for. The piece's
// file appears only if all of them arrive and match the checksum.
pub fn save<E>(
  archive: Path,
  id: PieceId,
  checksum: Checksum,
  read: fn(Size) -> List<u8> fails E,
) -> Verified {
  // There's no evidence unless the file was saved, and the hash came out as the museum said.
  claim if succeeds { io.save_with returned _ }
  claim if succeeds { last matches(_, checksum) returned true }
  claim if succeeds { result.id == id and result.checksum == checksum }

  folder: Path = "{archive}/{id.specimen}@{id.scan}"
  io.make_folders(folder)

  // The padding makes the names sort in the pieces' order.
  io.save_with("{folder}/{id.index.zero_pad(4)}", add => {
    var hash = Sha256.new()
    for start in 0..checksum.size by chunk_size {
      chunk = read(min(chunk_size, checksum.size - start))
      hash.add(chunk)
      add(chunk)
    }

    if not matches(hash, checksum) { fail Refusal.corrupt }
  })

  Verified { id, checksum }
}

fn matches(hash: Sha256, checksum: Checksum) -> Bool {
  claim every bytes: List<u8> {
    if hash.has_input(bytes) { result == (sha256.sha256_of(bytes) == checksum.sha256) }
  }

  hash.digest() == checksum.sha256
}
