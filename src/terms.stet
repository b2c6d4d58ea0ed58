// The names and amounts that the protocol deals in. Each one's range is part of its type, so it's
// checked once, where it's read from a request or from the disk.

pub type Name = Text where is_name(it)

// The museum numbers a specimen's scans, and a higher number is a newer scan.
pub type ScanNumber = Int where it >= 1

pub const max_pieces_per_scan = 10_000
pub type PieceCount = Int where 1 <= it <= max_pieces_per_scan
pub type PieceSize = Int where 1 <= it <= 1 << 30

pub type PieceIndex = Int where 0 <= it < max_pieces_per_scan

// It includes the scan, so a piece of one scan can never be taken for a piece of another.
pub data PieceId { specimen: Name, scan: ScanNumber, index: PieceIndex }
pub PieceId is Ordered

pub fn PieceId.words(self) -> Text { "{@specimen} {@scan} {@index}" }

// A drive's size in bytes, and the seconds that its courier takes, up to a year.
pub type Capacity = Int where 1 <= it <= 1 << 50
pub type CourierSeconds = Int where 1 <= it <= 366 * 24 * 60 * 60

// The bytes that the museum can upload in a second.
pub type WireRate = Int where 1 <= it <= 100_000_000_000

// How many lines a client wants in a listing.
pub type PageSize = Int where 1 <= it <= 10_000

// What the museum promises of one piece's bytes.
pub data Checksum { size: PieceSize, sha256: [u8; 32] }

// A name becomes part of a path, so it can't be hidden, or differ from another only by case.
fn is_name(text: Str) -> Bool {
  1 <= text.size <= 64
    and not text.starts_with(".")
    and text.bytes.all(c => c is 'a'..='z' | '0'..='9' | '-' | '_' | '.')
}
