// Parses the lines that clients send. PROTOCOL.md lists the commands.
import codec
import time
import ./refusal { Refusal }
import ./terms {
  Capacity, Checksum, CourierSeconds, Name, PageSize, PieceCount, PieceId, PieceIndex, PieceSize,
  ScanNumber, WireRate,
}

pub const max_line_size = 512

pub type Request =
  | query(Query)
  | scan(specimen: Name, number: ScanNumber, due: Moment, piece_count: PieceCount)
  | put(PieceId)
  | offer(drive: Name, capacity: Capacity, courier: CourierSeconds)
  | plan(WireRate)
  | rescue(WireRate)
  | news(drive: Name, DriveNews)
  | read(drive: Name, PieceId)
  | watch(after: Int)

// What a client says has happened to a drive.
pub type DriveNews = shipped | arrived | unreadable(PieceId) | closed

pub type Query =
  | next(count: PageSize)
  | routes(specimen: Name)
  | status(specimen: Name)
  | drives
  | list(drive: Name, count: PageSize, after: PieceId?)
  | forecast(rate: WireRate, count: PageSize, after: Name?)

// Parses a connection's first line, and returns its token.
pub fn parse_hello(line: [u8]) -> Text {
  ["HELLO", token] = words_of(line) else fail Refusal.denied
  token
}

pub fn parse_request(line: [u8]) -> Request {
  match words_of(line) {
    ["SCAN", specimen, number, due, count] =>
      :scan(parse_name(specimen), parse_scan_number(number), parse_time(due), parse_count(count))
    ["PUT", specimen, scan, index] => :put(parse_piece_id(specimen, scan, index))
    ["DRIVE", drive, capacity, courier] => :offer(
      parse_name(drive),
      Capacity.of(parse_number(capacity)) else fail Refusal.syntax,
      CourierSeconds.of(parse_number(courier)) else fail Refusal.syntax,
    )
    ["PLAN", rate] => :plan(parse_rate(rate))
    ["RESCUE", rate] => :rescue(parse_rate(rate))
    ["FORECAST", rate, count] => :query(:forecast(parse_rate(rate), parse_page_size(count), none))
    ["FORECAST", rate, count, specimen] =>
      :query(:forecast(parse_rate(rate), parse_page_size(count), parse_name(specimen)))
    ["SHIP", drive] => :news(parse_name(drive), :shipped)
    ["ARRIVE", drive] => :news(parse_name(drive), :arrived)
    ["CLOSE", drive] => :news(parse_name(drive), :closed)
    ["READ", drive, specimen, scan, index] =>
      :read(parse_name(drive), parse_piece_id(specimen, scan, index))
    ["UNREADABLE", drive, specimen, scan, index] =>
      :news(parse_name(drive), :unreadable(parse_piece_id(specimen, scan, index)))
    ["DRIVES"] => :query(:drives)
    ["LIST", drive, count] => :query(:list(parse_name(drive), parse_page_size(count), none))
    ["LIST", drive, count, specimen, scan, index] => :query(
      :list(parse_name(drive), parse_page_size(count), parse_piece_id(specimen, scan, index))
    )
    ["STATUS", specimen] => :query(:status(parse_name(specimen)))
    ["WATCH", after] => :watch(parse_number(after))
    ["NEXT", count] => :query(:next(parse_page_size(count)))
    ["ROUTES", specimen] => :query(:routes(parse_name(specimen)))
    else => fail Refusal.syntax
  }
}

// Parses one of the lines that follow SCAN.
pub fn parse_checksum(line: [u8]) -> Checksum {
  [size, hex] = words_of(line) else fail Refusal.syntax
  digest = codec.from_hex(hex) else fail Refusal.syntax
  if digest.size != 32 { fail Refusal.syntax }

  var sha256: [u8; 32] = [0; 32]
  for at, byte in digest { sha256[at] = byte }
  Checksum { size: PieceSize.of(parse_number(size)) else fail Refusal.syntax, sha256 }
}

fn words_of(line: [u8]) -> List<Str> { (line.utf8() else fail Refusal.syntax).words().list() }

fn parse_number(word: Str) -> Int { word.parse_digits(10) else fail Refusal.syntax }
fn parse_name(word: Str) -> Name { Name.of(word) else fail Refusal.syntax }
fn parse_time(word: Str) -> Moment { time.parse(word) else fail Refusal.syntax }

fn parse_scan_number(word: Str) -> ScanNumber {
  ScanNumber.of(parse_number(word)) else fail Refusal.syntax
}

fn parse_count(word: Str) -> PieceCount {
  PieceCount.of(parse_number(word)) else fail Refusal.syntax
}

fn parse_rate(word: Str) -> WireRate { WireRate.of(parse_number(word)) else fail Refusal.syntax }

fn parse_page_size(word: Str) -> PageSize {
  PageSize.of(parse_number(word)) else fail Refusal.syntax
}

fn parse_piece_id(specimen: Str, scan: Str, index: Str) -> PieceId {
  PieceId {
    specimen: parse_name(specimen),
    scan: parse_scan_number(scan),
    index: PieceIndex.of(parse_number(index)) else fail Refusal.syntax,
  }
}
