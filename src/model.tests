// A plain model of the server, written from PROTOCOL.md and NOTES.md. It keeps a flat list of
// pieces, and shares no code with the server. histories.tests and recovery.tests compare the two,
// over the steps that draws.tests makes up.
import time
import ./terms { Name, PieceId }

// Times are in seconds from the start of a history, and a plan's wire carries a byte a second.
pub fn moment(second: Int) -> Moment { Moment.from_seconds(1_900_000_000 + second) }

pub const hour = 3600

// A piece's bytes are its label, padded or cut to its size.
pub data Content { label: Text, size: Int }

pub fn Content.text(self) -> Text { @label.pad_end(@size, '.').first_bytes(@size) }

pub data Scan { specimen: Name, number: Int, due: Int, contents: List<Content> }

pub type Step =
  | scan(Scan)
  | blocked_scan(Scan, PieceId)  // That piece's file can't be saved during this request.
  | offer(drive: Name, capacity: Int, courier: Int)
  | plan
  | rescue(rate: Int)
  | ship(Name)
  | arrive(Name)
  | close(Name)
  | unreadable(Name, PieceId)
  | read(Name, PieceId, is_intact: Bool)
  | put(PieceId, is_intact: Bool)
  | damage(PieceId, Content?)  // Someone overwrites the piece's file, or with none, deletes it.
  | move_archive               // Someone moves it aside, or back again.

pub data Piece {
  id: PieceId,
  size: Int,
  due: Int,
  why: Text,
  drive: Name? = none,
  is_here: Bool = false,
}

pub data Drive {
  name: Name,
  capacity: Int,
  courier: Int,
  stage: Text = "spare",
  deadline: Int = 0,
  list: List<(PieceId, Int)> = [],
}

fn Drive.load(self) -> Int { @list.sum(((_, size)) => size) }

pub type Model {
  pub now: Int = 0,
  pub readonly reports: List<Text> = [],
  pub readonly is_archive_away: Bool = false,
  pub readonly scans: List<Scan> = [],  // Every one that was accepted, oldest first.
  pub readonly pieces: List<Piece> = [],
  pub readonly drives: List<Drive> = [],
  pub readonly files: Map<PieceId, Content> = Map(),  // The archive, which has older scans too.
  // The older scan's pieces that each rescan may keep, until it has been answered OK.
  pub readonly unfinished: Map<Name, List<PieceId>> = Map(),
}

pub fn Model.new() -> Model { Model {} }

pub fn words(id: PieceId) -> Text { "{id.specimen} {id.scan} {id.index}" }

// Takes the step, and returns the server's last reply to it.
pub fn Model.reply(edit self, step: Step) -> Text {
  match step {
    :scan(scan) => @announce(scan, none)
    :blocked_scan(scan, blocked) => @announce(scan, blocked)
    :offer(name, capacity, courier) => @offer(Drive { name, capacity, courier })
    :plan => @plan()
    :rescue(rate) => @rescue(rate)
    :ship(name) | :arrive(name) | :close(name) => @move_drive(name, step)
    :unreadable(name, id) => @refusal_at_desk(name, id) else @give_up(name, id)
    :read(name, id, is_intact) => @refusal_at_desk(name, id) else @unload(name, id, is_intact)
    :put(id, is_intact) => @refusal(id) else @receive(id, is_intact)
    :damage(id, content) => {
      if content is some(written) { @files[id] = written } else { _ = @files.swap_remove(id) }
      ""
    }
    :move_archive => {
      @is_archive_away = not @is_archive_away
      ""
    }
  }
}

pub fn Model.newest(self, specimen: Str) -> Scan? {
  @scans.last_where(scan => scan.specimen == specimen)
}

// What was announced for a piece, of any scan.
pub fn Model.content(self, id: PieceId) -> Content? {
  scan = try @scans.first_where(scan => scan.specimen == id.specimen and scan.number == id.scan)
  scan.contents.get(id.index)
}

fn Model.announce(edit self, scan: Scan, blocked: PieceId?) -> Text {
  var why = "planned"
  if @newest(scan.specimen) is some(known) {
    if scan.number < known.number { return "ERR stale" }
    if scan.number == known.number {
      return if scan == known { @keep(scan, blocked) } else { "ERR conflict" }
    }

    why = "rescanned"
  }

  @unfinished[scan.specimen] = @keepable(scan)
  @scans.push(scan)
  @pieces.retain(piece => piece.id.specimen != scan.specimen)
  for index, content in scan.contents {
    id = PieceId { specimen: scan.specimen, scan: scan.number, index }
    @pieces.push(Piece { id, size: content.size, due: scan.due, why })
  }

  @keep(scan, blocked)
}

pub fn Model.keepable(self, scan: Scan) -> List<PieceId> {
  if @newest(scan.specimen) == scan { return @unfinished.get(scan.specimen) else [] }
  @unchanged(scan).filter(piece => piece.is_here).map(piece => piece.id)
}

fn Model.keep(edit self, scan: Scan, blocked: PieceId?) -> Text {
  for older in @keepable(scan) {
    if @has_all_of(scan.specimen) { break }
    if @is_archive_away { return "ERR down" }

    (id, content) = (PieceId { ..older, scan: scan.number }, scan.contents[older.index])
    is_here = @pieces.any(piece => piece.id == id and piece.is_here)
    if is_here and @files.get(id)?.size == content.size { continue }
    if not @has_intact_file(older) { continue }
    if id == blocked { return "ERR down" }

    @files[id] = content
    _ = @receive(id, true)
  }

  _ = @unfinished.swap_remove(scan.specimen)
  "OK"
}

// The pieces on record that this scan has too, at the same index.
pub fn Model.unchanged(self, scan: Scan) -> List<Piece> {
  @pieces.filter(piece => {
    piece.id.specimen == scan.specimen and scan.contents.get(piece.id.index) == @content(piece.id)
  })
}

pub fn Model.has_intact_file(self, id: PieceId) -> Bool { @files.get(id) == @content(id) }

fn Model.report(edit self, specimen: Name) {
  scan = @newest(specimen) else panic("it was announced")
  timing = if @now > scan.due { "late" } else { "on-time" }
  @reports.push("COMPLETE {@reports.size + 1} {specimen} {scan.number} {timing} {stamp(@now)}")
}

fn Model.offer(edit self, drive: Drive) -> Text {
  if @drives.first_where(known => known.name == drive.name) is some(known) {
    is_repeat = known.capacity == drive.capacity and known.courier == drive.courier
    if not is_repeat { return "ERR conflict" }
    return if known.stage is "shipped" | "delivered" | "closed" { "ERR stage" } else { "OK" }
  }

  @drives.push(drive)
  @drives.sort_by(known => known.name[..])
  "OK"
}

fn Model.plan(edit self) -> Text {
  var wire_seconds = 0, by_drive = 0, by_wire = 0
  var late = @pieces.count(piece => @arrival_by_drive(piece) is some(at) and at > piece.due)
  for piece in @queue() {
    usable = List.filled_by(@drives.size, n => n).filter(n => {
      drive = @drives[n]
      drive.stage == "spare"
        and drive.load() + piece.size <= drive.capacity
        and drive.courier < wire_seconds + piece.size
    })

    if usable.min_by(n => @drives[n].courier) is some(n) {
      @drives[n].list.push((piece.id, piece.size))
      for edit same in @pieces {
        if same.id == piece.id { same.drive = @drives[n].name }
      }

      by_drive += 1
      if @now + @drives[n].courier > piece.due { late += 1 }
    } else {
      wire_seconds += piece.size
      by_wire += 1
      if @now + wire_seconds > piece.due { late += 1 }
    }
  }

  for edit drive in @drives {
    if drive.stage == "spare" and not drive.list.is_empty() {
      drive.stage = "packed"
      drive.deadline = @now + drive.courier
    }
  }

  "OK {by_drive} {by_wire} {late}"
}

// Tries each specimen's move, and takes it back if it does no good or does harm.
fn Model.rescue(edit self, rate: Int) -> Text {
  var rescued = 0, moved = 0
  for scan in @agenda() {
    stranded = @pieces.filter(piece => {
      piece.id.specimen == scan.specimen and @arrival_by_drive(piece) is some(at) and at > piece.due
    })

    if stranded.is_empty() { continue }

    (untouched, were_late) = (copy @pieces, @late_specimens(rate))
    for edit piece in @pieces {
      if stranded.has(piece) {
        piece.drive = none
        piece.why = "rescued"
      }
    }

    are_late = @late_specimens(rate)
    if not are_late.has(scan.specimen) and were_late.has_all(are_late) {
      rescued += 1
      moved += stranded.size
    } else {
      @pieces = untouched
    }
  }

  "OK {rescued} {moved} {@late_specimens(rate).size}"
}

fn Model.late_specimens(self, rate: Int) -> Set<Name> {
  queue = @queue()
  late = @pieces.filter(piece => not piece.is_here and @arrival(piece, queue, rate) > piece.due)
  Set.of(late.map(piece => piece.id.specimen))
}

// When the piece is expected, if its route is a drive.
pub fn Model.arrival_by_drive(self, piece: Piece) -> Int? {
  drive = try @drives.first_where(drive => @route(piece) == "drive {drive.name}")
  match drive.stage {
    "shipped" => drive.deadline
    "delivered" => @now
    else => @now + drive.courier
  }
}

fn Model.move_drive(edit self, name: Name, step: Step) -> Text {
  edit drive = @drives.first_where(drive => drive.name == name) else return "ERR unknown"
  match step {
    :close(_) => drive.stage = "closed"
    :ship(_) if drive.stage == "shipped" => {}
    :ship(_) if drive.stage == "packed" => {
      drive.stage = "shipped"
      drive.deadline = @now + drive.courier
    }
    :arrive(_) if drive.stage != "spare" => {
      drive.stage = "delivered"
      drive.deadline = @now + 24 * hour
    }
    else => return "ERR stage"
  }

  "OK"
}

fn Model.refusal(self, id: PieceId) -> Text? {
  if @pieces.any(piece => piece.id == id) { return none }
  if id.scan < (@newest(id.specimen)?.number else 0) { "ERR stale" } else { "ERR unknown" }
}

fn Model.refusal_at_desk(self, name: Name, id: PieceId) -> Text? {
  drive = @drives.first_where(drive => drive.name == name) else return "ERR unknown"
  if drive.stage != "delivered" { return "ERR stage" }
  if drive.list.any(line => line.0 == id) { @refusal(id) } else { "ERR unknown" }
}

fn Model.allow_another_day(edit self, name: Name) {
  for edit drive in @drives {
    if drive.name == name { drive.deadline = @now + 24 * hour }
  }
}

fn Model.give_up(edit self, name: Name, id: PieceId) -> Text {
  @allow_another_day(name)
  for edit piece in @pieces {
    if piece.id == id and piece.drive == name {
      piece.drive = none
      piece.why = "unreadable"
    }
  }

  "OK"
}

fn Model.unload(edit self, name: Name, id: PieceId, is_intact: Bool) -> Text {
  reply = @receive(id, is_intact)
  if reply == "ERR corrupt" { _ = @give_up(name, id) }
  if reply is not "OK duplicate" | "ERR down" { @allow_another_day(name) }
  reply
}

fn Model.receive(edit self, id: PieceId, is_intact: Bool) -> Text {
  edit piece = @pieces.first_where(piece => piece.id == id) else panic("it wasn't refused")
  if piece.is_here { return "OK duplicate" }
  if @is_archive_away { return "ERR down" }
  if not is_intact { return "ERR corrupt" }
  piece.is_here = true
  @files[id] = @content(id) else panic("it was announced")
  if not @has_all_of(id.specimen) { return "OK received" }

  for edit other in @pieces {
    if other.id.specimen == id.specimen and @files.get(other.id)?.size != other.size {
      other.is_here = false
      other.drive = none
      other.why = "lost"
    }
  }

  if not @has_all_of(id.specimen) { return "OK received" }
  @report(id.specimen)
  "OK complete"
}

pub fn Model.has_all_of(self, specimen: Str) -> Bool {
  @pieces.all(piece => piece.id.specimen != specimen or piece.is_here)
}

fn stamp(second: Int) -> Text { time.format(moment(second)) }
fn listing(lines: [Text]) -> Text { "OK {lines.size}" + lines.map(line => "\n{line}").join("") }

pub fn Model.route(self, piece: Piece) -> Text {
  if piece.is_here { return "received" }
  drive = @drives.first_where(drive => piece.drive == drive.name) else return "wire {piece.why}"
  if drive.stage == "closed" { return "wire unread" }
  if @now > drive.deadline { "wire overdue" } else { "drive {drive.name}" }
}

fn Model.routes(self, pieces: [Piece]) -> Text {
  listing(pieces.map(piece => "{words(piece.id)} {piece.size} {@route(piece)}"))
}

pub fn Model.queue(self) -> List<Piece> {
  @pieces
    .filter(piece => @route(piece).starts_with("wire"))
    .sorted_by(piece => (piece.due, @route(piece) == "wire planned", piece.id))
}

fn Model.drive_line(self, drive: Drive) -> Text {
  line = "{drive.name} {drive.stage} {drive.load()} {drive.capacity}"
  if drive.stage is "spare" | "closed" { return line }
  "{line} {if @now > drive.deadline { "overdue" } else { "expected" }} {stamp(drive.deadline)}"
}

fn Model.packing_list(self, lines: [(PieceId, Int)]) -> Text {
  listing(lines.map(((id, size)) => {
    piece = @pieces.first_where(piece => piece.id == id) else return "{words(id)} {size} stale"
    "{words(id)} {size} {if piece.is_here { "received" } else { "missing" }}"
  }))
}

// The queries that show all that a client can see, each with its reply.
pub fn Model.views(self) -> List<(Text, Text)> {
  var views: List<(Text, Text)> = [
    ("NEXT 100", @routes(@queue())),
    ("NEXT 2", @routes(@queue().first_items(2))),
    ("DRIVES", listing(@drives.map(drive => @drive_line(drive)))),
  ]

  for scan in @agenda() {
    name = scan.specimen
    pieces = @pieces.filter(piece => piece.id.specimen == name)
    missing = pieces.count(piece => not piece.is_here)
    progress = if missing == 0 { "complete" } else { "incomplete" }
    status = "OK {progress} {scan.number} {missing} {pieces.size} {stamp(scan.due)}"
    views.push(("STATUS {name}", status))
    views.push(("ROUTES {name}", @routes(pieces)))
  }

  for drive in @drives {
    lines = drive.list.sorted()
    whole: Text = if drive.stage == "spare" { "ERR stage" } else { @packing_list(lines) }
    views.push(("LIST {drive.name} 100", whole))
    (first, _) = lines.first() else continue
    views.push(("LIST {drive.name} 1 {words(first)}", @packing_list(lines[1..].first_items(1))))
  }

  views
}

// When a missing piece is expected.
fn Model.arrival(self, piece: Piece, queue: [Piece], rate: Int) -> Int {
  at = queue.find(piece) else return @arrival_by_drive(piece) else panic("it has no route")
  @now + queue[..at + 1].sum(ahead => ahead.size).ceil_div(rate)
}

// The newest scan of each specimen, by due date and then by name.
fn Model.agenda(self) -> List<Scan> {
  @scans
    .filter(scan => @newest(scan.specimen) == scan)
    .sorted_by(scan => (scan.due, scan.specimen[..]))
}

// It's none if the scan is complete.
fn Model.forecast_line(self, scan: Scan, queue: [Piece], rate: Int) -> Text? {
  missing = @pieces.filter(piece => piece.id.specimen == scan.specimen and not piece.is_here)
  expected = try missing.map(piece => @arrival(piece, queue, rate)).max()
  last_routes =
    missing.filter(piece => @arrival(piece, queue, rate) == expected).map(piece => @route(piece))
  is_by_wire = last_routes.any(route => route.starts_with("wire"))
  route: Text = if is_by_wire { "wire" } else { last_routes.sorted()[0] }
  timing = if expected > scan.due { "late" } else { "on-time" }
  bytes = missing.sum(piece => piece.size)
  "{scan.specimen} {scan.number} {timing} {stamp(scan.due)} {expected - @now} {bytes} {route}"
}

// The whole forecast, and the page after each specimen, each with its reply.
pub fn Model.forecasts(self, rate: Int) -> List<(Text, Text)> {
  (agenda, queue) = (@agenda(), @queue())
  lines = agenda.map(scan => @forecast_line(scan, queue, rate))
  var views: List<(Text, Text)> = [("FORECAST {rate} 100", listing(lines.filter_map(line => line)))]
  for at, scan in agenda {
    rest = lines[at + 1..].filter_map(line => line)
    views.push(("FORECAST {rate} 2 {scan.specimen}", listing(rest.first_items(2))))
  }

  views
}

// Every piece that was ever announced, with what's in its file if it should have one.
pub fn Model.archive(self) -> List<(PieceId, Content?)> {
  var files = List<(PieceId, Content?)>()
  for scan in @scans {
    for index in 0..scan.contents.size {
      id = PieceId { specimen: scan.specimen, scan: scan.number, index }
      files.push((id, @files.get(id)))
    }
  }

  files
}
