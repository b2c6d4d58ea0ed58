// Compares the server's logic with a plain model, over random histories. The model keeps a flat
// list of pieces, and shares no code with the server.
import random
import sha256
import system { FakeDisk }
import server/saved_state
import ./archive
import ./catalog
import ./packing { Progress }
import ./protocol { Report }
import ./queries
import ./shipments
import ./state { State }
import ./terms { Checksum, PieceId }

with Fs, Disk, FileInfo, FileControl = FakeDisk.new()

// Times are in hours, and the wire carries a byte a second.
data ModelPiece {
  id: PieceId,
  size: Int,
  due: Int,
  why: Text,
  drive: Text? = none,
  is_here: Bool = false,
}

data ModelDrive {
  room: Int,
  courier: Int,
  stage: Text = "spare",
  deadline: Int = 0,
  list: List<PieceId> = [],
}

type Model {
  hour: Int = 0,
  pieces: List<ModelPiece> = [],
  drives: List<ModelDrive> = [],  // The one at position n is called "d{n}".
  completions: Int = 0,
}

fn Model.route(self, piece: ModelPiece) -> Text {
  if piece.is_here { return "received" }
  name = piece.drive else return "wire {piece.why}"
  drive = @drives[name[1..].to_int() else panic("a drive's name")]
  if drive.stage == "closed" { return "wire unread" }
  if @hour > drive.deadline { "wire overdue" } else { "drive {name}" }
}

fn Model.line(self, piece: ModelPiece) -> Text {
  "{piece.id.specimen} {piece.id.scan} {piece.id.index} {piece.size} {@route(piece)}"
}

fn Model.queue(self) -> List<ModelPiece> {
  @pieces
    .filter(piece => @route(piece).starts_with("wire"))
    .sorted_by(piece => (piece.due, @route(piece) == "wire planned", piece.id))
}

fn Model.plan(edit self) {
  var wire_seconds = 0
  for piece in @queue() {
    usable = List.filled_by(@drives.size, n => n).filter(n => {
      drive = @drives[n]
      drive.stage == "spare"
        and drive.room >= piece.size
        and drive.courier * 3600 < wire_seconds + piece.size
    })

    if usable.min_by(n => @drives[n].courier) is some(n) {
      @drives[n].room -= piece.size
      @drives[n].list.push(piece.id)
      for edit same in @pieces {
        if same.id == piece.id { same.drive = "d{n}" }
      }
    } else {
      wire_seconds += piece.size
    }
  }

  for edit drive in @drives {
    if drive.stage == "spare" and not drive.list.is_empty() {
      drive.stage = "packed"
      drive.deadline = @hour + drive.courier
    }
  }
}

// Returns whether the news should be accepted.
fn Model.hear(edit self, n: Int, report: Report) -> Bool {
  edit drive = @drives[n]
  match report {
    :closed => drive.stage = "closed"
    :shipped if drive.stage == "shipped" => {}
    :shipped if drive.stage == "packed" => {
      drive.stage = "shipped"
      drive.deadline = @hour + drive.courier
    }
    :arrived if drive.stage != "spare" => {
      drive.stage = "delivered"
      drive.deadline = @hour + 24
    }
    :unreadable(id) if drive.stage == "delivered" and drive.list.has(id) => {
      edit piece = @pieces.first_where(piece => piece.id == id) else return false
      drive.deadline = @hour + 24
      if piece.drive == "d{n}" {
        piece.drive = none
        piece.why = "unreadable"
      }
    }
    else => return false
  }

  true
}

fn Model.receive(edit self, id: PieceId) -> Text {
  edit piece = @pieces.first_where(piece => piece.id == id) else return "stale"
  if piece.is_here { return "duplicate" }
  piece.is_here = true
  if @pieces.any(other => other.id.specimen == id.specimen and not other.is_here) {
    return "received"
  }

  @completions += 1
  "complete"
}

// The model and the real State, with every piece that has ever been announced.
type World {
  model: Model = Model {},
  state: State = State {},
  history: List<(PieceId, Checksum)> = [],
}

fn at_hour(hour: Int) -> Moment { Moment.epoch() + 1h * hour }
fn zeros(size: Size) -> List<u8> { List.filled(size, u8(0)) }

fn World.announce(edit self, edit rng: random.Rng) {
  (specimen, due) = (["a", "b", "c", "d"][rng.below(4)], 10 * rng.below(3))
  scan = 1 + (@model.pieces.first_where(piece => piece.id.specimen == specimen)?.id.scan else 0)
  sizes = List.filled_by(1 + rng.below(4), _ => 1800 * (1 + rng.below(2)))
  checksums = sizes.map(size => Checksum { size, sha256: sha256.sha256(zeros(size)) })
  catalog.announce(edit @state, specimen, scan, at_hour(due), checksums)

  @model.pieces.retain(piece => piece.id.specimen != specimen)
  for index, size in sizes {
    id = PieceId { specimen, scan, index }
    @model.pieces.push(ModelPiece {
      id,
      size,
      due,
      why: if scan == 1 { "planned" } else { "rescanned" },
    })

    @history.push((id, checksums[index]))
  }
}

fn World.plan(edit self, edit rng: random.Rng) {
  for _ in 0..rng.below(3) {
    if @model.drives.size == 10 { break }  // "d10" would sort before "d2".
    (room, courier) = (1800 * (1 + rng.below(6)), 1 + rng.below(3))
    packing.offer(edit @state, "d{@model.drives.size}", room, courier * 3600)
    @model.drives.push(ModelDrive { room, courier })
  }

  @model.plan()
  var progress = Progress {}
  while not progress.is_done {
    progress = packing.plan_batch(edit @state, progress, 1, at_hour(@model.hour), 1 + rng.below(4))
  }
}

fn World.report(edit self, edit rng: random.Rng) {
  if @model.drives.is_empty() { return }
  n = rng.below(@model.drives.size)
  var reports: List<Report> = [:shipped, :shipped, :arrived, :arrived, :closed]
  for id in @model.drives[n].list { reports.push(:unreadable(id)) }
  report = reports[rng.below(reports.size)]

  var was_accepted = true
  shipments.record(edit @state, "d{n}", report, at_hour(@model.hour)) catch _ {
    was_accepted = false
  }

  expect was_accepted == @model.hear(n, report)
}

fn World.receive(edit self, edit rng: random.Rng) {
  (id, checksum) = copy rng.choice(@history.last_items(12)) else return
  verified = archive.save("archive", id, checksum, zeros)
  receipt: Text = catalog.receive(edit @state, verified, at_hour(@model.hour)).name catch e {
    e.name
  }

  expect receipt == @model.receive(id)
}

fn rows_of(listing: Str) -> List<Text> { listing.lines()[1..].map(line => "{line}") }

fn World.check(self) {
  now = at_hour(@model.hour)
  queue = queries.run(@state, :next(100), now)
  expect rows_of(queue) == @model.queue().map(piece => @model.line(piece))
  expect @state.completions.size() == @model.completions
  for name in @state.specimens.all().keys() {
    expected = @model.pieces.filter(piece => piece.id.specimen == name)
    reply = queries.run(@state, :routes(name), now)
    expect rows_of(reply) == expected.map(piece => @model.line(piece))
  }

  for n, drive in @model.drives {
    expect @state.cargo.all().under("d{n}").keys().map(key => key.1) == drive.list.sorted()
  }
}

test "every piece has the route that the model gives it, and no fair change breaks a rule" (
  seed: u64,
) {
  var rng = random.new(seed), world = World {}
  for _ in 0..50 {
    before = copy world.state
    match rng.below(10) {
      0..=1 => world.announce(edit rng)
      2 => world.plan(edit rng)
      3..=6 => world.report(edit rng)
      7..=8 => world.receive(edit rng)
      else => world.model.hour += [1, 1, 2, 24][rng.below(4)]
    }

    var tx = saved_state.fake_tx("", at_hour(world.model.hour))
    saved_state.run_rules(before, world.state, edit tx)
    expect tx.broken_rule is none
    world.check()
  }
}
