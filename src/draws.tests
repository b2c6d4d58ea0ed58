// Three ways of drawing the next step of a random history: ordinary, rushed and troubled. Each
// looks at the model to find a step that gets somewhere. reach.tests checks that they do.
import random
import ./model { Content, Model, Scan, Step, hour }
import ./terms { Name, PieceId }

const specimens: List<Name> = ["a", "ab", "b", "c"]

// Makes up a step. Most are ones that get somewhere, and the rest should be refused or change
// nothing.
pub fn ordinary_step(model: Model, edit rng: random.Rng) -> Step {
  // Otherwise few scans would get as far as their last piece.
  if rng.below(5) == 0 and model.queue().first() is some(next) {
    return :put(next.id, is_intact: true)
  }

  if rng.below(8) == 0 and rng.choice(model.files.keys().last_items(3)) is some(id) {
    content = model.content(id) else panic("only an announced piece has a file")
    if rng.below(5) == 0 { return :damage(id, Content { ..content, label: "garbled" }) }

    sizes: List<Int?> = [none, none, 0, 1799, 1800, 3601]
    return :damage(id, sizes[rng.below(sizes.size)].map(size => Content { ..content, size }))
  }

  any_drive: Name = "d{rng.below(12)}"
  any_piece = PieceId {
    specimen: specimens[rng.below(4)],
    scan: 1 + rng.below(4),
    index: rng.below(3),
  }

  var drive = copy any_drive, id = copy any_piece
  loaded = model.drives.filter(known => not known.list.is_empty())
  if rng.below(8) > 0 and rng.choice(loaded) is some(chosen) {
    drive = chosen.name
    if rng.below(8) > 0 { id = chosen.list[rng.below(chosen.list.size)].0 }
  }

  match rng.below(if loaded.is_empty() { 12 } else { 26 }) {
    0..=2 => :scan(any_scan(model, edit rng))
    3..=5 => :offer(any_drive, 1800 * (1 + rng.below(6)), hour * (1 + rng.below(2)))
    6..=7 => :plan
    8..=9 => :put(rng.choice(model.pieces)?.id else any_piece, is_intact: rng.below(4) > 0)
    10 => :put(id, is_intact: true)
    11..=12 => :ship(drive)
    13..=15 => :arrive(drive)
    16 => :close(drive)
    17..=18 => :unreadable(drive, id)
    19 if rng.choice(model.drives) is some(known) =>
      :offer(known.name, known.capacity, known.courier)
    20 => :rescue(2)
    else => :read(drive, id, is_intact: rng.below(4) > 0)
  }
}

// Returns a newer scan, or else an older or repeated one, whose details may have been altered.
fn any_scan(model: Model, edit rng: random.Rng) -> Scan {
  specimen = specimens[rng.below(4)]
  number = (model.newest(specimen)?.number else 0) + 1 + rng.below(2)
  due = hour * [0, 2, 10][rng.below(3)]
  sizes = List.filled_by(1 + rng.below(4), _ => 1800 * (1 + rng.below(2)))
  contents = contents_for(model, specimen, sizes, edit rng)
  earlier = rng.choice(model.scans) else return Scan { specimen, number, due, contents }
  match rng.below(10) {
    0 => earlier
    1 => Scan { ..earlier, due }
    2 => Scan { ..earlier, contents }
    3 => Scan { ..earlier, number: max(earlier.number - 1, 1) }
    else => Scan { specimen, number, due, contents }
  }
}

// A new piece is like no other, so a file can't pass for another's. But half of the rescans mostly
// repeat one of the specimen's last two scans.
fn contents_for(model: Model, specimen: Name, sizes: [Int], edit rng: random.Rng) -> List<Content> {
  var contents = List.filled_by(sizes.size, index => {
    Content { label: "{model.scans.size} {index}", size: sizes[index] }
  })

  if rng.below(2) == 0 { return contents }

  recent = model.scans.filter(scan => scan.specimen == specimen).reversed()
  earlier = recent.get(if rng.below(4) == 0 { 1 } else { 0 }) else return contents
  for index in 0..min(contents.size, earlier.contents.size) {
    if rng.below(5) > 0 { contents[index] = earlier.contents[index] }
  }

  contents
}

// Makes up a step in a rush, where many scans are due within hours and the couriers are too slow.
pub fn rushed_step(model: Model, edit rng: random.Rng) -> Step {
  match rng.below(16) {
    0..=4 => {
      specimen: Name = "s{rng.below(8)}"
      sizes = List.filled_by(1 + rng.below(3), _ => hour * (1 + rng.below(3)))
      :scan(Scan {
        specimen,
        number: (model.newest(specimen)?.number else 0) + 1,
        due: hour * (model.now / hour + 2 + rng.below(3)),
        contents: contents_for(model, specimen, sizes, edit rng),
      })
    }
    5..=6 => :offer("d{model.drives.size}", hour * (1 + rng.below(8)), hour * (2 + rng.below(4)))
    7..=8 => :plan
    9..=11 => :rescue([2, 3, 4, 6, 8][rng.below(5)])
    else => ordinary_step(model, edit rng)
  }
}

// Makes up a step in a troubled time, when the archive comes and goes, and rescans are cut short.
pub fn troubled_step(model: Model, edit rng: random.Rng) -> Step {
  if rng.below(if model.is_archive_away { 4 } else { 12 }) == 0 { return :move_archive }

  step = step_around_rescan(model, edit rng)
  match step {
    :damage(..) if model.is_archive_away => :move_archive
    :blocked_scan(scan, _) if model.is_archive_away => :scan(scan)
    else => step
  }
}

// Most steps are about one specimen, so that much happens to a rescan before it's repeated.
fn step_around_rescan(model: Model, edit rng: random.Rng) -> Step {
  known = model.newest("a") else {
    contents = contents_for(model, "a", [1800; 4], edit rng)
    return :scan(Scan { specimen: "a", number: 1, due: hour, contents })
  }

  match rng.below(12) {
    0..=3 if rng.choice(model.queue()) is some(piece) => :put(piece.id, is_intact: true)
    4..=5 => blocked_scan(model, known, edit rng)
    6 if rng.choice(model.keepable(known)) is some(older) =>
      :damage(if rng.below(3) == 0 { older } else { PieceId { ..older, scan: known.number } }, none)
    0..=8 if model.keepable(known).is_empty() => {
      var newer = Scan { ..known, number: known.number + 1 }
      if rng.below(2) == 0 and newer.contents.size > 1 {
        newer.contents[1] = Content { label: "{model.scans.size} 1", size: 1800 }
      }

      blocked_scan(model, newer, edit rng)
    }
    else => ordinary_step(model, edit rng)
  }
}

// Usually puts something in the way of a file that this SCAN would save.
fn blocked_scan(model: Model, scan: Scan, edit rng: random.Rng) -> Step {
  older = rng.choice(model.keepable(scan)) else return :scan(scan)
  id = PieceId { ..older, scan: scan.number }
  if rng.below(4) == 0 or model.files.has(id) or not model.has_intact_file(older) {
    return :scan(scan)
  }

  :blocked_scan(scan, id)
}

// Now and then, lets some whole hours go by.
pub fn pass_time(edit model: Model, edit rng: random.Rng) {
  if rng.below(8) == 0 { model.now += hour * [1, 1, 2, 24][rng.below(4)] }
}
