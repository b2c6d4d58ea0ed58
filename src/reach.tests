// Checks that the steps from draws.tests reach the cases that the random histories are there to
// try.
import random
import ./draws
import ./model { Model }
import ./terms { PieceId }

test "a few histories are enough to reach every outcome of a SCAN, a DRIVE, a READ and a PUT" {
  var scans = Set<Text>(), offers = Set<Text>(), reads = Set<Text>(), puts = Set<Text>()
  for seed in 0..100 {
    var rng = random.new(u64(seed)), model = Model()
    for _ in 0..60 {
      draws.pass_time(edit model, edit rng)
      step = draws.ordinary_step(model, edit rng)
      reply = model.reply(step)
      if step is :scan(_) { scans.add(reply) }
      if step is :offer(..) { offers.add(reply) }
      if step is :read(..) { reads.add(reply) }
      if step is :put(..) { puts.add(reply) }
    }
  }

  expect scans.keys().sorted() == ["ERR conflict", "ERR stale", "OK"]
  expect offers.keys().sorted() == ["ERR conflict", "ERR stage", "OK"]
  expect puts.keys().sorted()
    == ["ERR corrupt", "ERR stale", "ERR unknown", "OK complete", "OK duplicate", "OK received"]
  expect reads.has_all(puts) and reads.has("ERR stage")
}

test "a few histories are enough to lose pieces, and to plan, read and upload them afterward" {
  var cures = Set<Text>()
  for seed in 0..40 {
    var rng = random.new(u64(seed)), model = Model()
    for _ in 0..80 {
      draws.pass_time(edit model, edit rng)
      lost = model.queue().filter(piece => model.route(piece) == "wire lost").map(piece => piece.id)
      step = draws.ordinary_step(model, edit rng)
      _ = model.reply(step)
      if model.pieces.any(piece => lost.has(piece.id) and not model.queue().has(piece)) {
        cures.add(if step is :plan { "plan" } else if step is :read(..) { "read" } else { "put" })
      }
    }
  }

  expect cures.keys().sorted() == ["plan", "put", "read"]
}

test "a few histories are enough to keep some pieces and all, and to meet each that can't be kept" {
  var outcomes = Set<Text>()
  for seed in 0..40 {
    var rng = random.new(u64(seed)), model = Model()
    for _ in 0..80 {
      draws.pass_time(edit model, edit rng)
      (step, before) = (draws.ordinary_step(model, edit rng), copy model)
      _ = model.reply(step)
      :scan(scan) = step else continue
      if model.scans.size == before.scans.size { continue }

      for older in before.unchanged(scan) {
        outcomes.add(match before.files.get(older.id) {
          _ if not older.is_here => "missing"
          none => "gone"
          some(file) if file.size != older.size => "resized"
          some(_) if not before.has_intact_file(older.id) => "garbled"
          some(_) => if model.has_all_of(scan.specimen) { "complete" } else { "kept" }
        })
      }
    }
  }

  expect outcomes.keys().sorted() == ["complete", "garbled", "gone", "kept", "missing", "resized"]
}

test "a few rushed histories are enough to rescue some specimens, and to leave others" {
  var outcomes = Set<(Int, Bool)>()
  for seed in 0..20 {
    var rng = random.new(u64(seed)), model = Model()
    for _ in 0..40 {
      draws.pass_time(edit model, edit rng)
      step = draws.rushed_step(model, edit rng)
      reply = model.reply(step)
      if step is :rescue(_) and reply.split(' ').get(1)?.to_int() is some(rescued) {
        is_any_left =
          model.pieces.any(piece => model.arrival_by_drive(piece) is some(at) and at > piece.due)
        outcomes.add((min(rescued, 2), is_any_left))
      }
    }
  }

  expect outcomes.size == 6
}

test "a few troubled histories are enough to meet all that can befall an unfinished rescan" {
  var outcomes = Set<Text>()
  for seed in 0..20 {
    var rng = random.new(u64(seed)), model = Model()
    for _ in 0..60 {
      (step, before) = (draws.troubled_step(model, edit rng), copy model)
      reply = model.reply(step)
      :scan(scan) | :blocked_scan(scan, _) = step else continue
      for older in before.unfinished.get(scan.specimen) else [] {
        id = PieceId { ..older, scan: scan.number }
        outcomes.add(match before.pieces.first_where(piece => piece.id == id) {
          _ if reply != "OK" => if reply == "ERR down" { "cut short again" } else { "refused" }
          none => "replaced"
          _ if before.has_all_of(scan.specimen) => "complete"
          some(piece) if piece.is_here => if before.files.has(id) { "kept" } else { "deleted" }
          _ => if before.has_intact_file(older) { "missing" } else { "gone" }
        })
      }
    }
  }

  expect outcomes.keys().sorted()
    == ["complete", "cut short again", "deleted", "gone", "kept", "missing", "refused", "replaced"]
}
