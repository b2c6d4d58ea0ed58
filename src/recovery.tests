// Runs the model's histories through the real main, with crashes and power failures between steps.
import random
import time
import server/scenarios { kill, move_clock, power_loss, read_file, remove_file, start, write_file }
import ./clients {
  connect, desk, has_folder, listed, museum, reconnect, remove_tree, rename, send, send_bytes,
  with_server,
}
import ./draws
import ./model { Model, Step, moment, words }
import ./terms { PieceId }

with scenarios

fn path_of(id: PieceId) -> Text { "archive/{id.specimen}@{id.scan}/000{id.index}" }

fn send_piece(role: Str, request: Str, id: PieceId, is_intact: Bool, model: Model) -> Text {
  reply = send(role, "{request} {words(id)}")
  if reply.ends_with("\nERR down") { return "ERR down" }  // It came right behind SEND.

  size = reply.strip_prefix("SEND ")?.to_int() else return reply
  content = model.content(id) else panic("the server wants a piece that wasn't announced")
  expect size == content.size
  send_bytes(role, if is_intact { content.text() } else { "?".repeat(size) })
}

fn send_step(step: Step, model: Model) -> Text {
  match step {
    :scan(scan) => {
      (due, pieces) = (time.format(moment(scan.due)), scan.contents.map(content => content.text()))
      museum(clients.scan(scan.specimen, scan.number, due, pieces.map(piece => piece[..])))
    }
    :blocked_scan(scan, blocked) => {
      write_file("{path_of(blocked)}/in-the-way", "")
      reply = send_step(:scan(scan), model)
      remove_tree(path_of(blocked))
      reply
    }
    :offer(name, capacity, courier) => museum("DRIVE {name} {capacity} {courier}")
    :plan => museum("PLAN 1")
    :rescue(rate) => museum("RESCUE {rate}")
    :ship(name) => museum("SHIP {name}")
    :arrive(name) => desk("ARRIVE {name}")
    :close(name) => desk("CLOSE {name}")
    :unreadable(name, id) => desk("UNREADABLE {name} {words(id)}")
    :read(name, id, is_intact) => send_piece("desk", "READ {name}", id, is_intact, model)
    :put(id, is_intact) => send_piece("museum", "PUT", id, is_intact, model)
    :damage(id, content) => {
      if content is some(written) {
        write_file(path_of(id), written.text())
      } else {
        remove_file(path_of(id))
      }

      ""
    }
    :move_archive => {
      if model.is_archive_away { rename("aside", "archive") } else { rename("archive", "aside") }
      ""
    }
  }
}

// This is when the museum deletes its original, so it goes by the disk and not by the model.
fn expect_whole_files(step: Step) {
  :put(last, _) | :read(_, last, _) = step else panic("only a piece can complete a scan")
  for index, line in listed("ROUTES {last.specimen}") {
    file = read_file(path_of(PieceId { ..last, index }))
    expect line == "{last.specimen} {last.scan} {index} {file?.size else 0} received"
  }
}

// A request takes a moment to arrive, and the model only knows whole seconds. No other word of a
// history has a dot.
fn without_fractions(reply: Str) -> List<Text> { reply.lines().map(line => "{line.cut('.').0}") }

fn check_history(seed: u64, steps: Int, draw: fn(Model, edit random.Rng) -> Step) {
  with_server(() => {
    var rng = random.new(seed), expected = Model()
    for _ in 0..steps {
      // That's time enough for a step and its queries, and no two steps are whole half hours apart.
      expected.now += 70
      draws.pass_time(edit expected, edit rng)
      move_clock(moment(expected.now) - Clock.now())
      step = draw(expected, edit rng)
      reply = send_step(step, expected)
      if reply == "OK complete" { expect_whole_files(step) }
      expect reply == expected.reply(step)
      if reply == "ERR down" { reconnect() }
      expect has_folder("archive") == not expected.is_archive_away

      if rng.below(6) == 0 and not expected.is_archive_away {
        if rng.below(3) == 0 { kill() } else { power_loss() }
        start([])
        reconnect()
      }

      for (request, view) in expected.views() {
        expect without_fractions(museum(request)) == without_fractions(view)
      }
    }

    connect("watcher")
    expect without_fractions(send("watcher", "WATCH 0"))
      == without_fractions("OK\n{expected.reports.join("\n")}")

    if expected.is_archive_away { rename("aside", "archive") }
    for (id, content) in expected.archive() {
      expect read_file(path_of(id)) == content.map(saved => saved.text())
    }
  })
}

test "the server gives the model's replies, and keeps all that it confirmed" (seed: u64) {
  set_time_limit(120s)
  check_history(seed, 65, draws.ordinary_step)
}

// The rushed wire takes multiples of 450 or 600 seconds, and no multiple of 70 is one of those
// until the 45th step. So no piece is expected just at its due date, where a fraction would matter.
test "the same goes for a rush, with many specimens to rescue" (seed: u64) {
  set_time_limit(120s)
  check_history(seed, 40, draws.rushed_step)
}

test "the same goes for a troubled time, when the archive goes and rescans are cut short" (
  seed: u64,
) {
  set_time_limit(120s)
  check_history(seed, 60, draws.troubled_step)
}
