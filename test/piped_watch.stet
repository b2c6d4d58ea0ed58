// Watches the built server's 2,500 reports as a piped script does, which closes its sending side
// as soon as it has asked.
import server/listener { Connection }
import ./sessions { ask, reply_line, sign_in, with_server }
import ./uploads { line_for, scan, send_piece }

const count = 2_500

fn complete_specimens(edit museum: Connection) {
  for n in 1..=count {
    ask(edit museum, scan("s{n}", 1, [line_for("x")]), "OK")
    send_piece(edit museum, "PUT s{n} 1 0", "x", "OK complete")
  }
}

// Sends the requests, closes the sending side, and returns every line until the server closes.
fn pipe(requests: Str) -> List<Text> {
  var client = sign_in("desk"), lines = List<Text>()
  client.send(requests)
  client.flush()
  Net.shutdown(client.socket)
  loop {
    lines.push(reply_line(edit client) catch :closed { return lines })
  }
}

// Every request gets its whole reply, and that goes for the `earlier` ones too.
fn check_watch(after: Int, earlier: Int = 0) {
  replies = pipe("STATUS s1\n".repeat(earlier) + "WATCH {after}\n")
  if replies.count(reply => reply.starts_with("OK complete 1 0 1 ")) != earlier {
    panic("an earlier request wasn't answered")
  }

  lines = replies[earlier..]
  if lines.size != 1 + count - after { panic("WATCH {after} got {lines.size - 1} reports") }
  if lines[0] != "OK" { panic("WATCH {after} got {lines[0]}") }

  for n in after + 1..=count {
    if not lines[n - after].starts_with("COMPLETE {n} s{n} 1 on-time ") {
      panic("WATCH {after} got {lines[n - after]} for report {n}")
    }
  }
}

fn main() {
  with_server((edit museum, edit _desk) => {
    complete_specimens(edit museum)

    // However the server divides its work, these are on each side of a round number.
    for behind in 0..=count {
      if behind % 100 is 99 | 0 | 1 { check_watch(count - behind, earlier: behind % 3 * 1_000) }
    }

    for after in [0, 1_499] { check_watch(after) }
  })
}
