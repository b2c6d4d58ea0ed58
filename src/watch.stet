// Carries out WATCH, which takes over its connection.
import tasks
import server/listener
import ./protocol { max_line_size }
import ./queries
import ./refusal { Refusal }
import ./state { database }

const reports_per_send = 1_000

// Sends every report after the numbered one, and then each new one, until the connection ends.
pub fn send_reports(edit connection: listener.Connection, after: Int) -> never {
  if after > database.state().reports.size() { fail Refusal.unknown }

  connection.send("OK\n")
  connection.idle_timeout = forever  // A watcher only listens. TCP keepalive drops a dead one.
  var last_sent = after
  loop {
    reports = database.state().reports.all().after(last_sent).limit(reports_per_send).to_list()
    for (number, report) in reports {
      connection.send("{queries.report_line(number, report)}\n")
      last_sent = number
    }

    // A read ends the connection if the client has closed its sending side, so catch up first.
    if reports.size == reports_per_send {
      if not tasks.yield_now() { fail listener.EndReason.aborted }
      continue
    }

    next = database.watch(state => state.reports.has(last_sent + 1))
    connection.mark_idle()
    _ = connection.read_line_or(max_line_size, next.key, () => next.is_due()) else continue
    fail Refusal.syntax
  }
}
