// Chooses the specimens that the wire can rescue. A rescue puts bytes into the wire's queue, which
// uses up the slack of every specimen whose last piece is behind them. Rescues are taken in the
// queue's order, so each is behind all the earlier ones, and one running total is enough.
import ./backlogs { Backlog }
import ./terms { Name, WireRate }

// Returns the positions of those to rescue, from among the backlogs that come after `after`. It
// stops once they have `enough` stranded pieces between them.
pub fn choose(
  backlogs: [Backlog],
  rate: WireRate,
  now: Moment,
  after: (Moment, Name)?,
  enough: Int,
) -> List<Size> {
  slack_from = least_slacks(backlogs, rate, now)
  var chosen = List<Size>(), bytes: Size = 0, pieces: Size = 0

  // The specimens that have been passed are ahead of any later rescue, except for planned pieces
  // that are due with it.
  var slack_passed = no_limit
  for at, backlog in backlogs {
    if pieces >= enough { break }
    if at > 0 and backlogs[at - 1].due != backlog.due { slack_passed = no_limit }

    slack = backlog.slack(rate, now)
    is_rescued = backlog.stranded > 0
      and bytes + backlog.stranded <= min(slack, min(slack_passed, slack_from[at]))
      and backlog.comes_after(after)
    if is_rescued {
      chosen.push(at)
      bytes += backlog.stranded
      pieces += backlog.stranded_pieces
    }

    if backlog.planned > 0 and (is_rescued or not backlog.is_late(rate, now)) {
      slack_passed = min(slack_passed, slack)
    }
  }

  chosen
}

const no_limit = i128.max_value()

// For each position, the least slack of the on-time specimens from there on that need the wire.
fn least_slacks(backlogs: [Backlog], rate: WireRate, now: Moment) -> List<i128> {
  var slacks = List.filled(backlogs.size, no_limit), least = no_limit
  for at, backlog in reverse backlogs {
    if backlog.uses_wire() and not backlog.is_late(rate, now) {
      least = min(least, backlog.slack(rate, now))
    }

    slacks[at] = least
  }

  slacks
}
