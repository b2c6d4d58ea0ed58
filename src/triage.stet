// Chooses the specimens that the wire can rescue. A rescue puts bytes into the wire's queue, which
// uses up the slack of every specimen whose last piece is behind them. Rescues are taken in the
// queue's order, so each is behind all the earlier ones, and one running total is enough.
import ./backlogs { Backlog, ForecastKey }
import ./timing_proofs { can_carry, delay_at, end_of, is_in_forecast_order }
import ./terms { WireRate }

// Returns the positions of those to rescue, from among the backlogs that come after `after`. It
// stops once they have `enough` stranded pieces between them.
pub fn choose(
  backlogs: [Backlog],
  rate: WireRate,
  now: Moment,
  after: ForecastKey?,
  enough: Int,
) -> List<Size> {
  claim every at in result { at < backlogs.size and backlogs[at].stranded > 0 }

  // **Each specimen that's rescued, or was on time, is on time with all the rescues in the queue.**
  claim if is_in_forecast_order(backlogs) {
    every at, backlog in backlogs {
      if result.has(at) or is_on_time_by_wire(backlog, rate, now) {
        can_carry(
          backlog.wire_end + delay_at(end_of(backlog), backlogs, result),
          rate,
          now,
          backlog.due,
        )
      }
    }
  }

  slack_from = least_slacks(backlogs, rate, now)
  var chosen = List<Size>(), bytes: Size = 0, pieces: Size = 0

  // The specimens that have been passed are ahead of any later rescue, except for planned pieces
  // that are due with it.
  var slack_passed = no_limit
  for at, backlog in backlogs {
    invariant every i in chosen { i < at and backlogs[i].stranded > 0 }
    invariant every other in backlogs { 0 <= delay_at(end_of(other), backlogs, chosen) <= bytes }
    invariant if is_in_forecast_order(backlogs) {
      every i, other in backlogs {
        if chosen.has(i) or is_on_time_by_wire(other, rate, now) {
          delay_at(end_of(other), backlogs, chosen) <= other.slack(rate, now)
            and if i < at and other.planned > 0 and other.due == backlogs[at - 1].due {
              slack_passed <= other.slack(rate, now)
            }
        }
      }
    }

    if pieces >= enough { break }
    if at > 0 and backlogs[at - 1].due != backlog.due { slack_passed = no_limit }

    slack = backlog.slack(rate, now)
    is_rescued = backlog.stranded > 0
      and bytes + backlog.stranded <= min(slack, min(slack_passed, slack_from[at]))
      and backlog.comes_after(after)
    if is_rescued {
      chosen.push(at)
      bytes += backlog.stranded
      pieces += backlog.stranded_pieces
    }

    if backlog.planned > 0 and (is_rescued or not backlog.is_late(rate, now)) {
      slack_passed = min(slack_passed, slack)
    }
  }

  chosen
}

const no_limit = i128.max_value()

// For each position, the least slack of the on-time specimens from there on that need the wire.
fn least_slacks(backlogs: [Backlog], rate: WireRate, now: Moment) -> List<i128> {
  claim result.size == backlogs.size
  claim every later, backlog in backlogs {
    if is_on_time_by_wire(backlog, rate, now) {
      every at in 0..later + 1 { result[at] <= backlog.slack(rate, now) }
    }
  }

  var slacks = List.filled(backlogs.size, no_limit), least = no_limit
  for at, backlog in reverse backlogs {
    invariant every later in at..backlogs.size {
      if is_on_time_by_wire(backlogs[later], rate, now) {
        least <= backlogs[later].slack(rate, now)
          and every i in at..later + 1 { slacks[i] <= backlogs[later].slack(rate, now) }
      }
    }

    if backlog.uses_wire() and not backlog.is_late(rate, now) {
      least = min(least, backlog.slack(rate, now))
    }

    slacks[at] = least
  }

  slacks
}

spec fn is_on_time_by_wire(backlog: Backlog, rate: WireRate, now: Moment) -> Bool {
  backlog.stranded == 0
    and backlog.redirected + backlog.planned > 0
    and can_carry(backlog.wire_end, rate, now, backlog.due)
}
