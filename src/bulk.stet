// Carries out PLAN, RESCUE and FORECAST, which go through the whole collection while other clients
// are served. Each returns its reply, or none if it was canceled.
import cores
import server/rules
import server/slots
import ./lateness
import ./packing { Progress }
import ./protocol { Query }
import ./queries
import ./rescue { Tally }
import ./state { State, database }
import ./terms { WireRate }

pub fn run_plan(rate: WireRate) -> Text? {
  plan = try reroute(
    Progress {},
    progress => progress.is_done,
    (edit state, so_far, now) => packing.plan_batch(edit state, so_far, rate, now),
  )

  (state, now) = (database.state(), Clock.now())
  late = try cores.compute(() => lateness.count(state, rate, now))
  "OK {plan.by_drive} {plan.by_wire} {late}"
}

pub fn run_rescue(rate: WireRate) -> Text? {
  tally = try reroute(
    Tally {},
    tally => tally.is_done,
    (edit state, so_far, now) => rescue.rescue_batch(edit state, so_far, rate, now),
  )

  "OK {tally.specimens} {tally.pieces} {tally.still_late}"
}

// Saves one batch after another, each as a change of its own, until the work is done.
//
// Plans and rescues all take turns. Otherwise one plan could close the lists of drives that another
// was still filling, or a rescue could find the wire full of pieces that were about to leave it.
fn reroute<T: Copy + Owned, E: Copy + Owned>(
  take start: T,
  is_done: fn(T) -> Bool,
  next_batch: fn(edit State, T, Moment) -> T fails E,
) -> T? {
  slots.run_when_free("plan", () => 1, forever, () => {
    var so_far = copy start
    while not is_done(so_far) {
      so_far =
        database.change(rules.no_caller(), (state, tx) => next_batch(edit state, so_far, tx.now))
    }

    so_far
  })
}

// Forecasts take turns, since each holds a record for every incomplete specimen.
pub fn run_forecast(query: Query) -> Text? {
  try slots.run_when_free("forecast", () => 1, forever, () => {
    (state, now) = (database.state(), Clock.now())
    cores.compute(() => queries.run(state, query, now))
  })
}
