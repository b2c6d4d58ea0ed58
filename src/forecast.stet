// When each incomplete specimen is expected, and which route it's waiting for.
import ./backlogs { Backlog, ForecastKey }
import ./timing_proofs { is_on_time }
import ./state { State }
import ./terms { Name, PageSize, ScanNumber, WireRate }
import ./validity { has_newest_pieces }

pub data Outlook {
  specimen: Name,
  scan: ScanNumber,
  is_late: Bool,
  due: Moment,
  // This isn't a Moment, since a slow wire may need longer than the calendar lasts.
  seconds: Int,
  bytes: Size,
  drive: Name?,  // It's none if the wire brings the last piece.
}

// Returns the first `count` that come after the named specimen, by due date and then by name.
pub fn page(
  state: State,
  rate: WireRate,
  now: Moment,
  count: PageSize,
  after: Name?,
) -> List<Outlook> {
  // **A specimen is shown as late exactly when one of its pieces is expected after its due date.**
  claim if succeeds and has_newest_pieces(state) {
    every outlook in result {
      outlook.is_late != is_on_time(state, outlook.specimen, rate, now)
    }
  }

  var start: ForecastKey? = none
  if after is some(specimen) {
    start = ForecastKey { due: state.specimen(specimen).due, specimen }
  }

  all = backlogs.survey(state, now)
  prove if has_newest_pieces(state) {
    every backlog in all {
      backlog.is_late(rate, now) != is_on_time(state, backlog.specimen, rate, now)
    }
  } by {
    prove every backlog in all {
      backlog.is_late(rate, now) != is_on_time(state, backlog.specimen, rate, now)
    } by {
      timing_proofs.backlog_shows_lateness(backlog, state, rate, now)
    }
  }

  first = all.partition_point(backlog => not backlog.comes_after(start))
  all[first..].first_items(count).map(backlog => outlook_of(state, backlog, rate, now))
}

fn outlook_of(state: State, backlog: Backlog, rate: WireRate, now: Moment) -> Outlook {
  claim if succeeds {
    result.specimen == backlog.specimen and result.is_late == backlog.is_late(rate, now)
  }

  var bytes: Size = 0, last: Delivery? = none
  for piece in state.pieces_of(backlog.specimen) {
    if piece.is_missing() { bytes += piece.checksum.size }
    :drive(drive) = piece.place else continue
    at = backlogs.arrival_by_drive(state, piece, now) else continue
    if last is not some(latest) or at > latest.at or (at == latest.at and drive < latest.drive) {
      last = Delivery { drive, at }
    }
  }

  wire_seconds = backlog.wire_end.ceil_div(rate)
  by_wire = Outlook {
    specimen: backlog.specimen,
    scan: state.specimen(backlog.specimen).scan,
    is_late: backlog.is_late(rate, now),
    due: backlog.due,
    seconds: wire_seconds,
    bytes,
    drive: none,
  }

  delivery = last else return by_wire
  seconds = (delivery.at - now).round_up(1s).seconds()
  if backlog.uses_wire() and wire_seconds >= seconds { return by_wire }
  Outlook { ..by_wire, seconds, drive: delivery.drive }
}

data Delivery { drive: Name, at: Moment }
