test "a scan that's complete at its due date is on time, and one that's a moment later isn't" {
  due = Moment.epoch()
  report = Report { specimen: "trex", scan: 2, at: due, due }
  expect report_line(1, report) == "COMPLETE 1 trex 2 on-time 1970-01-01T00:00:00.000Z"
  expect report_line(1, Report { ..report, at: due + 1ms })
    == "COMPLETE 1 trex 2 late 1970-01-01T00:00:00.001Z"
}
