import ./outage { Start }

test parse_max_gap {
  "0"                         => 0s
  "3600"                      => 1h
  "0000000000000000000000007" => 7s
  "3601"                      => none
  "18446744073709551617"      => none
  "-0"                        => none
  "1_0"                       => none
  "1e1"                       => none
  "٣"                         => none
}

fn outage_between(
  from: Duration,
  to: Duration,
  lost: Count = 10,
  has_recovered: Bool = true,
) -> Outage {
  Outage {
    start: Start { from: Moment.epoch() + from, serial: 0 },
    extent: Extent { to: Moment.epoch() + to, lost, has_recovered },
  }
}

test "the gap may be as long as the limit, but no longer" {
  max_gap = each(0s, 1s, 1h)
  first = outage_between(0s, 5s)
  expect lines([first, outage_between(5s + max_gap, 2h)], max_gap)
    == [Line { whole: outage_between(0s, 2h, 20), parts: 2 }]

  too_late = outage_between(5s + max_gap + 1us, 2h)
  expect lines([first, too_late], max_gap) == [Line.of(first), Line.of(too_late)]
}

test "an outage that hasn't recovered can end a line, but nothing is joined after it" {
  after = outage_between(3s, 4s)
  expect lines([outage_between(0s, 1s), outage_between(2s, 3s, has_recovered: false), after], 1h)
    == [Line { whole: outage_between(0s, 3s, 20, has_recovered: false), parts: 2 }, Line.of(after)]
}

test "outages that overlap are joined, and the line ends at the latest `to`" {
  (to, latest) = each((6s, 9s), (9s, 9s), (12s, 12s))
  has_recovered = each(true, false)
  expect lines([outage_between(0s, 9s), outage_between(5s, to, 10, has_recovered)], 0s)
    == [Line { whole: outage_between(0s, latest, 20, has_recovered), parts: 2 }]
}

test "the gap is measured from the line's end, and not from that of an outage inside it" {
  (from, parts) = each((10s, 3), (10s + 1us, 2))
  expect lines(
    [outage_between(0s, 9s), outage_between(1s, 2s), outage_between(from, 1m)],
    1s,
  )[0].parts == parts
}
