const start = MonotonicTime.distant_past() + 1000h

fn Baseline.delay(edit self, sent: Duration, transit: Duration) -> Duration {
  now = start + sent + transit
  @observe(sent, Instant { steady: now, date: Moment.epoch() }, sender_gap: 0s)
  now - @due(sent)
}

test "a delay is measured against the quickest probe so far" {
  var baseline = Baseline()
  expect baseline.delay(0s, 30ms) == 0s
  expect baseline.delay(1s, 20ms) == 0s
  expect baseline.delay(2s, 500ms) == 480ms
}

test "a lasting change of route becomes normal after one to two minutes" {
  var baseline = Baseline()
  for second in 0..30 { _ = baseline.delay(second * 1s, 20ms) }
  for second in 30..120 { expect baseline.delay(second * 1s, 320ms) == 300ms }
  expect baseline.delay(120s, 320ms) == 0s
}

test "a long silence excuses a thousandth of its length, and no more" {
  var baseline = Baseline()
  _ = baseline.delay(0s, 20ms)
  expect baseline.delay(1s, 1h + 20ms) == 1h - 3601ms
}

test "a clock that drifts by 200 parts in a million never makes a probe late" {
  var baseline = Baseline()
  drift = each(200us, -200us)
  for second in 0..86_400 { expect baseline.delay(second * 1s, drift * second) < 25ms }
}
