test "however long the collector is held up in a list, the next is made within a second" (
  holdups_ms: List<u32>,
) with ListTurns = Semaphore.new(1) {
  for ms in holdups_ms {
    due = Clock.monotonic() + Int(ms) * 1ms + 1s
    _ = in_turn(() => {
      _ = tasks.sleep(Int(ms) * 1ms)
      none
    })

    _ = in_turn(() => none)
    expect Clock.monotonic() < due
  }
}

test "lists get a fifth of the time" with ListTurns = Semaphore.new(1) {
  time = each(1ms, 25ms)
  started = Clock.monotonic()
  _ = in_turn(() => {
    _ = tasks.sleep(time)
    none
  })

  expect Clock.monotonic() - started == time * 5
}
