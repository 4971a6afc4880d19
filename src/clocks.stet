// Reads the steady clock and the date together, so that one can be set against the other.

// One point in time, on both clocks.
pub data Instant { steady: MonotonicTime, date: Moment }

// An earlier point in time, dated as if the date hadn't been set since.
pub fn Instant.back_to(self, steady: MonotonicTime) -> Instant {
  Instant { steady, date: @date - (@steady - steady) }
}

pub const tolerance = 1ms

// If the program is held up between the two, it reads them again.
pub fn read() -> Instant {
  loop {
    now = Instant { steady: Clock.monotonic(), date: Clock.now() }
    if Clock.monotonic() - now.steady < tolerance { return now }
  }
}
