// Reads the steady clock and the date together, so that one can be set against the other.
pub data Now { steady: MonotonicTime, date: Moment }

pub const tolerance = 1ms

// If the program is held up between the two, it reads them again.
pub fn read() -> Now {
  loop {
    now = Now { steady: Clock.monotonic(), date: Clock.now() }
    if Clock.monotonic() - now.steady < tolerance { return now }
  }
}
