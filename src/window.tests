expect unwrap(0, 0xffff_ffff) == 1 << 32
expect unwrap(0xffff_ffff, 1 << 32) == 0xffff_ffff
expect unwrap(0xffff_ffff, 0) == -1
expect unwrap(7, 5 << 32) == (5 << 32) + 7

const epoch = MonotonicTime.distant_past()

const timing = Timing {
  sent: 0s,
  heard: epoch,
  due: epoch,
  due_date: Moment.epoch(),
  forecast: epoch,
}

// Returns each slot's number, with how many were missing before it.
fn Window.close_all(edit self) -> List<(Int, Int)> {
  var all = List<(Int, Int)>()
  while @oldest() is not none {
    closed = @close_oldest()
    all.push((closed.slot.number, closed.missing))
  }

  all
}

test "numbers are closed in order, however they arrived" {
  var window = Window()
  for number in [12, 2_000_000_000, 10, 15] {
    expect window.mark(number, timing, :a, :timely) is :first
  }

  expect window.close_all() == [(10, 0), (12, 1), (15, 2), (2_000_000_000, 1_999_999_984)]
}

test "the first copy on each path sets a number's fate there" {
  var window = Window()
  expect window.mark(1, timing, :a, :timely) is :first
  expect window.mark(1, timing, :a, :late) is :repeated
  expect window.mark(1, timing, :b, :late) is :first
  expect window.mark(1, timing, :b, :lost) is :expired
  expect window.close_oldest().slot.fates == PerPath { a: Fate.timely, b: Fate.late }
}

test "a closed number is never opened again" {
  var window = Window()
  for number in [1, 3] { _ = window.mark(number, timing, :a, :timely) }
  _ = window.close_all()
  expect window.mark(each(0..4), timing, each(Side.all), :timely) is :expired
  expect window.oldest() is none
}
