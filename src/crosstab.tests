fn p_value_of(both: Count, first_only: Count, second_only: Count, neither: Count) -> F64 {
  Crosstab { both, first_only, second_only, neither }.p_value()
}

fn is_close(value: F64, exact: F64) -> Bool { (value - exact).abs() <= exact * 1e-9 }

// These were worked out in exact fractions, with Python's math.comb.
test "p-values match the hypergeometric distribution's tail" {
  expect is_close(p_value_of(3, 1, 1, 3), 17.0 / 70)
  expect is_close(p_value_of(1, 9, 11, 3), 0.9999663480953022)
  expect is_close(p_value_of(5, 95, 95, 9805), 0.0032166445051060445)
  expect is_close(p_value_of(12, 288, 188, 99_512), 1.5761566186839985e-12)
  expect is_close(p_value_of(2, 998, 998, 10_000_000_000), 4.989671681379823e-9)
  expect is_close(p_value_of(1100, 8900, 8900, 81_100), 0.00027426990427164395)
}

test "the p-value is the share of all arrangements that overlap at least as much" {
  first = each(0..64)
  for second in 0..64 {
    var crosstab = Crosstab {}, arrangements = 0, as_high = 0
    for trial in 0..6 {
      crosstab.add(((first >> trial) & 1) == 1, ((second >> trial) & 1) == 1, 1)
    }

    for other in 0..64 {
      if u8(other).count_ones() != u8(second).count_ones() { continue }
      arrangements += 1
      if u8(other & first).count_ones() >= crosstab.both { as_high += 1 }
    }

    expect is_close(crosstab.p_value(), F64(as_high) / F64(arrangements))
  }
}

test "a p-value is a probability" (both: u32, first_only: u32, second_only: u32, neither: Size) {
  expect 0 <= p_value_of(both, first_only, second_only, neither) <= 1
}

expect Crosstab {}.p_value() == 1 and Crosstab {}.expected() == 0
expect Crosstab { both: 5, first_only: 95, second_only: 195, neither: 9705 }.expected() == 2
