type Tenths = Int where 10 <= it <= 1_000_000_000

fn expect_to_end_with_a_dash(length: F64) {
  [some(dash), some(gap)] = dash_pattern(length).words().map(word => word.to_float()) else {
    panic("a pattern is two numbers")
  }

  last = length - (length / (dash + gap)).floor() * (dash + gap)
  expect 0.0 < dash <= longest_dash and dash + gap < length
  expect dash - 0.11 <= last <= dash + 0.000001
}

test "a dashed line of any length ends with a whole dash" (tenths: Tenths) {
  expect_to_end_with_a_dash(F64(tenths) / 10.0)
}

test "a short dashed line ends with a whole dash" {
  for length in 1..500 { expect_to_end_with_a_dash(F64(length)) }
}
