type Divisor = i32 where it >= 2

test "a reciprocal divides as `/` does" (dividend: Int, divisor: Divisor) {
  expect Reciprocal(divisor).divide(dividend) == dividend / divisor
}

test "a reciprocal is exact beside the largest multiples" {
  divisor = each(i32(2), 3, 7, 641, 1 << 30, (1 << 30) + 1, i32.max_value())
  top = Int.max_value() / divisor * divisor
  for dividend in [Int.min_value(), -top, 1 - top, -1, 0, 1, top - 1, top, Int.max_value()] {
    expect Reciprocal(divisor).divide(dividend) == dividend / divisor
  }
}
