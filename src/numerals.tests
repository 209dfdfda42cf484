test number_text {
  0               => "0"
  1               => "0.000000001"
  10_050_000_000  => "10.05"
  100_000_000_000 => "100"
}

test fraction_text {
  2, 3                 => "0.666667"
  1, 2_000_000         => "0.000001"
  1, 2_000_001         => "0.000000"
  1_999_999, 2_000_000 => "1.000000"
}

test "a number is written as std writes it" (high: u32, low: u64, zeros: u8) {
  billionths = (i128(high) * u64.max_value() + low) * 10.pow(zeros % 10)
  expect number_text(billionths) == decimal.text(billionths, 9).without_trailing_zeros()
}

test "a ratio keeps its value, in lowest terms" (part: u16, others: u16) {
  whole = Int(part) + others + 1
  printed = ratio_text(part, whole)
  (top, bottom) = printed.cut('/')
  numerator = top.to_int() else panic("not a number")
  denominator = (bottom else "1").to_int() else panic("not a number")
  expect numerator * whole == denominator * part and numerator.gcd(denominator) == 1
}
