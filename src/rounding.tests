// Splits the total in proportion to the weights.
fn split(total: Size, weights: [Int]) -> List<Int> {
  numerators = weights.map(weight => Integer.from_int(weight).mul_int(total))
  apportion(total, numerators, Integer.from_int(weights.sum()))
}

test "whole shares are left alone" { expect split(10, [1, 0, 4]) == [2, 0, 8] }

test "the shares that lost most gain one each" {
  expect split(10, [1, 2, 4]) == [1, 3, 6]
  expect split(1, [33, 34, 33]) == [0, 1, 0]
}

test "the earlier share gains in a tie, unless it lost nothing" {
  expect split(11, [0, 1, 1, 1]) == [0, 4, 4, 3]
}

test "it agrees with std's split of a decimal" (total: u16, weights: List<u8>) {
  wide = weights.map(weight => Int(weight))
  if wide.sum() == 0 { return }
  expected = Cents.units(total).split_by_weights(wide) else panic("some weight isn't zero")
  expect split(total, wide) == expected.map(part => part.units)
}

type Cents = Decimal(2)
