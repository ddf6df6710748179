expect ratio(6, 8).exact() == "3/4"
expect ratio(0, 8).exact() == "0"
expect ratio(8, 4).exact() == "2"
expect total([ratio(1, 2), ratio(1, 3), ratio(1, 6)]).is_one()
expect ratio(2, 3).mul(ratio(9, 4)) == ratio(3, 2)
expect ratio(2, 7).inverse() == ratio(7, 2)
expect ratio(1, 1).sub(ratio(2, 7)) == ratio(5, 7)
expect least_common_multiple(nat(4), nat(6)) == nat(12)

test "decimals are rounded to the nearest, and a half goes up" {
  expect ratio(2, 3).decimal() == "0.67"
  expect ratio(1, 200).decimal() == "0.01"
  expect ratio(12, 1).decimal() == "12.00"
  expect ratio(1, 3).percent() == "33.33%"
  expect ratio(1, 800).percent() == "0.13%"
}

test "rounding never makes a chance look impossible or certain" {
  expect ratio(0, 1).percent() == "0%"
  expect ratio(1, 20_001).percent() == "<0.01%"
  expect ratio(20_000, 20_001).percent() == ">99.99%"
  expect ratio(1, 1).percent() == "100%"
}

test "equal values are equal fractions" (top: u16, bottom: u16, factor: u16) {
  scale = Int(factor) + 1
  expect ratio(top * scale, (Int(bottom) + 1) * scale) == ratio(top, Int(bottom) + 1)
}
