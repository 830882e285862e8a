fn rounded(number: Golden) -> F64 {
  F64(number.ones) + F64(number.phis) * (1.0 + 5.0.sqrt()) / 2.0
}

test "small numbers are ordered as their decimals are" (a: i8, b: i8, c: i8, d: i8) {
  left = Golden { ones: a, phis: b }
  right = Golden { ones: c, phis: d }
  expect left.is_below(right) == (rounded(left) < rounded(right))
}

test "numbers that are too close for a float are still told apart" {
  // Ratios of Fibonacci numbers close in on φ from each side in turn.
  expect Golden { ones: 165_580_141, phis: 0 }.is_below(Golden { ones: 0, phis: 102_334_155 })
    == false
  expect Golden { ones: 267_914_296, phis: 0 }.is_below(Golden { ones: 0, phis: 165_580_141 })
}
