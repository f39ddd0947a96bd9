test "the allowance for rounding suits echoes in any units" {
  exponent = each(-300, -15, 0, 15, 300)
  (base, jump) = (F64.from_decimal(1200, exponent), F64.from_decimal(1000, exponent))
  expect not is_over(F64.from_decimal(2200, exponent), base, jump)
  expect is_over(F64.from_decimal(2201, exponent), base, jump)
}

expect is_over(F64.max_value(), -F64.max_value(), 30.0)
