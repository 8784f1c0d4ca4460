// Whether one value can stand in for the other. Unlike `==`, this tells 0 from -0, which `1 / x`
// can too, and takes a NaN to be the same as a NaN.
pub fn is_same(a: F64, b: F64) -> Bool {
  claim result == identical(a, b)

  a.bits() == b.bits()
}

expect is_same(1.5, 1.5) and is_same(0.0 / 0.0, -(0.0 / 0.0))
expect not is_same(0.0, -0.0) and not is_same(0.1 + 0.2, 0.3)
