fn between(lower: F64, upper: F64) -> Bounds { Bounds { lower, upper } }

test "both ends are included, and are compared as numbers" {
  expect between(0.0, 1.0).contains(each(-0.0, 0.0, 0.5, 1.0))
  expect between(-1.0, -0.0).contains(0.0) and between(1.0, infinity).contains(infinity)
}

test "the next number past an end is outside" {
  expect not between(0.0, 1.0).contains(each(F64(0).nextafter(-1.0), F64(1).nextafter(2.0)))
}

test "only an entry without bounds may be NaN" {
  expect unbounded.contains(F64.nan())
  bounds = each(between(0.0, infinity), between(-infinity, 0.0), between(infinity, infinity))
  expect not bounds.contains(F64.nan())
}

test "bounds overlap if they so much as touch" {
  expect between(0.0, 5.0).overlap(between(2.0, 9.0)) == between(2.0, 5.0)
  expect between(0.0, 5.0).overlap(between(5.0, 9.0)) == between(5.0, 5.0)
  expect between(0.0, 5.0).overlap(each(between(6.0, 9.0), between(-2.0, -1.0))) is none
}

test "the sign of an end of zero doesn't depend on the order" {
  (first, second) = each((0.0, -0.0), (-0.0, 0.0))
  both = between(first, first).overlap(between(second, second)) else panic("0 equals -0")
  expect 1.0 / both.lower == infinity and 1.0 / both.upper == -infinity
}

test "only a value that's outside is moved" {
  bounds = between(0.0, 1.0)
  expect bounds.nearest(-infinity) == 0.0 and bounds.nearest(1.5) == 1.0
  value = each(-0.0, 0.5, F64.nan())
  expect bounds.nearest(value).bits() == value.bits()
}
