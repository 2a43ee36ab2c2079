fn rounded_root(square: Int) -> Int? {
  root_rounded_up(fraction.whole(Integer.from_int(square))).integer().to_int()
}

test "a root that has two digits stays as it is, and a hair more goes up" {
  (root, next) = each((10, 11), (99, 100), (100, 110), (300, 310), (99_000, 100_000))
  expect rounded_root(root * root) == root
  expect rounded_root(root * root + 1) == next
}

test "a long root is rounded alike, whatever its length" {
  exponent = each(0..35)
  root = number.power_of_ten(exponent).mul_int(99)
  expect root_rounded_up(fraction.whole(root.mul(root))) == TwoDigits { digits: 99, exponent }
  expect root_rounded_up(fraction.whole(root.mul(root).add_int(1)))
    == TwoDigits { digits: 10, exponent: exponent + 1 }
}

test "a square that isn't whole is compared exactly" {
  (thirds, root) = each((3 * 144 - 1, 12), (3 * 144, 12), (3 * 144 + 1, 13))
  square = Fraction(Integer.from_int(thirds), Integer.from_int(3))
  expect root_rounded_up(square).integer().to_int() == root
}

test "it agrees with counting upward" (extra: u32) {
  square = 100 + Int(extra)
  var root = square.isqrt()
  while root * root < square or "{root}"[2..].bytes.any(digit => digit != '0') { root += 1 }
  expect rounded_root(square) == root
}
