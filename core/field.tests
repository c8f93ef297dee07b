// These are the powers of x that every table for the polynomial 0x11d starts with.
test "the powers of 2 are the published ones" {
  var power: u8 = 128
  for expected in [29, 58, 116, 232, 205, 135, 19, 38] {
    power = multiply(power, 2)
    expect Int(power) == expected
  }
}

test "multiplication follows the laws of a field" (a: u8, b: u8, c: u8) {
  expect multiply(a, 1) == a
  expect multiply(a, b) == multiply(b, a)
  expect multiply(a, multiply(b, c)) == multiply(multiply(a, b), c)
  expect multiply(a, b ^ c) == multiply(a, b) ^ multiply(a, c)
}

test "every element but 0 has an inverse" {
  for a in 1..256 { expect multiply(u8(a), inverse(u8(a))) == 1 }
}

test "the nibble tables give every product" {
  for a in 0..256 {
    multiplier = Multiplier.of(u8(a))
    for b in 0..256 { expect multiplier.times(u8(b)) == multiply(u8(a), u8(b)) }
  }
}
