// Arithmetic in GF(2^8), the field whose elements are bytes. Addition and subtraction are both XOR.

// The field's polynomial is x^8 + x^4 + x^3 + x^2 + 1. This is what x^8 reduces to.
const reduction: u8 = 0x1d

// The product as the README defines it: multiply the bytes as polynomials, and take the remainder.
pub spec fn times(a: u8, b: u8) -> u8 {
  opaque

  claim (result == 0) == (a == 0 or b == 0)
  claim if a == 1 { result == b }
  claim if b == 1 { result == a }

  var product: u16 = 0
  for bit in 0..8 {
    if ((b >> bit) & 1) == 1 { product ^= u16(a) <<% bit }
  }

  for bit in reverse 8..15 {
    if ((product >> bit) & 1) == 1 { product ^= u16(0x11d) <<% (bit - 8) }
  }

  u8.wrap(product)
}

pub proof fn commutes(a: u8, b: u8) { claim times(a, b) == times(b, a) by bits }

pub proof fn associates(a: u8, b: u8, c: u8) {
  claim times(a, times(b, c)) == times(times(a, b), c) by bits
}

pub proof fn distributes(a: u8, b: u8, c: u8) {
  claim times(a, b ^ c) == times(a, b) ^ times(a, c) by bits
  claim times(b ^ c, a) == times(b, a) ^ times(c, a) by bits
}

pub fn multiply(a: u8, b: u8) -> u8 {
  claim result == times(a, b) by bits

  var product: u8 = 0, power = a
  for bit in 0..8 {
    if ((b >> bit) & 1) == 1 { product ^= power }
    power = (power <<% 1) ^ (if power >= 0x80 { reduction } else { 0 })
  }

  product
}

pub fn inverse(a: u8) -> u8 {
  require a != 0
  claim result == one_over(a)

  inverses[a]
}

pub spec fn one_over(a: u8) -> u8 {
  opaque

  claim if a != 0 { times(a, result) == 1 }

  inverses[a]
}

const inverses: List<u8> = List.filled_by(256, a => power_254(u8(a)))

// Every element but 0 has a^255 = 1, so this is its inverse.
fn power_254(a: u8) -> u8 {
  var product: u8 = 1, square = a
  for _ in 0..7 {
    square = multiply(square, square)
    product = multiply(product, square)
  }

  product
}

// Multiplies by one factor, by looking up each nibble of a byte. A table of 16 bytes fits in a
// vector register, where one shuffle looks up a whole vector of nibbles.
pub data Multiplier { low: [u8; 16], high: [u8; 16] }

pub fn Multiplier.of(factor: u8) -> Multiplier {
  claim result.is_for(factor)

  multipliers.by_factor[factor]
}

pub inline fn Multiplier.times(self, byte: u8) -> u8 { @low[byte & 15] ^ @high[byte >> 4] }

pub spec fn Multiplier.is_for(self, factor: u8) -> Bool {
  opaque

  every byte: u8 { @low[byte & 15] ^ @high[byte >> 4] == times(factor, byte) }
}

type Multipliers { by_factor: List<Multiplier> }
  claim @by_factor.size == 256
    and every factor, multiplier in @by_factor { multiplier.is_for(u8(factor)) }

const multipliers = Multipliers { by_factor: List.filled_by(256, factor => tabulate(u8(factor))) }

fn tabulate(factor: u8) -> Multiplier {
  claim result.is_for(factor)

  var multiplier = Multiplier { low: [0; 16], high: [0; 16] }
  for nibble in 0..16 {
    multiplier.low[nibble] = multiply(factor, u8(nibble))
    multiplier.high[nibble] = multiply(factor, u8(nibble << 4))
  }

  prove every byte: u8 { multiplier.times(byte) == times(factor, byte) } by {
    distributes(factor, byte & 15, byte & 0xf0)
    prove multiplier.low[byte & 15] == times(factor, byte & 15)
    prove multiplier.high[byte >> 4] == times(factor, byte & 0xf0)
  }

  multiplier
}
