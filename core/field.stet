// Arithmetic in GF(2^8), the field whose elements are bytes. Addition and subtraction are both XOR.

// The field's polynomial is x^8 + x^4 + x^3 + x^2 + 1. This is what x^8 reduces to.
const reduction: u8 = 0x1d

pub fn multiply(a: u8, b: u8) -> u8 {
  var product: u8 = 0, power = a
  for bit in 0..8 {
    if ((b >> bit) & 1) == 1 { product ^= power }
    power = (power <<% 1) ^ (if power >= 0x80 { reduction } else { 0 })
  }

  product
}

pub fn inverse(a: u8) -> u8 {
  require a != 0

  inverses[a]
}

const inverses: List<u8> = List.filled_by(256, a => power_254(u8(a)))

// Every element but 0 has a^255 = 1, so this is its inverse.
fn power_254(a: u8) -> u8 {
  var product: u8 = 1, square = a
  for _ in 0..7 {
    square = multiply(square, square)
    product = multiply(product, square)
  }

  product
}

// Multiplies by one factor, by looking up each nibble of a byte. A table of 16 bytes fits in a
// vector register, where one shuffle looks up a whole vector of nibbles.
pub data Multiplier { low: [u8; 16], high: [u8; 16] }

pub fn Multiplier.of(factor: u8) -> Multiplier { multipliers[factor] }

pub inline fn Multiplier.times(self, byte: u8) -> u8 { @low[byte & 15] ^ @high[byte >> 4] }

const multipliers: List<Multiplier> = List.filled_by(256, factor => tabulate(u8(factor)))

fn tabulate(factor: u8) -> Multiplier {
  var multiplier = Multiplier { low: [0; 16], high: [0; 16] }
  for nibble in 0..16 {
    multiplier.low[nibble] = multiply(factor, u8(nibble))
    multiplier.high[nibble] = multiply(factor, u8(nibble << 4))
  }

  multiplier
}
