// Defines the code: what each stored half is, as a weighted sum of the data's halves.

import ./field
import ./layout { Half, Layout }

// Returns the weight of each data half in `half`: the first halves, and then the second ones.
pub fn row(layout: Layout, half: Half) -> List<u8> {
  require 0 <= half.shard < layout.shard_count()

  data_count = layout.data_count
  var weights = List.filled(2 * data_count, u8(0))
  start = half.side.offset(data_count)
  if half.shard < data_count {
    weights[start + half.shard] = 1
    return weights
  }

  for shard in 0..data_count {
    weights[start + shard] = coefficient(u8(data_count), u8(half.shard), u8(shard))
  }

  if half.side is :second {
    for member in layout.group(half.shard - data_count) { weights[member] = 1 }
  }

  weights
}

// The Reed-Solomon code's weight for a data shard in a parity shard. It's an entry of the Cauchy
// matrix 1 / (parity + data), with each column scaled to make the first parity a plain sum. Every
// square part of such a matrix has an inverse, which is why any `data_count` shards are enough.
fn coefficient(first_parity: u8, parity_shard: u8, data_shard: u8) -> u8 {
  field.multiply(first_parity ^ data_shard, field.inverse(parity_shard ^ data_shard))
}
