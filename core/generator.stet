// Defines the code: what each stored half is, as a weighted sum of the data's halves.

import ./algebra { dot, makes, unit }
import ./field { one_over, times }
import ./layout { Half, Layout }

// The stored format, as the README defines it. `column` counts the data's first halves, and then
// its second ones. Stored shards depend on this, so it must never change.
pub spec fn weight(layout: Layout, half: Half, column: Int) -> u8 {
  k = layout.data_count
  is_same_side = (half.side is :first) == (column < k)
  shard = if column < k { column } else { column - k }
  if half.shard < k {
    return if is_same_side and shard == half.shard { 1 } else { 0 }
  }

  if is_same_side { return cauchy_weight(k, half.shard, shard) }
  if half.side is :second and layout.carries(half.shard - k, shard) { 1 } else { 0 }
}

pub spec fn cauchy_weight(k: Int, parity_shard: Int, data_shard: Int) -> u8 {
  times(u8.wrap(k) ^ u8.wrap(data_shard), one_over(u8.wrap(parity_shard) ^ u8.wrap(data_shard)))
}

pub spec fn row_of(layout: Layout, half: Half) -> [u8] {
  opaque

  claim result.size == 2 * layout.data_count

  range_list(0, 2 * layout.data_count).map(column => weight(layout, half, column))
}

pub spec fn rows_of(layout: Layout, halves: [Half]) -> [[u8]] {
  halves.map(half => row_of(layout, half))
}

// Returns the weight of each data half in `half`: the first halves, and then the second ones.
pub fn row(layout: Layout, half: Half) -> List<u8> {
  require 0 <= half.shard < layout.shard_count()
  claim result == row_of(layout, half)

  data_count = layout.data_count
  var weights = List.filled(2 * data_count, u8(0))
  start = half.side.offset(data_count)
  if half.shard < data_count {
    weights[start + half.shard] = 1
    return weights
  }

  for shard in 0..data_count {
    invariant weights.size == 2 * data_count
    invariant every column in 0..weights.size {
      weights[column]
        == if start <= column < start + shard {
          cauchy_weight(data_count, half.shard, column - start)
        } else {
          0
        }
    }

    weights[start + shard] = coefficient(u8(data_count), u8(half.shard), u8(shard))
  }

  if half.side is :second {
    group = layout.group(half.shard - data_count)
    spec plain = weights
    for index, member in group {
      invariant weights.size == plain.size
      invariant every column in 0..weights.size {
        weights[column] == if group[..index].has(column) { 1 } else { plain[column] }
      }

      weights[member] = 1
    }
  }

  prove every column in 0..weights.size { weights[column] == weight(layout, half, column) }
  weights
}

// The Reed-Solomon code's weight for a data shard in a parity shard. It's an entry of the Cauchy
// matrix 1 / (parity + data), with each column scaled to make the first parity a plain sum. Every
// square part of such a matrix has an inverse, which is why any `data_count` shards are enough.
fn coefficient(first_parity: u8, parity_shard: u8, data_shard: u8) -> u8 {
  claim result == cauchy_weight(first_parity, parity_shard, data_shard)

  field.multiply(first_parity ^ data_shard, field.inverse(parity_shard ^ data_shard))
}

pub spec fn column_of(layout: Layout, half: Half) -> Int {
  if half.side is :first { half.shard } else { layout.data_count + half.shard }
}

pub proof fn data_half_is_itself(layout: Layout, half: Half, values: [u8]) {
  require 0 <= half.shard < layout.data_count
  claim dot(row_of(layout, half), values) == algebra.item(values, column_of(layout, half))

  algebra.dot_of_one_term(row_of(layout, half), values, column_of(layout, half))
}

pub proof fn no_half_comes_from_nothing(layout: Layout, half: Half) {
  require 0 <= half.shard < layout.shard_count(), half.side is :first
  claim not makes([], [], row_of(layout, half))

  column = if half.shard < layout.data_count { half.shard } else { 0 }
  values = unit(2 * layout.data_count, column)
  prove row_of(layout, half)[column] != 0
  algebra.dot_of_one_term(row_of(layout, half), values, column)
}

// Whether the half's byte is 0 at a position where the data's halves have these bytes.
pub spec fn is_zero(layout: Layout, half: Half, data: [u8]) -> Bool {
  dot(row_of(layout, half), data) == 0
}
