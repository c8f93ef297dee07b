// The code as README.md defines it, a byte at a time. This calls nothing of the package's.

fn times(a: u8, b: u8) -> u8 {
  var product = 0
  for bit in 0..8 {
    if ((b >> bit) & 1) == 1 { product ^= Int(a) << bit }
  }

  for bit in reverse 8..15 {
    if ((product >> bit) & 1) == 1 { product ^= 0x11d << (bit - 8) }
  }

  u8(product)
}

fn divided(a: u8, b: u8) -> u8 {
  for quotient in 0..256 {
    if times(u8(quotient), b) == a { return u8(quotient) }
  }

  panic("division by zero")
}

// A parity of the plain Reed-Solomon code. Parities count from 0.
pub fn reed_solomon(data_shards: [List<u8>], parity: Int) -> List<u8> {
  k = data_shards.size
  var sums = List.filled(data_shards[0].size, u8(0))
  for i, shard in data_shards {
    weight = divided(u8(k ^ i), u8((k + parity) ^ i))
    for at, byte in shard { sums[at] ^= times(weight, byte) }
  }

  sums
}

pub fn piggybacked(data_shards: [List<u8>], parity: Int, group: [Int]) -> List<u8> {
  var sums = reed_solomon(data_shards, parity)
  half = sums.size / 2
  for member in group {
    for at in 0..half { sums[half + at] ^= data_shards[member][at] }
  }

  sums
}

// The weight of each of the data's halves in one stored half. Each parity has an entry in `groups`.
pub fn weights(k: Int, groups: [List<Int>], shard: Int, is_second: Bool) -> List<u8> {
  var row = List.filled(2 * k, u8(0))
  start = if is_second { k } else { 0 }
  if shard < k {
    row[start + shard] = 1
    return row
  }

  for i in 0..k { row[start + i] = divided(u8(k ^ i), u8(shard ^ i)) }
  if is_second {
    for member in groups[shard - k] { row[member] = 1 }
  }

  row
}

// Whether each target is a weighted sum of the rows.
pub fn are_sums_of(targets: [List<u8>], rows: [List<u8>]) -> Bool {
  var all = rows + targets
  for index in 0..rows.size {
    pivot = copy all[index]
    column = pivot.find_where(cell => cell != 0) else continue
    for edit row in all[index + 1..] {
      if row[column] == 0 { continue }
      factor = row[column]
      for at in 0..row.size {
        row[at] = times(row[at], pivot[column]) ^ times(pivot[at], factor)
      }
    }
  }

  all[rows.size..].all(row => row.all(cell => cell == 0))
}
