// Where a range of the data lies in a stripe's halves.

import ./layout { Count, Half }
import ./stretch { Band, Position }

// The data's bytes from `start` up to `end`. The data is the halves 0a, 0b, 1a, 1b and so on.
pub data Extent { data_count: Count, half_size: Position, start: Size, end: Size }
  where start < end <= 2 * data_count * half_size

// The data's half with this number, counting from 0.
pub fn nth_half(index: Size) -> Half {
  Half { shard: index / 2, side: if index % 2 == 0 { :first } else { :second } }
}

// Whether this half's byte at this position is in the range.
pub spec fn Extent.wants(self, half: Half, position: Int) -> Bool {
  0 <= position < @half_size and @start <= number_of(half) * @half_size + position < @end
}

pub spec fn number_of(half: Half) -> Int {
  2 * half.shard + if half.side is :first { 0 } else { 1 }
}

// The halves whose byte at this position is in the range.
pub fn Extent.wanted_at(self, position: Position) -> List<Half> {
  require position < @half_size
  claim every half: Half { result.has(half) == @wants(half, position) }
  claim every half in result { 0 <= half.shard < @data_count }

  var wanted = List<Half>()
  for index in 0..2 * @data_count {
    invariant every half: Half {
      wanted.has(half) == (@wants(half, position) and number_of(half) < index)
    }

    if @start <= index * @half_size + position < @end { wanted.push(nth_half(index)) }
  }

  wanted
}

// Cuts the positions where the range starts and ends. That makes at most three bands, however large
// the shards are, and the same halves are wanted throughout each.
pub fn Extent.bands(self) -> List<Band> {
  claim every band in result { band.end <= @half_size }

  first = @start % @half_size
  last = @end % @half_size
  cuts = [0, min(first, last), max(first, last), @half_size]

  var bands = List<Band>()
  for index in 0..3 {
    if cuts[index] < cuts[index + 1] {
      bands.push(Band { start: cuts[index], end: cuts[index + 1] })
    }
  }

  bands
}
