// Where a range of the data lies in a stripe's halves.

import ./layout { Count, Half }
import ./stretch { Band, Position }

// The data's bytes from `start` up to `end`. The data is the halves 0a, 0b, 1a, 1b and so on.
pub data Extent { data_count: Count, half_size: Position, start: Size, end: Size }
  where start < end <= 2 * data_count * half_size

// The data's half with this number, counting from 0.
pub fn nth_half(index: Size) -> Half {
  Half { shard: index / 2, side: if index % 2 == 0 { :first } else { :second } }
}

// The halves whose byte at this position is in the range.
pub fn Extent.wanted_at(self, position: Position) -> List<Half> {
  var wanted = List<Half>()
  for index in 0..2 * @data_count {
    if @start <= index * @half_size + position < @end { wanted.push(nth_half(index)) }
  }

  wanted
}

// Cuts the positions where the range starts and ends. That makes at most three bands, however large
// the shards are, and the same halves are wanted throughout each.
pub fn Extent.bands(self) -> List<Band> {
  first = @start % @half_size
  last = @end % @half_size
  cuts = [0, min(first, last), max(first, last), @half_size]

  var bands = List<Band>()
  for index in 0..3 {
    if cuts[index] < cuts[index + 1] {
      bands.push(Band { start: cuts[index], end: cuts[index + 1] })
    }
  }

  bands
}
