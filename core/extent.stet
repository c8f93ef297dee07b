// Where a range of the data lies in a stripe's halves.

import ./layout { Count, Half, nth_half }
import ./stretch { Band, Position }

// The data's bytes from `start` up to `end`. The data is the halves 0a, 0b, 1a, 1b and so on.
pub data Extent { data_count: Count, half_size: Position, start: Size, end: Size }
  where start < end <= 2 * data_count * half_size

// Whether this half's byte at this position is in the range.
pub spec fn Extent.wants(self, half: Half, position: Int) -> Bool {
  0 <= position < @half_size and @start <= number_of(half) * @half_size + position < @end
}

// What `wanted_at` returns.
pub spec fn Extent.wanted(self, position: Int) -> [Half] {
  opaque

  claim every half: Half { result.has(half) == @wants(half, position) }

  @wanted_among(2 * @data_count, position)
}

spec fn Extent.wanted_among(self, count: Size, position: Int) -> [Half] {
  claim every half: Half {
    result.has(half) == (@wants(half, position) and number_of(half) < count)
  }

  if count == 0 { return [] }
  earlier = @wanted_among(count - 1, position)
  if @wants(nth_half(count - 1), position) { earlier + [nth_half(count - 1)] } else { earlier }
}

pub spec fn number_of(half: Half) -> Int {
  2 * half.shard + if half.side is :first { 0 } else { 1 }
}

// The halves whose byte at this position is in the range.
pub fn Extent.wanted_at(self, position: Position) -> List<Half> {
  require position < @half_size
  claim result == @wanted(position)
  claim never panics
  claim every half in result { 0 <= half.shard < @data_count }

  var wanted = List<Half>()
  for index in 0..2 * @data_count {
    if @start <= index * @half_size + position < @end { wanted.push(nth_half(index)) }
  }

  wanted
}

// Cuts the positions where the range starts and ends. That makes at most three bands, however large
// the shards are, and the same halves are wanted throughout each.
pub fn Extent.bands(self) -> List<Band> {
  claim every index, band in result { @is_band(band) and band.start == end_of(result[..index]) }
  claim end_of(result) == @half_size
  claim never panics

  first = @start % @half_size
  last = @end % @half_size
  cuts = [0, min(first, last), max(first, last), @half_size]

  var bands = List<Band>()
  for index in 0..3 {
    invariant end_of(bands) == cuts[index]

    if cuts[index] < cuts[index + 1] {
      bands.push(Band { start: cuts[index], end: cuts[index + 1] })
    }
  }

  bands
}

// Whether this is one or more of the range's bands.
pub fn Extent.is_aligned(self, band: Band) -> Bool { @is_cut(band.start) and @is_cut(band.end) }

fn Extent.is_cut(self, position: Position) -> Bool {
  position == 0
    or position == @start % @half_size
    or position == @end % @half_size
    or position == @half_size
}

pub spec fn Extent.is_band(self, band: Band) -> Bool {
  @is_aligned(band)
    and not (band.start < @start % @half_size < band.end)
    and not (band.start < @end % @half_size < band.end)
}

pub spec fn end_of(bands: [Band]) -> Int { bands.last()?.end else 0 }

// How many of the positions before `end` have a byte of the range. Those begin where the range
// starts, and wrap around.
pub spec fn Extent.touched_before(self, end: Int) -> Int {
  first = @start % @half_size
  last = first + min(@end - @start, @half_size)
  max(min(end, last) - first, 0) + max(min(end, last - @half_size), 0)
}

pub proof fn wanted_is_touched(extent: Extent, position: Int) {
  spec gain = extent.touched_before(position + 1) - extent.touched_before(position)

  claim gain == 1 or (gain == 0 and extent.wanted(position).is_empty())

  if extent.wanted(position).first() is some(half) { prove extent.wants(half, position) }
}

pub proof fn wanted_throughout(extent: Extent, band: Band, position: Int) {
  require extent.is_band(band), band.start <= position < band.end
  claim extent.wanted(position) == extent.wanted(band.start)

  prove every count in 0..=2 * extent.data_count {
    extent.wanted_among(count, position) == extent.wanted_among(count, band.start)
  }
}
