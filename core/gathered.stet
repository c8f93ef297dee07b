// The bytes that a read has so far, and how they become the range that was asked for.

import ./extent as extents { Extent }
import ./layout { Half, Layout }
import ./mixer
import ./planner
import ./stretch as stretches { Band, Position, Stretch, halves_at }

// `buffers` has the bytes of each stretch. They stay in the lists that they came in.
pub type Gathered { pub readonly stretches: List<Stretch> = [], buffers: List<List<u8>> = [] }

pub fn Gathered.new() -> Gathered { Gathered {} }

pub fn Gathered.add(edit self, stretch: Stretch, take bytes: List<u8>) {
  require bytes.size == stretch.band.size()

  @stretches.push(stretch)
  @buffers.push(bytes)
}

// Returns the range's bytes, which what's here must determine.
pub fn Gathered.into_data(take self, layout: Layout, extent: Extent) -> List<u8> {
  for band in extent.bands() { @rebuild(layout, band, extent.wanted_at(band.start)) }

  var bytes = List<u8>()
  bytes.reserve(extent.end - extent.start)
  while extent.start + bytes.size < extent.end {
    at = extent.start + bytes.size
    run = @bytes_from(extents.nth_half(at / extent.half_size), at % extent.half_size)
    bytes.extend(run.first_items(extent.end - at))
  }

  bytes
}

// Adds the wanted halves that this band lacks.
fn Gathered.rebuild(edit self, layout: Layout, band: Band, wanted: [Half]) {
  in_hand = halves_at(@stretches, band.start)
  lacking = wanted.filter(half => not in_hand.has(half))
  if lacking.is_empty() { return }

  sums = planner.solve_halves(layout, lacking, [], in_hand) else panic("enough was fetched")
  inputs = sums.halves.map(half => @bytes_from(half, band.start)[..band.size()])
  rebuilt = mixer.weighted_sums(sums.weights, inputs, band.size())
  for index, bytes in take rebuilt { @add(Stretch { half: lacking[index], band }, bytes) }
}

// A half's bytes, from this position to the end of the stretch that has it.
fn Gathered.bytes_from(self, half: Half, position: Position) -> [u8] {
  index = @stretches.find_where(stretch => stretch.half == half and stretch.band.has(position))
    else panic("that byte was fetched or rebuilt")
  @buffers[index][position - @stretches[index].band.start..]
}
