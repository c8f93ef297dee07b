// The bytes that a read has so far, and how they become the range that was asked for.

part proofs/gathered

import ./extent as extents { Extent }
import ./layout { Half, Layout }
import ./mixer
import ./planner
import ./stretch as stretches { Band, Position, Stretch, halves_at }
import ./stripe

// `buffers` has the bytes of each stretch. They stay in the lists that they came in.
pub type Gathered { pub readonly stretches: List<Stretch> = [], buffers: List<List<u8>> = [] }
  claim @buffers.size == @stretches.size
    and every index, stretch in @stretches { @buffers[index].size == stretch.band.size() }

// All that's here is as it was stored in these shards.
pub spec fn Gathered.is_from(self, stored: [[u8]]) -> Bool {
  @buffers.size == @stretches.size
    and every index, stretch in @stretches { is_stored(stored, stretch, @buffers[index]) }
}

pub spec fn is_stored(stored: [[u8]], stretch: Stretch, bytes: [u8]) -> Bool {
  appears_at(stripe.bytes_of(stored, stretch.half), bytes, stretch.band.start)
}

// These shards are a stripe of the shape and the size that the range is in.
pub spec fn is_stripe_for(layout: Layout, extent: Extent, stored: [[u8]]) -> Bool {
  stripe.is_stripe(layout, stored)
    and stripe.half_size(stored) == extent.half_size
    and layout.data_count == extent.data_count
}

pub spec fn data_in(layout: Layout, stored: [[u8]]) -> [u8] {
  stripe.joined(stored.first_items(layout.data_count))
}

pub fn Gathered.new() -> Gathered { Gathered {} }

pub fn Gathered.add(edit self, stretch: Stretch, take bytes: List<u8>) {
  require bytes.size == stretch.band.size()
  claim @stretches == old @stretches + [stretch]
  claim every stored: List<List<u8>> {
    if (old self).is_from(stored) and is_stored(stored, stretch, old bytes) { @is_from(stored) }
  }

  @stretches.push(stretch)
  @buffers.push(bytes)
}

// Returns the range's bytes, which what's here must determine.
pub fn Gathered.into_data(take self, layout: Layout, extent: Extent) -> List<u8> {
  claim result.size == extent.end - extent.start
  claim every stored: List<List<u8>> {
    if is_stripe_for(layout, extent, stored) and (old self).is_from(stored) {
      appears_at(data_in(layout, stored), result, extent.start)
    }
  }

  for band in extent.bands() {
    invariant every stored: List<List<u8>> {
      if is_stripe_for(layout, extent, stored) and (old self).is_from(stored) { @is_from(stored) }
    }

    @rebuild(layout, band, extent.wanted_at(band.start))
  }

  prove every stored: List<List<u8>> {
    if is_stripe_for(layout, extent, stored) { extent.end <= data_in(layout, stored).size }
  } by {
    stripe.size_when_joined(stored.first_items(layout.data_count), 2 * extent.half_size)
  }

  var bytes = List<u8>()
  bytes.reserve(extent.end - extent.start)
  while extent.start + bytes.size < extent.end {
    invariant extent.start + bytes.size <= extent.end
    invariant every stored: List<List<u8>> {
      if is_stripe_for(layout, extent, stored) and @is_from(stored) {
        appears_at(data_in(layout, stored), bytes, extent.start)
      }
    }

    at = extent.start + bytes.size
    run = @bytes_from(extents.nth_half(at / extent.half_size), at % extent.half_size)
    prove every stored: List<List<u8>> {
      if is_stripe_for(layout, extent, stored) and @is_from(stored) {
        appears_at(data_in(layout, stored), run, at)
      }
    } by {
      run_is_in_the_data(layout, stored, extent.half_size, at, run)
    }

    bytes.extend(run.first_items(extent.end - at))
  }

  bytes
}

// Adds the wanted halves that this band lacks.
fn Gathered.rebuild(edit self, layout: Layout, band: Band, wanted: [Half]) {
  require every half in wanted { 0 <= half.shard < layout.data_count }
  claim every stored: List<List<u8>> {
    if stripe.is_stripe(layout, stored)
        and band.end <= stripe.half_size(stored)
        and (old self).is_from(stored) {
      @is_from(stored)
    }
  }

  in_hand = halves_at(@stretches, band.start)
  lacking = wanted.filter(half => not in_hand.has(half))
  if lacking.is_empty() { return }

  sums = planner.solve_halves(layout, lacking, [], in_hand) else panic("enough was fetched")
  inputs = sums.halves.map(half => @bytes_from(half, band.start)[..band.size()])
  rebuilt = mixer.weighted_sums(sums.weights, inputs, band.size())
  prove every stored: List<List<u8>> {
    if stripe.is_stripe(layout, stored)
        and band.end <= stripe.half_size(stored)
        and @is_from(stored) {
      every index, bytes in rebuilt {
        is_stored(stored, Stretch { half: lacking[index], band }, bytes)
      }
    }
  } by {
    prove every index, bytes in rebuilt {
      is_stored(stored, Stretch { half: lacking[index], band }, bytes)
    } by {
      sum_is_stored(
        layout,
        stored,
        sums.weights[index],
        sums.halves,
        inputs,
        Stretch { half: lacking[index], band },
        bytes,
      )
    }
  }

  for index, bytes in take rebuilt {
    invariant every stored: List<List<u8>> {
      if stripe.is_stripe(layout, stored)
          and band.end <= stripe.half_size(stored)
          and (old self).is_from(stored) {
        @is_from(stored)
      }
    }

    @add(Stretch { half: lacking[index], band }, bytes)
  }
}

// A half's bytes, from this position to the end of the stretch that has it.
fn Gathered.bytes_from(self, half: Half, position: Position) -> [u8] {
  claim result.size > 0
  claim every stored: List<List<u8>> {
    if @is_from(stored) { appears_at(stripe.bytes_of(stored, half), result, position) }
  }

  index = @stretches.find_where(stretch => stretch.half == half and stretch.band.has(position))
    else panic("that byte was fetched or rebuilt")
  @buffers[index][position - @stretches[index].band.start..]
}
