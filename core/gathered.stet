// The bytes that a read has so far, and how they become the range that was asked for.

part proofs/gathered

import ./coverage { are_complete_before, fit }
import ./extent as extents { Extent }
import ./layout { Half, Layout, nth_half }
import ./mixer
import ./planner
import ./stretch as stretches { Band, Position, Stretch, found_at, halves_at }
import ./stripe

// `buffers` has the bytes of each stretch. They stay in the lists that they came in.
pub type Gathered { pub readonly stretches: List<Stretch> = [], buffers: List<List<u8>> = [] }
  claim @buffers.size == @stretches.size
    and every index, stretch in @stretches { @buffers[index].size == stretch.band.size() }

// All that's here is as it was stored in these shards.
pub spec fn Gathered.is_from(self, stored: [[u8]]) -> Bool {
  @buffers.size == @stretches.size
    and every index, stretch in @stretches { is_stored(stored, stretch, @buffers[index]) }
}

pub spec fn is_stored(stored: [[u8]], stretch: Stretch, bytes: [u8]) -> Bool {
  appears_at(stripe.bytes_of(stored, stretch.half), bytes, stretch.band.start)
}

// These shards are a stripe of the shape and the size that the range is in.
pub spec fn is_stripe_for(layout: Layout, extent: Extent, stored: [[u8]]) -> Bool {
  stripe.is_stripe(layout, stored)
    and stripe.half_size(stored) == extent.half_size
    and layout.data_count == extent.data_count
}

pub spec fn data_in(layout: Layout, stored: [[u8]]) -> [u8] {
  stripe.joined(stored.first_items(layout.data_count))
}

pub spec fn is_range_of(layout: Layout, extent: Extent, stored: [[u8]], bytes: [u8]) -> Bool {
  bytes.size == extent.end - extent.start
    and appears_at(data_in(layout, stored), bytes, extent.start)
}

pub fn Gathered.new() -> Gathered { Gathered {} }

pub fn Gathered.add(edit self, stretch: Stretch, take bytes: List<u8>) {
  require bytes.size == stretch.band.size()
  claim @stretches == old @stretches + [stretch]
  claim every stored: List<List<u8>> {
    if (old self).is_from(stored) and is_stored(stored, stretch, old bytes) { @is_from(stored) }
  }

  @stretches.push(stretch)
  @buffers.push(bytes)
}

// Returns the range's bytes, or none if what's here doesn't determine them.
pub fn Gathered.into_data(take self, layout: Layout, extent: Extent) -> List<u8>? {
  require extent.data_count == layout.data_count
  require every stretch in @stretches {
    0 <= stretch.half.shard < layout.shard_count() and extent.is_aligned(stretch.band)
  }

  claim every stored: List<List<u8>> {
    if result is some(bytes)
        and is_stripe_for(layout, extent, stored)
        and (old self).is_from(stored) {
      is_range_of(layout, extent, stored, bytes)
    }
  }

  claim if are_complete_before(layout, extent, old @stretches, extent.half_size) {
    result is not none
  }

  claim never panics
  claim terminates

  bands = extent.bands()
  for index, band in bands {
    invariant have_wanted(extent, @stretches, extents.end_of(bands[..index]))
    invariant every stored: List<List<u8>> {
      if is_stripe_for(layout, extent, stored) and (old self).is_from(stored) { @is_from(stored) }
    }

    spec before = @stretches
    proof enough_stays_enough(layout, extent, old @stretches, before, band.start)
    if not @rebuild(layout, extent, band) { return none }
    proof one_more_band_is_here(extent, before, @stretches, band)
  }

  @put_together(proof_only(layout), extent)
}

fn Gathered.put_together(self, layout: ProofOnly<Layout>, extent: Extent) -> List<u8> {
  proved require have_wanted(extent, @stretches, extent.half_size)
  claim every stored: List<List<u8>> {
    if is_stripe_for(layout, extent, stored) and @is_from(stored) {
      is_range_of(layout, extent, stored, result)
    }
  }

  claim never panics
  claim terminates

  prove every stored: List<List<u8>> {
    if is_stripe_for(layout, extent, stored) { extent.end <= data_in(layout, stored).size }
  } by {
    stripe.size_when_joined(stored.first_items(layout.data_count), 2 * extent.half_size)
  }

  var bytes = List<u8>()
  bytes.reserve(extent.end - extent.start)
  while extent.start + bytes.size < extent.end {
    invariant every stored: List<List<u8>> {
      if is_stripe_for(layout, extent, stored) and @is_from(stored) {
        appears_at(data_in(layout, stored), bytes, extent.start)
      }
    }

    at = extent.start + bytes.size
    run = @bytes_from(nth_half(at / extent.half_size), at % extent.half_size)
    prove every stored: List<List<u8>> {
      if is_stripe_for(layout, extent, stored) and @is_from(stored) {
        appears_at(data_in(layout, stored), run, at)
      }
    } by {
      run_is_in_the_data(layout, stored, extent.half_size, at, run)
    }

    bytes.extend(run.first_items(extent.end - at))
  }

  bytes
}

// Adds the wanted halves that this band lacks. Returns false if the others don't determine them.
fn Gathered.rebuild(edit self, layout: Layout, extent: Extent, band: Band) -> Bool {
  spec wanted = extent.wanted(band.start)

  proved require extent.data_count == layout.data_count, extent.is_band(band)
  proved require fit(layout, extent, @stretches)
  claim fit(layout, extent, @stretches) and (old @stretches).is_prefix_of(@stretches)
  claim if planner.determines_halves(layout, found_at(old @stretches, band.start), wanted) {
    result
  }

  claim if result {
    every half in wanted { is_here(@stretches, half, band.start) }
  }

  claim never panics
  claim terminates
  claim every stored: List<List<u8>> {
    if stripe.is_stripe(layout, stored)
        and band.end <= stripe.half_size(stored)
        and (old self).is_from(stored) {
      @is_from(stored)
    }
  }

  in_hand = halves_at(@stretches, band.start)
  lacking = extent.wanted_at(band.start).filter(half => not in_hand.has(half))
  if lacking.is_empty() { return true }

  prove planner.are_new(layout, []) and [] + in_hand == in_hand
  prove if planner.determines_halves(layout, in_hand, wanted) {
    planner.determines_halves(layout, in_hand, lacking)
  }

  sums = planner.solve_halves(layout, lacking, [], in_hand) else return false
  prove every stretch in @stretches {
    not stretch.band.has(band.start) or band.end <= stretch.band.end
  }

  inputs = sums.halves.map(half => @bytes_from(half, band.start)[..band.size()])
  rebuilt = mixer.weighted_sums(sums.weights, inputs, band.size())
  prove every stored: List<List<u8>> {
    if stripe.is_stripe(layout, stored)
        and band.end <= stripe.half_size(stored)
        and @is_from(stored) {
      every index, bytes in rebuilt {
        is_stored(stored, Stretch { half: lacking[index], band }, bytes)
      }
    }
  } by {
    prove every index, bytes in rebuilt {
      is_stored(stored, Stretch { half: lacking[index], band }, bytes)
    } by {
      sum_is_stored(
        layout,
        stored,
        sums.weights[index],
        sums.halves,
        inputs,
        Stretch { half: lacking[index], band },
        bytes,
      )
    }
  }

  for index, bytes in take rebuilt {
    invariant fit(layout, extent, @stretches) and (old @stretches).is_prefix_of(@stretches)
    invariant every half in wanted {
      is_here(@stretches, half, band.start) or lacking[index..].has(half)
    }

    invariant every stored: List<List<u8>> {
      if stripe.is_stripe(layout, stored)
          and band.end <= stripe.half_size(stored)
          and (old self).is_from(stored) {
        @is_from(stored)
      }
    }

    @add(Stretch { half: lacking[index], band }, bytes)
  }

  true
}

// A half's bytes, from this position to the end of the stretch that has it.
fn Gathered.bytes_from(self, half: Half, position: Position) -> [u8] {
  proved require is_here(@stretches, half, position)
  claim any stretch in @stretches {
    stretch.has(half, position) and result.size == stretch.band.end - position
  }

  claim never panics
  claim every stored: List<List<u8>> {
    if @is_from(stored) { appears_at(stripe.bytes_of(stored, half), result, position) }
  }

  index = @stretches.find_where(stretch => stretch.half == half and stretch.band.has(position))
    else panic("that byte was fetched or rebuilt")
  @buffers[index][position - @stretches[index].band.start..]
}
