// Why a read has every byte that it wants, and why those are the ones that were stored.

part of gathered

import ../algebra { column, dot, makes }
import ../generator { row_of, rows_of }

proof fn sum_is_stored(
  layout: Layout,
  stored: [[u8]],
  weights: [u8],
  halves: [Half],
  inputs: [[u8]],
  target: Stretch,
  sum: [u8],
) {
  spec band = target.band

  require stripe.is_stripe(layout, stored), band.end <= stripe.half_size(stored)
  require 0 <= target.half.shard < layout.data_count
  require makes(weights, rows_of(layout, halves), row_of(layout, target.half))
  require inputs.size == halves.size, sum.size == band.size()
  require every index, input in inputs {
    input.size == sum.size and appears_at(stripe.bytes_of(stored, halves[index]), input, band.start)
  }

  require every at in 0..sum.size { sum[at] == dot(weights, column(inputs, at)) }

  claim is_stored(stored, target, sum)

  prove every at in 0..sum.size {
    sum[at] == stripe.bytes_of(stored, target.half)[band.start + at]
  } by {
    stripe.weights_give_the_half(layout, stored, weights, halves, target.half, band.start + at)
  }
}

proof fn run_is_in_the_data(layout: Layout, stored: [[u8]], half_size: Size, at: Size, run: [u8]) {
  require stripe.is_stripe(layout, stored), stripe.half_size(stored) == half_size
  require half_size > 0, at < 2 * layout.data_count * half_size
  require appears_at(stripe.bytes_of(stored, nth_half(at / half_size)), run, at % half_size)
  claim appears_at(data_in(layout, stored), run, at)

  data = stored.first_items(layout.data_count)
  half = nth_half(at / half_size)
  start = half.side.offset(half_size) + at % half_size
  stripe.size_when_joined(data, 2 * half_size)
  prove every done in 0..run.size { stripe.joined(data).get(at + done) == run[done] } by {
    stripe.byte_when_joined(data, 2 * half_size, half.shard, start + done)
  }
}

spec fn is_here(all: [Stretch], half: Half, position: Int) -> Bool {
  any stretch in all { stretch.has(half, position) }
}

// The stretches have every wanted byte at the positions before `end`.
spec fn have_wanted(extent: Extent, all: [Stretch], end: Int) -> Bool {
  opaque

  every position in 0..end {
    every half in extent.wanted(position) { is_here(all, half, position) }
  }
}

proof fn enough_stays_enough(
  layout: Layout,
  extent: Extent,
  fewer: [Stretch],
  more: [Stretch],
  position: Int,
) {
  require fewer.is_prefix_of(more), 0 <= position < extent.half_size
  claim if are_complete_before(layout, extent, fewer, extent.half_size) {
    planner.determines_halves(layout, found_at(more, position), extent.wanted(position))
  }

  planner.more_determine_halves(
    layout,
    found_at(fewer, position),
    found_at(more, position),
    extent.wanted(position),
  )
}

proof fn one_more_band_is_here(extent: Extent, before: [Stretch], after: [Stretch], band: Band) {
  require have_wanted(extent, before, band.start), before.is_prefix_of(after)
  require extent.is_band(band), every stretch in after { extent.is_aligned(stretch.band) }
  require every half in extent.wanted(band.start) { is_here(after, half, band.start) }
  claim have_wanted(extent, after, band.end)
}
