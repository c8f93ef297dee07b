// Why a read's bytes are the ones that were stored.

part of gathered

import ../algebra { column, dot, makes }
import ../generator { row_of, rows_of }

proof fn sum_is_stored(
  layout: Layout,
  stored: [[u8]],
  weights: [u8],
  halves: [Half],
  inputs: [[u8]],
  target: Stretch,
  sum: [u8],
) {
  spec band = target.band

  require stripe.is_stripe(layout, stored), band.end <= stripe.half_size(stored)
  require 0 <= target.half.shard < layout.data_count
  require makes(weights, rows_of(layout, halves), row_of(layout, target.half))
  require inputs.size == halves.size, sum.size == band.size()
  require every index, input in inputs {
    input.size == sum.size and appears_at(stripe.bytes_of(stored, halves[index]), input, band.start)
  }

  require every at in 0..sum.size { sum[at] == dot(weights, column(inputs, at)) }

  claim is_stored(stored, target, sum)

  prove every index, half in halves { inputs[index].size > 0 and 0 <= half.shard < stored.size }
  prove every at in 0..sum.size {
    sum[at] == stripe.bytes_of(stored, target.half)[band.start + at]
  } by {
    stripe.weights_give_the_half(layout, stored, weights, halves, target.half, band.start + at)
    prove column(inputs, at)
      == column(halves.map(half => stripe.bytes_of(stored, half)), band.start + at)
  }
}

proof fn run_is_in_the_data(layout: Layout, stored: [[u8]], half_size: Size, at: Size, run: [u8]) {
  require stripe.is_stripe(layout, stored), stripe.half_size(stored) == half_size
  require half_size > 0, at < 2 * layout.data_count * half_size
  require appears_at(stripe.bytes_of(stored, extents.nth_half(at / half_size)), run, at % half_size)
  claim appears_at(data_in(layout, stored), run, at)

  data = stored.first_items(layout.data_count)
  half = extents.nth_half(at / half_size)
  start = half.side.offset(half_size) + at % half_size
  prove half.shard < layout.data_count
  prove at == half.shard * (2 * half_size) + start
  stripe.size_when_joined(data, 2 * half_size)
  prove every done in 0..run.size { stripe.joined(data).get(at + done) == run[done] } by {
    stripe.byte_when_joined(data, 2 * half_size, half.shard, start + done)
  }

  prove run.is_empty() or stripe.joined(data).get(at + run.size - 1) == run[run.size - 1]
}
