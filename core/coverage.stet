// What a read's stretches amount to, one position at a time. None of this runs.

import ./extent as extents { Extent }
import ./layout { Half, Layout }
import ./planner { are_new, determines_halves }
import ./stretch as stretches { Band, Stretch, found_at, total_size }

// Each stretch is of a half that exists, and is made of whole bands.
pub spec fn fit(layout: Layout, extent: Extent, all: [Stretch]) -> Bool {
  every stretch in all {
    0 <= stretch.half.shard < layout.shard_count() and extent.is_aligned(stretch.band)
  }
}

// No byte follows from the others, and no position costs more than ordinary decoding does.
pub spec fn are_lean(layout: Layout, extent: Extent, all: [Stretch]) -> Bool {
  opaque

  every position in 0..extent.half_size {
    is_lean_at(layout, extent, found_at(all, position), position)
  }
}

pub spec fn is_lean_at(layout: Layout, extent: Extent, halves: [Half], position: Int) -> Bool {
  are_new(layout, halves)
    and halves.size <= if extent.wanted(position).is_empty() { 0 } else { 2 * layout.data_count }
}

// They determine the wanted bytes at each position before `end`.
pub spec fn are_complete_before(layout: Layout, extent: Extent, all: [Stretch], end: Int) -> Bool {
  opaque

  every position in 0..end {
    determines_halves(layout, found_at(all, position), extent.wanted(position))
  }
}

// What's planned for the start of a band serves all of it.
pub proof fn one_more_band(
  layout: Layout,
  extent: Extent,
  before: [Stretch],
  band: Band,
  halves: [Half],
  added: [Stretch],
) {
  spec planned = found_at(before, band.start) + halves

  require extent.is_band(band), added == halves.map(half => Stretch { half, band })
  require fit(layout, extent, before),
    are_lean(layout, extent, before),
    are_complete_before(layout, extent, before, band.start)
  require is_lean_at(layout, extent, planned, band.start),
    determines_halves(layout, planned, extent.wanted(band.start))

  claim are_lean(layout, extent, before + added)
  claim are_complete_before(layout, extent, before + added, band.end)

  prove every position in 0..extent.half_size {
    found_at(before + added, position)
      == if band.has(position) { planned } else { found_at(before, position) }
  } by {
    stretches.found_in_both(before, added, position)
    stretches.found_in_a_band(halves, band, position)
    if band.has(position) { found_throughout(extent, before, band, position) }
  }

  prove every position in band.start..band.end {
    extent.wanted(position) == extent.wanted(band.start)
  } by {
    extents.wanted_throughout(extent, band, position)
  }
}

pub proof fn found_throughout(extent: Extent, all: [Stretch], band: Band, position: Int) {
  require extent.is_band(band), band.start <= position < band.end
  require every stretch in all { extent.is_aligned(stretch.band) }
  claim found_at(all, position) == found_at(all, band.start)

  if all.size > 0 {
    found_throughout(extent, all[..all.size - 1], band, position)
  }
}

pub proof fn fewer_are_lean(
  layout: Layout,
  extent: Extent,
  base: [Stretch],
  fewer: [Stretch],
  more: [Stretch],
) {
  require are_lean(layout, extent, base + more), stretches.are_within(fewer, more)
  claim are_lean(layout, extent, base + fewer)

  prove every position in 0..extent.half_size {
    is_lean_at(layout, extent, found_at(base + fewer, position), position)
  } by {
    stretches.found_in_both(base, fewer, position)
    stretches.found_in_both(base, more, position)
    planner.any_of_them_are_new(
      layout,
      found_at(base + more, position),
      found_at(base + fewer, position),
    )
  }
}

pub proof fn more_are_complete(
  layout: Layout,
  extent: Extent,
  base: [Stretch],
  fewer: [Stretch],
  more: [Stretch],
) {
  require are_complete_before(layout, extent, base + fewer, extent.half_size),
    stretches.are_within(fewer, more)
  claim are_complete_before(layout, extent, base + more, extent.half_size)

  prove every position in 0..extent.half_size {
    determines_halves(layout, found_at(base + more, position), extent.wanted(position))
  } by {
    // The same goes for each list.
    stretches.found_in_both(base, fewer, position)
    stretches.found_in_both(base, more, position)
    planner.more_determine_halves(
      layout,
      found_at(base + fewer, position),
      found_at(base + more, position),
      extent.wanted(position),
    )
  }
}

// Ordinary decoding fetches `2k` bytes at each position that the range touches.
pub proof fn lean_is_cheap(layout: Layout, extent: Extent, all: [Stretch]) {
  spec length = extent.end - extent.start

  require fit(layout, extent, all), are_lean(layout, extent, all)

  claim total_size(all) <= 2 * layout.data_count * min(length, extent.half_size)

  cheap_up_to(layout, extent, all, extent.half_size)
}

proof fn cheap_up_to(layout: Layout, extent: Extent, all: [Stretch], end: Int) {
  require are_lean(layout, extent, all), 0 <= end <= extent.half_size
  claim size_before(all, end) <= 2 * layout.data_count * extent.touched_before(end)
  decreases end

  if end == 0 { return }
  cheap_up_to(layout, extent, all, end - 1)
  one_more_position(all, end - 1)
  extents.wanted_is_touched(extent, end - 1)
}

// How many of the stretches' bytes are at positions before `end`.
spec fn size_before(all: [Stretch], end: Int) -> Int {
  claim if end <= 0 { result == 0 }

  last = all.last() else return 0
  size_before(all[..all.size - 1], end) + max(min(last.band.end, end) - last.band.start, 0)
}

proof fn one_more_position(all: [Stretch], position: Int) {
  claim size_before(all, position + 1) == size_before(all, position) + found_at(all, position).size

  if all.size > 0 { one_more_position(all[..all.size - 1], position) }
}
