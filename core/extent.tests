test "a range is cut where it starts and ends" {
  extent = Extent { data_count: 4, half_size: 10, start: 4, end: 17 }
  expect extent.bands().map(band => (band.start, band.end)) == [(0, 4), (4, 7), (7, 10)]
}

test "the bands' wanted bytes are those of the range, once each" {
  half_size = each(1..=4)
  start = each(0..6 * half_size)
  for end in start + 1..=6 * half_size {
    extent = Extent { data_count: 3, half_size, start, end }
    var offsets = List<Int>()
    for band in extent.bands() {
      for half in extent.wanted_at(band.start) {
        base = 2 * half_size * half.shard + half.side.offset(half_size)
        for position in band.start..band.end { offsets.push(base + position) }
      }
    }

    expect offsets.sorted() == List.filled_by(end - start, at => start + at)
  }
}
