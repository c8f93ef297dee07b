// Runs of bytes within a half. A position is a distance from the start of a half.

import ./layout { Half, max_shard_size }

pub type Position = Int where 0 <= it <= max_shard_size / 2

// Some consecutive positions.
pub data Band { start: Position, end: Position } where start < end

pub fn Band.size(self) -> Size { @end - @start }

pub fn Band.has(self, position: Int) -> Bool { @start <= position < @end }

// One half's bytes in a band.
pub data Stretch { half: Half, band: Band }

// A stretch as a server sees it. `offset` counts from the start of the shard.
pub data Piece { shard: Int, offset: Int, length: Int }

pub fn Stretch.piece(self, half_size: Position) -> Piece {
  Piece {
    shard: @half.shard,
    offset: @half.side.offset(half_size) + @band.start,
    length: @band.size(),
  }
}

// The halves that have a byte at this position among the stretches.
pub fn halves_at(stretches: [Stretch], position: Int) -> List<Half> {
  claim result == found_at(stretches, position)
  claim never panics

  stretches.filter(stretch => stretch.band.has(position)).map(stretch => stretch.half)
}

// Puts the stretches in the order that they're stored, and merges those of a half that touch.
pub fn merged(stretches: [Stretch]) -> List<Stretch> {
  claim every run in result { is_made_of(run, stretches) }
  claim are_within(result, stretches) and are_within(stretches, result)
  claim never panics

  sorted =
    stretches.sorted_by(stretch => (stretch.half.shard, Int(stretch.half.side), stretch.band.start))
  var runs = List<Stretch>()
  for index, next in sorted {
    invariant every half: Half {
      every position: Position {
        copies(runs, half, position) == copies(sorted[..index], half, position)
      }
    }

    if runs.last() is some(last) and last.half == next.half and last.band.end == next.band.start {
      runs[runs.size - 1].band = Band { start: last.band.start, end: next.band.end }
    } else {
      runs.push(next)
    }
  }

  prove every half: Half {
    every position: Position {
      found_at(runs, position).count_of(half) == found_at(stretches, position).count_of(half)
    }
  } by {
    prove copies(sorted, half, position) == copies(stretches, half, position)

    // The same goes for each list.
    copies_are_found(runs, half, position)
    copies_are_found(stretches, half, position)
  }

  runs
}

// The run starts where a stretch of its half does, and ends where one does.
pub spec fn is_made_of(run: Stretch, stretches: [Stretch]) -> Bool {
  (any stretch in stretches {
    stretch.half == run.half and stretch.band.start == run.band.start
  })
    and any stretch in stretches {
      stretch.half == run.half and stretch.band.end == run.band.end
    }
}

// What `halves_at` returns.
pub spec fn found_at(stretches: [Stretch], position: Int) -> [Half] {
  claim every half: Half {
    result.has(half) == any stretch in stretches { stretch.has(half, position) }
  }

  last = stretches.last() else return []
  earlier = found_at(stretches[..stretches.size - 1], position)
  if last.band.start <= position < last.band.end { earlier + [last.half] } else { earlier }
}

pub spec fn Stretch.has(self, half: Half, position: Int) -> Bool {
  @half == half and @band.start <= position < @band.end
}

// No byte comes more often in the first list than in the second.
pub spec fn are_within(fewer: [Stretch], more: [Stretch]) -> Bool {
  opaque

  every half: Half {
    every position: Position {
      found_at(fewer, position).count_of(half) <= found_at(more, position).count_of(half)
    }
  }
}

pub spec fn total_size(stretches: [Stretch]) -> Int {
  stretches.sum(stretch => stretch.band.size())
}

spec fn copies(stretches: [Stretch], half: Half, position: Int) -> Int {
  stretches.count(stretch => stretch.has(half, position))
}

proof fn copies_are_found(stretches: [Stretch], half: Half, position: Int) {
  claim found_at(stretches, position).count_of(half) == copies(stretches, half, position)

  if stretches.size > 0 {
    copies_are_found(stretches[..stretches.size - 1], half, position)
  }
}

pub proof fn found_in_both(firsts: [Stretch], others: [Stretch], position: Int) {
  claim found_at(firsts + others, position)
    == found_at(firsts, position) + found_at(others, position)

  if others.size > 0 { found_in_both(firsts, others[..others.size - 1], position) }
}

pub proof fn earlier_ones_add_nothing(base: [Stretch], earlier: [Stretch], position: Int) {
  require every stretch in earlier { stretch.band.end <= position }
  claim found_at(base + earlier, position) == found_at(base, position)
}

pub proof fn found_in_a_band(halves: [Half], band: Band, position: Int) {
  spec found = found_at(halves.map(half => Stretch { half, band }), position)

  claim if band.start <= position < band.end { found == halves } else { found.is_empty() }

  if halves.size > 0 {
    earlier = halves[..halves.size - 1]
    found_in_a_band(earlier, band, position)
  }
}
