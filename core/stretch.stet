// Runs of bytes within a half. A position is a distance from the start of a half.

import ./layout { Half }

// A half of the largest shard has 64 TiB.
pub type Position = Int where 0 <= it <= 1 << 46

// Some consecutive positions.
pub data Band { start: Position, end: Position } where start < end

pub fn Band.size(self) -> Size { @end - @start }

pub fn Band.has(self, position: Int) -> Bool { @start <= position < @end }

// One half's bytes in a band.
pub data Stretch { half: Half, band: Band }

// A stretch as a server sees it. `offset` counts from the start of the shard.
pub data Piece { shard: Int, offset: Int, length: Int }

pub fn Stretch.piece(self, half_size: Position) -> Piece {
  Piece {
    shard: @half.shard,
    offset: @half.side.offset(half_size) + @band.start,
    length: @band.size(),
  }
}

// The halves that have a byte at this position among the stretches.
pub fn halves_at(stretches: [Stretch], position: Int) -> List<Half> {
  stretches.filter(stretch => stretch.band.has(position)).map(stretch => stretch.half)
}

// Puts the stretches in the order that they're stored, and joins those of a half that touch.
pub fn joined(stretches: [Stretch]) -> List<Stretch> {
  claim every run in result { is_made_of(run, stretches) }

  sorted =
    stretches.sorted_by(stretch => (stretch.half.shard, Int(stretch.half.side), stretch.band.start))
  var runs = List<Stretch>()
  for next in sorted {
    invariant every run in runs { is_made_of(run, stretches) }

    if runs.last() is some(last) and last.half == next.half and last.band.end == next.band.start {
      runs[runs.size - 1].band = Band { start: last.band.start, end: next.band.end }
    } else {
      runs.push(next)
    }
  }

  runs
}

// The run starts where a stretch of its half does, and ends where one does.
pub spec fn is_made_of(run: Stretch, stretches: [Stretch]) -> Bool {
  (any stretch in stretches {
    stretch.half == run.half and stretch.band.start == run.band.start
  })
    and any stretch in stretches {
      stretch.half == run.half and stretch.band.end == run.band.end
    }
}
