// Gaussian elimination, a row at a time: which rows add something new, and how another row can be
// made from them.

import ./field { Multiplier }

// The rows that were accepted are its members, numbered in the order that they came.
pub type Span { pub readonly width: Size, pivots: List<Pivot> }

// The first `width` cells are a row that has 1 in `column`, and 0 in each earlier pivot's column.
// The other `width` are the weights that make that row from the members.
type Pivot { column: Size, cells: List<u8> }

pub fn Span.new(width: Size) -> Span { Span { width, pivots: [] } }

// Makes the row a member and returns true, unless it can already be made from the members.
pub fn Span.add(edit self, row: [u8]) -> Bool {
  require row.size == @width

  var cells = @reduce(row)

  // Pivoting on the last column keeps a code's rows sparse: a parity's second half then leaves
  // just its piggyback behind.
  column = cells[..@width].find_last_where(cell => cell != 0) else return false
  cells[@width + @pivots.size] = 1

  var scaled = List.filled(cells.size, u8(0))
  add_multiple(edit scaled, field.inverse(cells[column]), cells)
  @pivots.push(Pivot { column, cells: scaled })
  true
}

// Returns the weight of each member in the one sum that makes this row, if there is such a sum.
pub fn Span.solve(self, row: [u8]) -> List<u8>? {
  require row.size == @width

  cells = @reduce(row)
  if cells[..@width].any(cell => cell != 0) { return none }
  copy cells[@width..@width + @pivots.size]
}

// Returns what's left of the row once the members have been taken out, and then their weights.
fn Span.reduce(self, row: [u8]) -> List<u8> {
  require row.size == @width

  var cells = copy row
  cells.grow_by(@width, 0)
  for pivot in @pivots {
    factor = cells[pivot.column]
    if factor != 0 { add_multiple(edit cells, factor, pivot.cells) }
  }

  cells
}

simd fn add_multiple(edit sums: [u8], factor: u8, cells: [u8]) {
  require sums.size == cells.size

  multiplier = Multiplier.of(factor)
  low = multiplier.low
  high = multiplier.high
  for at, cell in cells { sums[at] ^= low[cell & 15] ^ high[cell >> 4] }
}
