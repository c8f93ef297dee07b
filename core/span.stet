// Gaussian elimination, a row at a time: which rows add something new, and how another row can be
// made from them.

part proofs/weights, proofs/probes

import ./algebra { are_needed, determines_row, dot, dots, is_plus_multiple, makes }
import ./field { Multiplier, times }

// The rows that were accepted are its members, numbered in the order that they came.
pub type Span {
  pub readonly width: Size,
  pub readonly members: ProofOnly<List<List<u8>>> = proof_only([]),
  pivots: List<Pivot> = [],
}
  claim @members.size == @pivots.size <= @width
    and every member in @members { member.size == @width }
  claim every pivot in @pivots { pivot.fits(@width, @members.size) }
  claim every pivot in @pivots { has_weights(pivot.cells, @width, @members, []) }
  claim is_triangular(@pivots) and tells_apart(@pivots, @width, @members)

// The first `width` cells are a row that has 1 in `column`, and 0 in each earlier pivot's column.
// The other `width` are the weights that make that row from the members.
type Pivot { column: Size, cells: List<u8> }

pub fn Span.new(width: Size) -> Span { Span { width } }

// Whether there's a member for each column, so that no other row can be new.
pub fn Span.is_full(self) -> Bool {
  claim result == (@members.size == @width)

  @pivots.size == @width
}

// Makes the row a member and returns true, unless it can already be made from the members.
pub fn Span.add(edit self, row: [u8]) -> Bool {
  require row.size == @width
  claim @width == old @width
  claim @members == if result { old @members + [row] } else { old @members }
  claim result == not determines_row(old @members, row)

  var cells = @reduce(row)
  spec reduced = cells

  // Pivoting on the last column keeps a code's rows sparse: a parity's second half then leaves
  // just its piggyback behind.
  column = cells[..@width].find_last_where(cell => cell != 0) else {
    proof weights_make_the_row(cells, @members, row)
    proof algebra.what_is_made_is_determined(cells[@width..@width + @members.size], @members, row)
    return false
  }

  proof what_is_left_is_new(self, row, column)
  proof room_for_a_pivot(self, cells, column)
  cells[@width + @pivots.size] = 1

  var scaled = List.filled(cells.size, u8(0))
  add_multiple(edit scaled, field.inverse(cells[column]), cells)
  proof new_pivot_has_weights(reduced, cells, scaled, field.inverse(cells[column]), @members, row)
  prove every pivot in @pivots { has_weights(pivot.cells, @width, @members + [row], []) } by {
    weights_outlast_a_member(pivot.cells, @width, @members, row)
  }

  proof new_pivot_fits_in(self, row, reduced, Pivot { column, cells: scaled })
  @pivots.push(Pivot { column, cells: scaled })
  @members = proof_only(@members + [row])
  true
}

// Returns the weight of each member in the one sum that makes this row, if there is such a sum.
pub fn Span.solve(self, row: [u8]) -> List<u8>? {
  require row.size == @width
  claim if result is some(weights) {
    weights.size == @members.size and makes(weights, @members, row)
  }

  claim (result is not none) == determines_row(@members, row)

  // A member only has a weight if the others aren't enough.
  claim if result is some(weights) { are_needed(weights, @members, row) }

  cells = @reduce(row)
  if cells[..@width].any(cell => cell != 0) {
    spec column = cells[..@width].find_where(cell => cell != 0) else 0
    proof what_is_left_is_new(self, row, column)
    return none
  }

  proof weights_make_the_row(cells, @members, row)
  proof algebra.what_is_made_is_determined(cells[@width..@width + @members.size], @members, row)
  proof weighted_members_are_needed(self, row, cells[@width..@width + @members.size])
  copy cells[@width..@width + @pivots.size]
}

// Returns what's left of the row once the members have been taken out, and then their weights.
fn Span.reduce(self, row: [u8]) -> List<u8> {
  require row.size == @width
  claim is_padded(result, @width, @members.size)
  claim has_weights(result, @width, @members, row)
  claim is_left_of(result, row, @pivots) and is_cleared(result, @pivots)

  var cells = copy row
  cells.grow_by(@width, 0)
  proof row_has_no_weights(cells, @members, row)
  proof nothing_is_taken_at_first(cells, row)
  for index, pivot in @pivots {
    // The columns of the pivots so far are clear, and the weights record what was taken out.
    invariant is_left_of(cells, row, @pivots[..index]) and is_cleared(cells, @pivots[..index])
    invariant is_padded(cells, @width, @members.size)
    invariant has_weights(cells, @width, @members, row)

    spec before = cells
    factor = cells[pivot.column]
    if factor != 0 {
      add_multiple(edit cells, factor, pivot.cells)
      proof adding_keeps_weights(cells, before, factor, pivot.cells, @members, row)
    }

    proof one_more_pivot(cells, before, row, @pivots, index)
  }

  cells
}

simd fn add_multiple(edit sums: [u8], factor: u8, cells: [u8]) {
  require sums.size == cells.size
  claim is_plus_multiple(sums, old sums, factor, cells)

  multiplier = Multiplier.of(factor)
  low = multiplier.low
  high = multiplier.high
  for at, cell in cells { sums[at] ^= low[cell & 15] ^ high[cell >> 4] }
}
