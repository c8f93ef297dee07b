// Why elimination misses nothing: a row is only new, or unsolved, if the members don't determine
// it.

part of span

spec fn is_triangular(pivots: [Pivot]) -> Bool {
  every index, pivot in pivots {
    algebra.item(pivot.cells, pivot.column) == 1 and is_cleared(pivot.cells, pivots[..index])
  }
}

spec fn is_cleared(cells: [u8], pivots: [Pivot]) -> Bool {
  every pivot in pivots { algebra.item(cells, pivot.column) == 0 }
}

// Reducing a row is linear, so each cell that's left is the row's value for some fixed values.
// These are those values.
spec fn probe(pivots: [Pivot], width: Int, cell: Int) -> [u8] {
  claim result.size == max(width, 0)

  pivot = pivots.last() else return algebra.unit(width, cell)
  earlier = pivots[..pivots.size - 1]
  base = probe(earlier, width, cell)
  added = probe(earlier, width, pivot.column)
  range_list(0, width).map(at => base[at] ^ times(algebra.item(pivot.cells, cell), added[at]))
}

spec fn left(row: [u8], pivots: [Pivot], cell: Int) -> u8 {
  opaque

  dot(row, probe(pivots, row.size, cell))
}

spec fn is_left_of(cells: [u8], row: [u8], pivots: [Pivot]) -> Bool {
  every cell in 0..cells.size { cells[cell] == left(row, pivots, cell) }
}

// Reducing a member leaves nothing but a weight of 1 for itself.
spec fn tells_apart(pivots: [Pivot], width: Int, members: [[u8]]) -> Bool {
  every index, member in members {
    every cell in 0..2 * width {
      left(member, pivots, cell) == if cell == width + index { 1 } else { 0 }
    }
  }
}

proof fn nothing_is_taken_at_first(cells: [u8], row: [u8]) {
  require is_padded(cells, row.size, 0), cells[..row.size] == row
  claim is_left_of(cells, row, [])

  prove every cell in 0..cells.size { cells[cell] == left(row, [], cell) } by {
    unit = algebra.unit(row.size, cell)
    if cell < row.size {
      algebra.dot_of_one_term(row, unit, cell)
    } else {
      algebra.dot_of_zeros(row, unit)
    }
  }
}

proof fn left_after_a_pivot(row: [u8], pivots: [Pivot], pivot: Pivot, cell: Int) {
  claim left(row, pivots + [pivot], cell)
    == left(row, pivots, cell)
      ^ times(left(row, pivots, pivot.column), algebra.item(pivot.cells, cell))

  sums = probe(pivots + [pivot], row.size, cell)
  base = probe(pivots, row.size, cell)
  added = probe(pivots, row.size, pivot.column)
  factor = algebra.item(pivot.cells, cell)
  prove (pivots + [pivot])[..pivots.size] == pivots
  algebra.dot_is_linear(sums, base, factor, added, row)

  // That has the probes as its weights, where `left` has the row.
  algebra.dot_commutes(sums, row)
  algebra.dot_commutes(base, row)
  algebra.dot_commutes(added, row)
  field.commutes(factor, dot(row, added))
}

proof fn one_more_pivot(cells: [u8], before: [u8], row: [u8], pivots: [Pivot], index: Int) {
  require 0 <= index < pivots.size, is_triangular(pivots), pivots[index].column < before.size
  require is_left_of(before, row, pivots[..index]), is_cleared(before, pivots[..index])
  require is_plus_multiple(cells, before, before[pivots[index].column], pivots[index].cells)
  claim is_left_of(cells, row, pivots[..index + 1]) and is_cleared(cells, pivots[..index + 1])

  prove every cell in 0..cells.size { cells[cell] == left(row, pivots[..index + 1], cell) } by {
    left_after_a_pivot(row, pivots[..index], pivots[index], cell)
  }
}

// That cell's probe gives 0 for every member, and not for the row.
proof fn what_is_left_is_new(span: Span, row: [u8], column: Int) {
  require row.size == span.width <= algebra.max_width,
    0 <= column < span.width,
    left(row, span.pivots, column) != 0
  claim not determines_row(span.members, row)

  values = probe(span.pivots, span.width, column)
  prove every member in span.members { dot(member, values) == 0 }
}

// Each pivot has a column of its own, and this is another.
proof fn room_for_a_pivot(span: Span, cells: [u8], column: Int) {
  require 0 <= column < span.width, algebra.item(cells, column) != 0, is_cleared(cells, span.pivots)
  claim span.pivots.size < span.width

  columns = span.pivots.map(pivot => Int(pivot.column)) + [column]

  pigeonhole_in_range(columns, at => at, 0, span.width)
}

proof fn new_pivot_fits_in(span: Span, row: [u8], reduced: [u8], pivot: Pivot) {
  spec own = span.width + span.pivots.size

  require row.size == span.width, span.pivots.size < span.width, pivot.column < span.width
  require is_padded(reduced, span.width, span.pivots.size), reduced[pivot.column] != 0
  require is_left_of(reduced, row, span.pivots), is_cleared(reduced, span.pivots)
  require pivot.cells.size == reduced.size
  require every cell in 0..reduced.size {
    pivot.cells[cell]
      == times(field.one_over(reduced[pivot.column]), if cell == own { 1 } else { reduced[cell] })
  }

  claim is_triangular(span.pivots + [pivot])
  claim tells_apart(span.pivots + [pivot], span.width, span.members + [row])

  lead = reduced[pivot.column]
  pivots = span.pivots + [pivot]
  field.commutes(lead, field.one_over(lead))
  prove pivot.cells[pivot.column] == 1 and is_cleared(pivot.cells, span.pivots)
  prove tells_apart(pivots, span.width, span.members) by {
    prove every index, member in span.members {
      every cell in 0..2 * span.width {
        left(member, pivots, cell) == left(member, span.pivots, cell)
      }
    } by {
      prove left(member, span.pivots, pivot.column) == 0
      left_after_a_pivot(member, span.pivots, pivot, cell)
    }
  }

  prove every cell in 0..2 * span.width {
    left(row, pivots, cell) == if cell == own { 1 } else { 0 }
  } by {
    left_after_a_pivot(row, span.pivots, pivot, cell)
    field.associates(lead, field.one_over(lead), if cell == own { 1 } else { reduced[cell] })
  }
}

// With a pivot in every column, only zeros give 0 for all the members.
proof fn full_span_pins_the_values(span: Span, values: [u8], from: Int) {
  require span.pivots.size == span.width, values.size == span.width, span.width <= algebra.max_width
  require algebra.are_zero(span.members, values), 0 <= from <= span.width
  claim every index in from..span.width { values[span.pivots[index].column] == 0 }
  decreases span.width - from

  if from < span.width {
    full_span_pins_the_values(span, values, from + 1)
    every_column_has_a_pivot(span)
    pivot = span.pivots[from]
    sample = values + repeated_byte(0, span.width)
    prove every member in span.members { dot(member, sample) == 0 } by {
      algebra.dot_of_same_terms(member, sample, member, values)
    }

    prove is_sample(sample, span.width, span.members)
    prove dot(pivot.cells, sample) == 0
    algebra.dot_of_one_term(pivot.cells, sample, pivot.column)
  }
}

proof fn every_column_has_a_pivot(span: Span) {
  require span.pivots.size == span.width
  claim every column in 0..span.width {
    any pivot in span.pivots { pivot.column == column }
  }

  pigeonhole_in_range(span.pivots, pivot => pivot.column, 0, span.width)
}

pub proof fn full_span_determines_all(span: Span, row: [u8]) {
  require span.members.size == span.width, row.size == span.width, span.width <= algebra.max_width
  claim determines_row(span.members, row)

  every_column_has_a_pivot(span)
  prove every values: List<u8> {
    if values.size == row.size and algebra.are_zero(span.members, values) { dot(row, values) == 0 }
  } by {
    full_span_pins_the_values(span, values, 0)
    algebra.dot_of_zeros(row, values)
  }
}

// The probe of a member's weight gives 0 for all the other members.
proof fn weighted_members_are_needed(span: Span, row: [u8], weights: [u8]) {
  require row.size == span.width <= algebra.max_width, weights.size == span.members.size
  require every index, weight in weights { weight == left(row, span.pivots, span.width + index) }
  claim are_needed(weights, span.members, row)

  prove every index, weight in weights {
    weight == 0 or not determines_row(span.members.without(index), row)
  } by {
    values = probe(span.pivots, span.width, span.width + index)
    prove every other, member in span.members { other == index or dot(member, values) == 0 }

    prove algebra.are_zero(span.members.without(index), values) and dot(row, values) == weight
  }
}
