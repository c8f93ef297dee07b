// Why elimination keeps track of the right weights.

part of span

spec fn Pivot.fits(self, width: Int, member_count: Int) -> Bool {
  @column < width and is_padded(@cells, width, member_count)
}

// The weights of members that haven't come yet are 0.
spec fn is_padded(cells: [u8], width: Int, member_count: Int) -> Bool {
  cells.size == 2 * width and every at in 0..cells.size {
    if at >= width + member_count { cells[at] == 0 }
  }
}

// A sample has a value for each column, and then the value that this gives each member.
spec fn is_sample(sample: [u8], width: Int, members: [[u8]]) -> Bool {
  sample.size >= width + members.size and every index, member in members {
    algebra.item(sample, width + index) == dot(member, sample)
  }
}

// The cells' own row, plus the members at the cells' weights, is `row`. An empty one stands for 0.
spec fn has_weights(cells: [u8], width: Int, members: [[u8]], row: [u8]) -> Bool {
  opaque

  every sample: List<u8> {
    if is_sample(sample, width, members) { dot(cells, sample) == dot(row, sample) }
  }
}

proof fn row_has_no_weights(cells: [u8], members: [[u8]], row: [u8]) {
  require is_padded(cells, row.size, 0), cells[..row.size] == row
  claim has_weights(cells, row.size, members, row)

  prove every sample: List<u8> { dot(cells, sample) == dot(row, sample) } by {
    algebra.dot_of_same_terms(cells, sample, row, sample)
  }
}

proof fn adding_keeps_weights(
  sums: [u8],
  cells: [u8],
  factor: u8,
  pivot: [u8],
  members: [[u8]],
  row: [u8],
) {
  require is_plus_multiple(sums, cells, factor, pivot)
  require has_weights(cells, row.size, members, row), has_weights(pivot, row.size, members, [])
  claim has_weights(sums, row.size, members, row)

  prove every sample: List<u8> {
    if is_sample(sample, row.size, members) { dot(sums, sample) == dot(row, sample) }
  } by {
    algebra.dot_is_linear(sums, cells, factor, pivot, sample)
  }
}

proof fn weights_outlast_a_member(cells: [u8], width: Int, members: [[u8]], row: [u8]) {
  require has_weights(cells, width, members, [])
  claim has_weights(cells, width, members + [row], [])
}

proof fn new_pivot_has_weights(
  reduced: [u8],
  cells: [u8],
  scaled: [u8],
  factor: u8,
  members: [[u8]],
  row: [u8],
) {
  spec own = row.size + members.size

  require has_weights(reduced, row.size, members, row), own < reduced.size, reduced[own] == 0
  require cells == reduced.with_item_at(own, 1)
  require is_plus_multiple(scaled, repeated_byte(0, cells.size), factor, cells)

  claim has_weights(scaled, row.size, members + [row], [])

  zeros = repeated_byte(0, cells.size)
  unit = zeros.with_item_at(own, 1)
  prove every sample: List<u8> {
    if is_sample(sample, row.size, members + [row]) { dot(scaled, sample) == 0 }
  } by {
    prove is_sample(sample, row.size, members)
    prove algebra.item(sample, own) == dot(row, sample)

    algebra.dot_of_one_term(unit, sample, own)
    algebra.dot_is_linear(cells, reduced, 1, unit, sample)
    prove dot(cells, sample) == 0
    algebra.dot_of_zeros(zeros, sample)
  }
}

proof fn weights_make_the_row(cells: [u8], members: [[u8]], row: [u8]) {
  spec width = row.size

  require has_weights(cells, width, members, row), is_padded(cells, width, members.size)
  require members.size <= width <= algebra.max_width,
    every member in members { member.size == width }
  require every at in 0..width { cells[at] == 0 }

  claim makes(cells[width..width + members.size], members, row)

  weights = cells[width..width + members.size]
  prove every values: List<u8> {
    if values.size == width { dot(weights, dots(members, values)) == dot(row, values) }
  } by {
    sample = values + dots(members, values)
    prove every member in members { dot(member, sample) == dot(member, values) } by {
      algebra.dot_of_same_terms(member, sample, member, values)
    }

    prove is_sample(sample, width, members)
    prove dot(cells, sample) == dot(row, sample)
    algebra.dot_of_same_terms(row, sample, row, values)
    algebra.dot_splits(cells, sample, width)
    algebra.dot_of_zeros(cells[..width], sample[..width])
    algebra.dot_of_same_terms(cells[width..], sample[width..], weights, dots(members, values))
  }
}
