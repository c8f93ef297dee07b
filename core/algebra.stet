// Weighted sums of bytes, which the claims of the other modules are stated in. None of this runs.

import ./field { times }
import ./layout { max_list_size }

// A proof may put two rows end to end, and that has to fit in a list.
pub const max_width = max_list_size / 2

// The sum of each weight times the value at its position. A value that's missing counts as 0.
pub spec fn dot(weights: [u8], values: [u8]) -> u8 {
  weight = weights.last() else return 0
  last = weights.size - 1
  dot(weights[..last], values) ^ times(weight, item(values, last))
}

pub spec fn item(values: [u8], at: Int) -> u8 { values.get(at) else 0 }

pub spec fn term(weights: [u8], values: [u8], at: Int) -> u8 {
  times(item(weights, at), item(values, at))
}

// Has a 1 at one position, and 0 at the others.
pub spec fn unit(size: Int, one: Int) -> [u8] {
  range_list(0, size).map(at => if at == one { u8(1) } else { u8(0) })
}

pub proof fn dot_of_zeros(weights: [u8], values: [u8]) {
  require every at in 0..weights.size { weights[at] == 0 or item(values, at) == 0 }
  claim dot(weights, values) == 0

  if weights.size > 0 { dot_of_zeros(weights[..weights.size - 1], values) }
}

pub proof fn dot_of_one_term(weights: [u8], values: [u8], only: Int) {
  require 0 <= only < weights.size
  require every at in 0..weights.size { at == only or weights[at] == 0 or item(values, at) == 0 }
  claim dot(weights, values) == times(weights[only], item(values, only))

  rest = weights[..weights.size - 1]
  if only < rest.size { dot_of_one_term(rest, values, only) }
}

// Two sums with the same terms are equal, even if one ends in more zeros.
pub proof fn dot_of_same_terms(weights: [u8], values: [u8], others: [u8], other_values: [u8]) {
  require others.size <= weights.size
  require every at in 0..weights.size {
    term(weights, values, at) == term(others, other_values, at)
  }

  claim dot(weights, values) == dot(others, other_values)
  decreases weights.size

  if weights.size > 0 {
    last = weights.size - 1
    prove term(weights, values, last) == term(others, other_values, last)
    dot_of_same_terms(weights[..last], values, others[..min(last, others.size)], other_values)
  }
}

pub spec fn is_plus_multiple(sums: [u8], base: [u8], factor: u8, added: [u8]) -> Bool {
  sums.size == base.size == added.size
    and every at in 0..sums.size { sums[at] == base[at] ^ times(factor, added[at]) }
}

pub proof fn dot_is_linear(sums: [u8], base: [u8], factor: u8, added: [u8], values: [u8]) {
  require is_plus_multiple(sums, base, factor, added)
  claim dot(sums, values) == dot(base, values) ^ times(factor, dot(added, values))

  if sums.size > 0 {
    last = sums.size - 1
    value = item(values, last)
    dot_is_linear(sums[..last], base[..last], factor, added[..last], values)
    field.distributes(value, base[last], times(factor, added[last]))
    field.associates(factor, added[last], value)
    field.distributes(factor, dot(added[..last], values), times(added[last], value))
    regroups(
      dot(base[..last], values),
      times(factor, dot(added[..last], values)),
      times(base[last], value),
      times(factor, times(added[last], value)),
    )
  }
}

pub proof fn regroups(a: u8, b: u8, c: u8, d: u8) {
  claim (a ^ b) ^ (c ^ d) == (a ^ c) ^ (b ^ d) by bits
}

pub proof fn dot_commutes(weights: [u8], values: [u8]) {
  require weights.size == values.size
  claim dot(weights, values) == dot(values, weights)

  prove every at in 0..weights.size { term(weights, values, at) == term(values, weights, at) } by {
    field.commutes(weights[at], values[at])
  }

  dot_of_same_terms(weights, values, values, weights)
}

pub proof fn dot_splits(weights: [u8], values: [u8], at: Int) {
  require 0 <= at <= weights.size, at <= values.size
  claim dot(weights, values) == dot(weights[..at], values[..at]) ^ dot(weights[at..], values[at..])

  if at < weights.size {
    dot_splits(weights[..weights.size - 1], values, at)
    prove weights[at..][..weights.size - at - 1] == weights[..weights.size - 1][at..]
  } else {
    dot_of_same_terms(weights, values, weights[..at], values[..at])
  }
}

// The value of each row, when its cells are the weights of these values.
pub spec fn dots(rows: [[u8]], values: [u8]) -> [u8] { rows.map(row => dot(row, values)) }

// Whatever the values are, weighting the rows' values like this gives the target's value.
pub spec fn makes(weights: [u8], rows: [[u8]], target: [u8]) -> Bool {
  opaque

  every values: List<u8> {
    if values.size == target.size { dot(weights, dots(rows, values)) == dot(target, values) }
  }
}

// The byte at one position of each buffer.
pub spec fn column(buffers: [[u8]], at: Int) -> [u8] { buffers.map(buffer => item(buffer, at)) }

// The part of a weighted sum that comes from these positions.
pub spec fn dot_over(weights: [u8], values: [u8], picks: [Int]) -> u8 {
  pick = picks.last() else return 0
  dot_over(weights, values, picks[..picks.size - 1]) ^ term(weights, values, pick)
}

pub spec fn picked(values: [u8], picks: [Int]) -> [u8] { picks.map(at => item(values, at)) }

// The picks are positions below `end`, in ascending order.
pub spec fn are_picks(picks: [Int], end: Int) -> Bool {
  every index, pick in picks {
    0 <= pick < end and every earlier in 0..index { picks[earlier] < pick }
  }
}

// Positions whose weight is 0 can be left out of a sum.
pub proof fn dot_of_picks(weights: [u8], values: [u8], picks: [Int]) {
  require are_picks(picks, weights.size),
    every at in 0..weights.size { weights[at] == 0 or picks.has(at) }
  claim dot(picked(weights, picks), picked(values, picks)) == dot(weights, values)
  decreases weights.size

  if picks.size == 0 { return }

  last = weights.size - 1
  rest = if picks[picks.size - 1] == last { picks[..picks.size - 1] } else { picks }
  prove every pick in rest { pick < last }
  dot_of_picks(weights[..last], values, rest)
  prove picked(weights[..last], rest) == picked(weights, picks)[..rest.size]
  dot_of_same_terms(
    picked(weights[..last], rest),
    picked(values, picks),
    picked(weights[..last], rest),
    picked(values, rest),
  )
}

pub proof fn picks_make_the_same(
  weights: [u8],
  rows: [[u8]],
  target: [u8],
  picks: [Int],
  kept: [[u8]],
) {
  require makes(weights, rows, target), weights.size == rows.size
  require are_picks(picks, weights.size),
    every at in 0..weights.size { weights[at] == 0 or picks.has(at) }
  require kept.size == picks.size, every index, pick in picks { kept[index] == rows[pick] }
  claim makes(picked(weights, picks), kept, target)

  prove every values: List<u8> {
    dot(picked(weights, picks), dots(kept, values)) == dot(weights, dots(rows, values))
  } by {
    prove dots(kept, values) == picked(dots(rows, values), picks)
    dot_of_picks(weights, dots(rows, values), picks)
  }
}

// `padded` is the weights, followed by `count` zeros.
pub spec fn is_padded(padded: [u8], weights: [u8], count: Int) -> Bool {
  padded.size == weights.size + count
    and every at in 0..padded.size { padded[at] == item(weights, at) }
}

pub proof fn padding_makes_the_same(
  padded: [u8],
  weights: [u8],
  more: [[u8]],
  rows: [[u8]],
  target: [u8],
) {
  require makes(weights, rows, target), weights.size == rows.size
  require rows.is_prefix_of(more), is_padded(padded, weights, more.size - rows.size)
  claim makes(padded, more, target)

  prove every values: List<u8> {
    dot(padded, dots(more, values)) == dot(weights, dots(rows, values))
  } by {
    dot_of_same_terms(padded, dots(more, values), weights, dots(rows, values))
  }
}

// Leaves out `end - 1`, if that's picked.
pub spec fn below(picks: [Int], end: Int) -> [Int] {
  if picks.last() == end - 1 { picks[..picks.size - 1] } else { picks }
}

pub proof fn picks_below(picks: [Int], end: Int) {
  require are_picks(picks, end)
  claim are_picks(below(picks, end), end - 1)
  claim picks.has(end - 1) == (picks.last() == end - 1)
  claim every at in 0..end - 1 { below(picks, end).has(at) == picks.has(at) }
}

pub spec fn are_zero(rows: [[u8]], values: [u8]) -> Bool {
  every row in rows { dot(row, values) == 0 }
}

// The target's value follows from the rows': wherever theirs are all 0, so is its own.
pub spec fn determines_row(rows: [[u8]], target: [u8]) -> Bool {
  opaque

  every values: List<u8> {
    if values.size == target.size and are_zero(rows, values) { dot(target, values) == 0 }
  }
}

pub proof fn what_is_made_is_determined(weights: [u8], rows: [[u8]], target: [u8]) {
  require makes(weights, rows, target)
  claim determines_row(rows, target)

  prove every values: List<u8> {
    if values.size == target.size and are_zero(rows, values) { dot(target, values) == 0 }
  } by {
    dot_of_zeros(weights, dots(rows, values))
  }
}

// If a row is needed to determine a target, the target can stand in for it, and determine that row.
pub proof fn exchange(rows: [[u8]], row: [u8], target: [u8]) {
  require row.size == target.size <= max_width, every other in rows { other.size == row.size }
  require determines_row(rows + [row], target), not determines_row(rows, target)
  claim determines_row(rows + [target], row)

  prove every base: List<u8> {
    every added: List<u8> {
      if base.size == added.size == row.size
          and are_zero(rows, base)
          and are_zero(rows + [target], added) {
        dot(target, base) == 0 or dot(row, added) == 0
      }
    }
  } by {
    if dot(row, added) != 0 { cancel_a_row(rows, row, target, base, added) }
  }
}

// Some multiple of `added` makes the row's value 0 as well, and leaves the target's as it was.
proof fn cancel_a_row(rows: [[u8]], row: [u8], target: [u8], base: [u8], added: [u8]) {
  require base.size == added.size == target.size,
    target.size <= max_width,
    determines_row(rows + [row], target)
  require row.size == target.size, every other in rows { other.size == row.size }
  require are_zero(rows, base), are_zero(rows + [target], added), dot(row, added) != 0
  claim dot(target, base) == 0

  inverse = field.one_over(dot(row, added))
  factor = times(dot(row, base), inverse)
  values = range_list(0, base.size).map(at => base[at] ^ times(factor, added[at]))
  prove every other in rows { dot(other, values) == 0 } by {
    values_are_linear(other, values, base, factor, added)
  }

  prove dot(row, values) == 0 by {
    values_are_linear(row, values, base, factor, added)
    field.associates(dot(row, base), inverse, dot(row, added))
    field.commutes(inverse, dot(row, added))
  }

  prove are_zero(rows + [row], values)
  prove dot(target, values) == 0 and dot(target, added) == 0
  values_are_linear(target, values, base, factor, added)
}

proof fn values_are_linear(weights: [u8], sums: [u8], base: [u8], factor: u8, added: [u8]) {
  require is_plus_multiple(sums, base, factor, added), weights.size == sums.size
  claim dot(weights, sums) == dot(weights, base) ^ times(factor, dot(weights, added))

  dot_is_linear(sums, base, factor, added, weights)

  // That has the weights and the values the other way around.
  dot_commutes(weights, sums)
  dot_commutes(weights, base)
  dot_commutes(weights, added)
}

// The target doesn't follow from the other rows, if one that has a weight is left out.
pub spec fn are_needed(weights: [u8], rows: [[u8]], target: [u8]) -> Bool {
  opaque

  every index in 0..rows.size {
    item(weights, index) == 0 or not determines_row(rows.without(index), target)
  }
}
