// Why any `data_count` first halves and as many second ones determine the data. None of this runs.
//
// The code is linear, so two sets of data agree on some halves just if their difference gives those
// halves the value 0. So it's enough to show that only zeros give 0 in that many halves.

import ./algebra { are_picks, dot, term }
import ./field { one_over, times }
import ./generator { is_zero, row_of }
import ./layout { Half, Layout, Side }

pub proof fn k_of_each_side_determine_data(
  layout: Layout,
  firsts: [Int],
  seconds: [Int],
  data: [u8],
) {
  require are_picks(firsts, layout.shard_count()), firsts.size >= layout.data_count
  require are_picks(seconds, layout.shard_count()), seconds.size >= layout.data_count
  require data.size == 2 * layout.data_count
  require every shard in firsts { is_zero(layout, Half { shard, side: :first }, data) }
  require every shard in seconds { is_zero(layout, Half { shard, side: :second }, data) }
  claim every byte in data { byte == 0 }

  // Once the first halves are known, the piggybacks are too, and the second stripe is plain.
  one_stripe_is_zero(layout, firsts, data, :first)
  one_stripe_is_zero(layout, seconds, data, :second)
}

spec fn start_of(layout: Layout, side: Side) -> Int {
  if side is :first { 0 } else { layout.data_count }
}

proof fn one_stripe_is_zero(layout: Layout, shards: [Int], data: [u8], side: Side) {
  spec k = layout.data_count
  spec start = start_of(layout, side)

  require are_picks(shards, layout.shard_count()), shards.size >= k, data.size == 2 * k
  require every shard in shards { is_zero(layout, Half { shard, side }, data) }
  require every at in 0..start { data[at] == 0 }

  claim every at in start..start + k { data[at] == 0 }

  values = scaled(data[start..start + k])
  cut = shards.find_where(shard => shard >= k) else shards.size
  prove every shard in shards[..cut] { values[shard] == 0 } by {
    generator.data_half_is_itself(layout, Half { shard, side }, data)
  }

  zeros_limit_the_count(values, shards[..cut])
  prove every parity in shards[cut..] {
    parity >= k and dot(values, cauchy_row(parity, k)) == 0
  } by {
    parity_is_a_cauchy_sum(layout, Half { shard: parity, side }, data)
  }

  only_zeros_solve(values, shards[cut..])
  prove every at in start..start + k { data[at] == 0 } by { prove values[at - start] == 0 }
}

// Moves the scale of each of the generator's columns onto its value.
spec fn scaled(values: [u8]) -> [u8] {
  range_list(0, values.size).map(at => times(values[at], plus(values.size, at)))
}

spec fn plus(a: Int, b: Int) -> u8 {
  opaque

  claim if 0 <= a < 256 and 0 <= b < 256 { (result == 0) == (a == b) }

  u8.wrap(a) ^ u8.wrap(b)
}

spec fn cauchy_row(parity: Int, size: Int) -> [u8] {
  range_list(0, size).map(at => one_over(plus(parity, at)))
}

proof fn parity_is_a_cauchy_sum(layout: Layout, half: Half, data: [u8]) {
  spec k = layout.data_count
  spec start = start_of(layout, half.side)

  require k <= half.shard < layout.shard_count(), data.size == 2 * k
  require every at in 0..start { data[at] == 0 }

  claim dot(row_of(layout, half), data)
    == dot(scaled(data[start..start + k]), cauchy_row(half.shard, k))

  row = row_of(layout, half)
  values = scaled(data[start..start + k])
  unfold row_of(layout, half)
  prove every at in 0..k {
    term(row[start..], data[start..], at) == term(values, cauchy_row(half.shard, k), at)
  } by {
    prove row[start + at] == times(plus(k, at), one_over(plus(half.shard, at)))
    field.commutes(row[start + at], data[start + at])
    field.associates(data[start + at], plus(k, at), one_over(plus(half.shard, at)))
  }

  prove every at in start + k..2 * k { row[at] == 0 }
  algebra.dot_splits(row, data, start)
  algebra.dot_of_zeros(row[..start], data[..start])
  algebra.dot_of_same_terms(row[start..], data[start..], values, cauchy_row(half.shard, k))
}

spec fn nonzero_count(values: [u8]) -> Int { values.count(value => value != 0) }

proof fn zeros_limit_the_count(values: [u8], zeros: [Int]) {
  require are_picks(zeros, values.size), every at in zeros { values[at] == 0 }
  claim nonzero_count(values) + zeros.size <= values.size
  decreases values.size

  if values.size == 0 { return }

  zeros_limit_the_count(values[..values.size - 1], algebra.below(zeros, values.size))
}

// Every square part of a Cauchy matrix has an inverse. Each step uses up one parity to eliminate
// one unknown, and what's left is a Cauchy system again.
proof fn only_zeros_solve(values: [u8], parities: [Int]) {
  require are_picks(parities, 256), nonzero_count(values) <= parities.size
  require every parity in parities {
    parity >= values.size and dot(values, cauchy_row(parity, values.size)) == 0
  }

  claim every value in values { value == 0 }
  decreases parities.size

  if values.find_where(value => value != 0) is some(unknown) {
    used = parities[parities.size - 1]
    others = parities[..parities.size - 1]
    rest = eliminated(values, unknown, used)
    prove every at in 0..values.size { (rest[at] == 0) == (values[at] == 0 or at == unknown) }
    prove every parity in others { dot(rest, cauchy_row(parity, values.size)) == 0 } by {
      elimination_keeps_a_zero(values, unknown, used, parity)
    }

    only_zeros_solve(rest, others)
    algebra.dot_of_one_term(values, cauchy_row(used, values.size), unknown)
  }
}

spec fn over(a: u8, b: u8) -> u8 { times(a, one_over(b)) }

spec fn eliminated(values: [u8], unknown: Int, used: Int) -> [u8] {
  range_list(0, values.size).map(at => over(times(plus(unknown, at), values[at]), plus(used, at)))
}

proof fn elimination_keeps_a_zero(values: [u8], unknown: Int, used: Int, parity: Int) {
  spec size = values.size

  require 0 <= unknown < size <= parity < used < 256
  require dot(values, cauchy_row(used, size)) == 0, dot(values, cauchy_row(parity, size)) == 0

  claim dot(eliminated(values, unknown, used), cauchy_row(parity, size)) == 0

  left = terms(eliminated(values, unknown, used), cauchy_row(parity, size))
  first = terms(values, cauchy_row(used, size))
  second = terms(values, cauchy_row(parity, size))
  prove every at in 0..size {
    times(plus(used, parity), left[at])
      == times(plus(unknown, used), first[at]) ^ times(plus(unknown, parity), second[at])
  } by {
    partial_fractions(values[at], plus(unknown, at), plus(used, at), plus(parity, at))
    differences(used, parity, at)
    differences(unknown, used, at)
    differences(unknown, parity, at)
  }

  terms_add_up(plus(used, parity), left, plus(unknown, used), first, plus(unknown, parity), second)
  total_of_terms(eliminated(values, unknown, used), cauchy_row(parity, size))
  total_of_terms(values, cauchy_row(used, size))
  total_of_terms(values, cauchy_row(parity, size))
}

proof fn differences(a: Int, b: Int, at: Int) { claim plus(a, at) ^ plus(b, at) == plus(a, b) }

proof fn partial_fractions(value: u8, e: u8, s: u8, t: u8) {
  require s != 0, t != 0
  claim times(s ^ t, over(over(times(e, value), s), t))
    == times(e ^ s, over(value, s)) ^ times(e ^ t, over(value, t))

  part = over(times(e, value), s)
  prove times(t, over(part, t)) == times(e, over(value, s)) by {
    cancels(part, t)
    field.associates(e, value, one_over(s))
  }

  prove times(s, over(part, t)) == times(e, over(value, t)) by {
    field.associates(s, part, one_over(t))
    cancels(times(e, value), s)
    field.associates(e, value, one_over(t))
  }

  prove times(e ^ s, over(value, s)) == times(e, over(value, s)) ^ value by {
    field.distributes(over(value, s), e, s)
    cancels(value, s)
  }

  prove times(e ^ t, over(value, t)) == times(e, over(value, t)) ^ value by {
    field.distributes(over(value, t), e, t)
    cancels(value, t)
  }

  field.distributes(over(part, t), s, t)
}

proof fn cancels(a: u8, b: u8) {
  require b != 0
  claim times(b, over(a, b)) == a

  field.commutes(a, one_over(b))
  field.associates(b, one_over(b), a)
}

spec fn terms(weights: [u8], values: [u8]) -> [u8] {
  range_list(0, weights.size).map(at => term(weights, values, at))
}

spec fn total(terms: [u8]) -> u8 {
  last = terms.last() else return 0
  total(terms[..terms.size - 1]) ^ last
}

proof fn total_of_terms(weights: [u8], values: [u8]) {
  claim total(terms(weights, values)) == dot(weights, values)

  if weights.size > 0 {
    last = weights.size - 1
    total_of_terms(weights[..last], values)
    prove terms(weights, values)[..last] == terms(weights[..last], values)
  }
}

proof fn terms_add_up(a: u8, left: [u8], b: u8, first: [u8], c: u8, second: [u8]) {
  require left.size == first.size == second.size
  require every at in 0..left.size {
    times(a, left[at]) == times(b, first[at]) ^ times(c, second[at])
  }

  claim times(a, total(left)) == times(b, total(first)) ^ times(c, total(second))

  if left.size > 0 {
    last = left.size - 1
    terms_add_up(a, left[..last], b, first[..last], c, second[..last])
    field.distributes(a, total(left[..last]), left[last])
    field.distributes(b, total(first[..last]), first[last])
    field.distributes(c, total(second[..last]), second[last])
    algebra.regroups(
      times(b, total(first[..last])),
      times(c, total(second[..last])),
      times(b, first[last]),
      times(c, second[last]),
    )
  }
}
