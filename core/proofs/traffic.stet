// Why the planner finds the cheap repairs that piggybacks are there for.
//
// If some halves are enough, and each says something new when its turn comes, then the planner
// takes them all, and uses no others. It's left to list such halves for each kind of lost shard.

part of planner

import ../algebra { dot, unit }
import ../generator { is_zero, weight }

spec fn is_new_in_turn(layout: Layout, candidates: [Half], half: Half) -> Bool {
  opaque

  any index in 0..candidates.size {
    candidates[index] == half and not determines_half(layout, candidates[..index], half)
  }
}

spec fn is_a_way(layout: Layout, way: [Half], candidates: [Half], lost: [Int]) -> Bool {
  determines_shards(layout, way, lost)
    and every half in way { is_new_in_turn(layout, candidates, half) }
}

spec fn is_least(layout: Layout, halves: [Half], candidates: [Half], lost: [Int]) -> Bool {
  opaque

  every way: List<Half> {
    if is_a_way(layout, way, candidates, lost) {
      every half in halves { way.has(half) }
    }
  }
}

// The same, where single halves are wanted.
spec fn is_least_for(layout: Layout, halves: [Half], candidates: [Half], wanted: [Half]) -> Bool {
  opaque

  every way: List<Half> {
    if is_a_way_to(layout, way, candidates, wanted) {
      every half in halves { way.has(half) }
    }
  }
}

spec fn is_a_way_to(layout: Layout, way: [Half], candidates: [Half], wanted: [Half]) -> Bool {
  determines_halves(layout, way, wanted)
    and every half in way { is_new_in_turn(layout, candidates, half) }
}

spec fn needs_its_inputs(layout: Layout, row: [u8], halves: [Half], target: Half) -> Bool {
  algebra.are_needed(row, rows_of(layout, halves), row_of(layout, target))
}

proof fn used_halves_are_least(
  layout: Layout,
  weights: [[u8]],
  taken: [Half],
  inputs: [Int],
  used: [Half],
  candidates: [Half],
  wanted: [Half],
) {
  require is_greedy(layout, [], candidates, taken, candidates.size), weights.size == wanted.size
  require every index, row in weights {
    row.size == taken.size and needs_its_inputs(layout, row, taken, wanted[index])
  }

  require are_picks(inputs, taken.size), used == inputs.map(input => taken[input])
  require every input in inputs { weights.any(row => row[input] != 0) }
  claim is_least_for(layout, used, candidates, wanted)

  prove every way: List<Half> {
    if is_a_way_to(layout, way, candidates, wanted) {
      every input in inputs { way.has(taken[input]) }
    }
  } by {
    prove every input in inputs { way.has(taken[input]) } by {
      if weights.find_where(row => row[input] != 0) is some(index) {
        a_needed_half_is_in_the_way(layout, weights[index], taken, input, way, wanted[index])
      }
    }
  }
}

proof fn a_needed_half_is_in_the_way(
  layout: Layout,
  weights: [u8],
  taken: [Half],
  input: Int,
  way: [Half],
  target: Half,
) {
  require algebra.are_needed(weights, rows_of(layout, taken), row_of(layout, target)),
    0 <= input < taken.size
  require determines_half(layout, way, target), every half in way { taken.has(half) }
  claim algebra.item(weights, input) == 0 or way.has(taken[input])

  if not way.has(taken[input]) {
    more_determine_half(layout, way, taken.without(input), target)
  }
}

// The order of `second_halves_first`.
spec fn comes_before(a: Half, b: Half) -> Bool {
  if a.side == b.side { a.shard < b.shard } else { a.side is :second }
}

spec fn are_in_order(halves: [Half]) -> Bool {
  every index, half in halves {
    every earlier in 0..index { comes_before(halves[earlier], half) }
  }
}

// The candidates are the halves of all the other shards, with the second ones first.
spec fn are_candidates(layout: Layout, candidates: [Half], lost: Int) -> Bool {
  opaque

  are_in_order(candidates) and every half: Half {
    candidates.has(half) == (0 <= half.shard < layout.shard_count() and half.shard != lost)
  }
}

proof fn peeling_is_cheap(
  layout: Layout,
  lost: Int,
  helpers: [Int],
  candidates: [Half],
  halves: [Half],
  count: Int,
) {
  require are_picks(helpers, layout.shard_count()), are_all_but(layout, helpers, lost)
  require are_halves_of(candidates, helpers), are_in_order(candidates)
  require is_least(layout, halves, candidates, [lost]),
    are_new(layout, halves),
    count <= halves.size
  claim is_cheap(layout, lost, count)

  prove are_candidates(layout, candidates, lost)

  prove every parity, size in layout.group_sizes {
    if layout.carries(parity, lost) { count <= layout.data_count + size }
  } by {
    grouped_shard_is_cheap(layout, lost, parity, candidates, halves)
  }

  if layout.group_sizes.sum() <= lost <= layout.data_count {
    ungrouped_shard_is_cheap(layout, lost, candidates, halves)
  }
}

proof fn no_more_than_a_way(
  layout: Layout,
  halves: [Half],
  way: [Half],
  candidates: [Half],
  lost: [Int],
) {
  require is_least(layout, halves, candidates, lost), are_new(layout, halves)
  require is_a_way(layout, way, candidates, lost), way.size <= 1024
  claim halves.size <= way.size

  pigeonhole(halves, half => half, way)
}

// One side of each shard in `from..to`, apart from the lost one.
spec fn all_but(lost: Int, from: Int, to: Int, side: Side) -> [Half] {
  require 0 <= from <= to <= 256
  claim result.size == if from <= lost < to { to - from - 1 } else { to - from }
  claim every half: Half {
    result.has(half) == (half.side == side and from <= half.shard < to and half.shard != lost)
  }

  decreases to

  if to == from { return [] }
  last = if side is :first { first_half(to - 1) } else { second_half(to - 1) }
  all_but(lost, from, to - 1, side) + if to - 1 == lost { [] } else { [last] }
}

spec fn group_start(layout: Layout, parity: Int) -> Int {
  layout.group_sizes.first_items(max(parity, 0)).sum()
}

proof fn groups_are_in_order(layout: Layout, parity: Int) {
  require 0 <= parity < layout.parity_count()
  claim 0 <= group_start(layout, parity)
  claim group_start(layout, parity) + layout.group_sizes[parity] == group_start(layout, parity + 1)
  claim group_start(layout, parity + 1) <= layout.group_sizes.sum()
  claim every shard in -1..257 {
    layout.carries(parity, shard)
      == (group_start(layout, parity) <= shard < group_start(layout, parity + 1))
  }
}

spec fn piggybacks(layout: Layout, count: Int) -> [Half] {
  require 0 <= count <= layout.parity_count()
  claim result.size == layout.group_sizes[..count].count(size => size > 0)
  claim every half: Half {
    result.has(half)
      == (half.side is :second
        and 0 <= half.shard - layout.data_count < count
        and layout.group_sizes[half.shard - layout.data_count] > 0)
  }

  if count == 0 { return [] }
  last = count - 1
  piggybacks(layout, last)
    + if layout.group_sizes[last] > 0 { [second_half(layout.data_count + last)] } else { [] }
}

// A half is new if it's the first to show a change to these two columns. -1 stands for no column.
proof fn first_to_show(layout: Layout, candidates: [Half], lost: Int, half: Half, a: Int, b: Int) {
  require are_candidates(layout, candidates, lost),
    0 <= half.shard < layout.shard_count(),
    half.shard != lost
  require 0 <= a < 2 * layout.data_count, -1 <= b < 2 * layout.data_count, shows(layout, half, a, b)
  require every other: Half {
    if 0 <= other.shard < layout.shard_count()
        and other.shard != lost
        and comes_before(other, half) {
      not shows(layout, other, a, b)
    }
  }

  claim is_new_in_turn(layout, candidates, half)

  data = change(2 * layout.data_count, a, b)
  if candidates.find(half) is some(index) {
    prove every other in candidates[..index] { is_zero(layout, other, data) } by {
      prove candidates.has(other) and comes_before(other, half)
      change_shows(layout, other, a, b)
    }

    change_shows(layout, half, a, b)
    if determines_half(layout, candidates[..index], half) {
      zeros_carry_over(layout, candidates[..index], half, data)
    }
  }
}

spec fn shows(layout: Layout, half: Half, a: Int, b: Int) -> Bool {
  weight(layout, half, a) != if b < 0 { 0 } else { weight(layout, half, b) }
}

spec fn change(size: Int, a: Int, b: Int) -> [u8] {
  range_list(0, size).map(at => if (at == a) != (at == b) { u8(1) } else { u8(0) })
}

proof fn change_shows(layout: Layout, half: Half, a: Int, b: Int) {
  spec size = 2 * layout.data_count

  require 0 <= a < size, -1 <= b < size

  claim is_zero(layout, half, change(size, a, b)) == not shows(layout, half, a, b)

  row = row_of(layout, half)
  algebra.dot_is_linear(change(size, a, b), unit(size, a), 1, unit(size, b), row)
  algebra.dot_commutes(change(size, a, b), row)
  algebra.dot_of_one_term(unit(size, a), row, a)
  if b < 0 {
    algebra.dot_of_zeros(unit(size, b), row)
  } else {
    algebra.dot_of_one_term(unit(size, b), row, b)
  }

  prove row[a] == weight(layout, half, a) and (b < 0 or row[b] == weight(layout, half, b))
}

proof fn first_parity_is_a_plain_sum(layout: Layout) {
  spec k = layout.data_count

  claim every column in 0..2 * k {
    row_of(layout, first_half(k))[column] == if column < k { 1 } else { 0 }
  }

  claim every column in 0..2 * k {
    row_of(layout, second_half(k))[column] == if column < k { 0 } else { 1 }
  }

  claim every shard in 0..k { generator.cauchy_weight(k, k, shard) == 1 }
}

proof fn second_stripe_is_new(layout: Layout, candidates: [Half], lost: Int, half: Half) {
  spec k = layout.data_count

  require are_candidates(layout, candidates, lost), 0 <= lost <= k
  require half.side is :second, 0 <= half.shard <= k, half.shard != lost

  claim is_new_in_turn(layout, candidates, half)

  first_to_show(
    layout,
    candidates,
    lost,
    half,
    if half.shard < k { k + half.shard } else { k + lost },
    -1,
  )
}

proof fn piggyback_is_new(layout: Layout, candidates: [Half], lost: Int, parity: Int) {
  require are_candidates(layout, candidates, lost), lost <= layout.data_count
  require 0 <= parity < layout.parity_count(), layout.group_sizes[parity] > 0
  claim is_new_in_turn(layout, candidates, second_half(layout.data_count + parity))

  member = group_start(layout, parity)

  first_to_show(layout, candidates, lost, second_half(layout.data_count + parity), member, -1)
}

// No piggyback tells a first half from the lost one, if each parity carries both or neither.
proof fn first_half_is_new(layout: Layout, candidates: [Half], lost: Int, shard: Int) {
  spec k = layout.data_count

  require are_candidates(layout, candidates, lost), 0 <= lost <= k, 0 <= shard <= k, shard != lost
  require every parity in 0..layout.parity_count() {
    layout.carries(parity, shard) == layout.carries(parity, lost)
  }

  claim is_new_in_turn(layout, candidates, first_half(shard))

  first_parity_is_a_plain_sum(layout)

  if max(shard, lost) == k {
    first_to_show(layout, candidates, lost, first_half(shard), min(shard, lost), -1)
  } else {
    first_to_show(layout, candidates, lost, first_half(shard), shard, lost)
  }
}

proof fn second_stripe_is_known(layout: Layout, lost: Int, data: [u8]) {
  spec k = layout.data_count

  require 0 <= lost <= k, data.size == 2 * k
  require every shard in 0..k + 1 { shard == lost or is_zero(layout, second_half(shard), data) }

  claim every column in k..2 * k { data[column] == 0 }
  claim is_zero(layout, second_half(lost), data)

  first_parity_is_a_plain_sum(layout)
  prove every column in k..2 * k { column == k + lost or data[column] == 0 } by {
    generator.data_half_is_itself(layout, second_half(column - k), data)
  }

  if lost < k {
    algebra.dot_of_one_term(row_of(layout, second_half(k)), data, k + lost)
    generator.data_half_is_itself(layout, second_half(lost), data)
  }
}

// The weights of the plain sum of the first halves in `from..to`.
spec fn run(layout: Layout, from: Int, to: Int) -> [u8] {
  range_list(0, 2 * layout.data_count).map(at => if from <= at < to { u8(1) } else { u8(0) })
}

// Without the second stripe, a parity's second half is its piggyback.
proof fn piggyback_is_left(layout: Layout, parity: Int, data: [u8]) {
  spec k = layout.data_count
  spec group = run(layout, group_start(layout, parity), group_start(layout, parity + 1))

  require 0 <= parity < layout.parity_count(),
    data.size == 2 * k,
    every column in k..2 * k { data[column] == 0 }

  claim dot(row_of(layout, second_half(k + parity)), data) == dot(group, data)

  row = row_of(layout, second_half(k + parity))
  prove every column in 0..k { row[column] == group[column] }

  algebra.dot_of_same_terms(row, data, group, data)
}

// The sum of a run of first halves is the lost one, if the others are 0.
proof fn run_leaves_the_lost_half(layout: Layout, from: Int, to: Int, lost: Int, data: [u8]) {
  require 0 <= from <= lost < to <= layout.data_count
  require every shard in from..to { shard == lost or is_zero(layout, first_half(shard), data) }
  claim dot(run(layout, from, to), data) == dot(row_of(layout, first_half(lost)), data)

  prove every shard in from..to { shard == lost or algebra.item(data, shard) == 0 } by {
    generator.data_half_is_itself(layout, first_half(shard), data)
  }

  generator.data_half_is_itself(layout, first_half(lost), data)
  algebra.dot_of_one_term(run(layout, from, to), data, lost)
}

proof fn zeros_show_enough(layout: Layout, way: [Half], lost: Int) {
  require 0 <= lost < 256
  require every data: List<u8> {
    if data.size == 2 * layout.data_count and are_zero(layout, way, data) {
      is_zero(layout, first_half(lost), data) and is_zero(layout, second_half(lost), data)
    }
  }

  claim determines_shards(layout, way, [lost])
}

// The way for a member of a group: the second stripe, the piggyback, and the rest of the group.
proof fn grouped_shard_is_cheap(
  layout: Layout,
  lost: Int,
  parity: Int,
  candidates: [Half],
  halves: [Half],
) {
  spec k = layout.data_count

  require are_candidates(layout, candidates, lost), layout.carries(parity, lost)
  require is_least(layout, halves, candidates, [lost]), are_new(layout, halves)

  claim halves.size <= k + layout.group_sizes[parity]

  groups_are_in_order(layout, parity)
  start = group_start(layout, parity)
  end = group_start(layout, parity + 1)
  seconds = all_but(lost, 0, k + 1, :second)
  firsts = all_but(lost, start, end, :first)
  way = seconds + [second_half(k + parity)] + firsts
  prove every half in seconds { is_new_in_turn(layout, candidates, half) } by {
    second_stripe_is_new(layout, candidates, lost, half)
  }

  piggyback_is_new(layout, candidates, lost, parity)
  prove every half in firsts { is_new_in_turn(layout, candidates, half) } by {
    prove firsts.has(half) and layout.carries(parity, half.shard)

    first_half_is_new(layout, candidates, lost, half.shard)
  }

  prove every data: List<u8> {
    if data.size == 2 * k and are_zero(layout, way, data) {
      is_zero(layout, first_half(lost), data) and is_zero(layout, second_half(lost), data)
    }
  } by {
    second_stripe_is_known(layout, lost, data)
    piggyback_is_left(layout, parity, data)
    run_leaves_the_lost_half(layout, start, end, lost, data)
  }

  zeros_show_enough(layout, way, lost)
  no_more_than_a_way(layout, halves, way, candidates, [lost])
}

proof fn piggybacks_add_up(layout: Layout, count: Int, data: [u8]) {
  spec k = layout.data_count

  require 0 <= count <= layout.parity_count(),
    data.size == 2 * k,
    every column in k..2 * k { data[column] == 0 }
  require every parity, size in layout.group_sizes {
    size == 0 or is_zero(layout, second_half(k + parity), data)
  }

  claim dot(run(layout, 0, group_start(layout, count)), data) == 0

  decreases count

  if count == 0 {
    algebra.dot_of_zeros(run(layout, 0, 0), data)
    return
  }

  last = count - 1
  start = group_start(layout, last)
  end = group_start(layout, count)
  piggybacks_add_up(layout, last, data)
  groups_are_in_order(layout, last)
  if start < end {
    piggyback_is_left(layout, last, data)
    algebra.dot_is_linear(
      run(layout, 0, end),
      run(layout, 0, start),
      1,
      run(layout, start, end),
      data,
    )
  }
}

proof fn ungrouped_half_is_known(layout: Layout, lost: Int, data: [u8]) {
  spec k = layout.data_count
  spec grouped = layout.group_sizes.sum()

  require 0 <= grouped <= lost <= k, dot(run(layout, 0, grouped), data) == 0
  require every shard in grouped..k + 1 {
    shard == lost or is_zero(layout, first_half(shard), data)
  }

  claim is_zero(layout, first_half(lost), data)

  first_parity_is_a_plain_sum(layout)
  algebra.dot_is_linear(
    row_of(layout, first_half(k)),
    run(layout, 0, grouped),
    1,
    run(layout, grouped, k),
    data,
  )
  if lost < k {
    run_leaves_the_lost_half(layout, grouped, k, lost, data)
  } else {
    prove every shard in grouped..k { algebra.item(data, shard) == 0 } by {
      generator.data_half_is_itself(layout, first_half(shard), data)
    }

    algebra.dot_of_zeros(run(layout, grouped, k), data)
  }
}

// The way for the others: the second stripe, every piggyback, and the rest of what's in no group.
proof fn ungrouped_shard_is_cheap(layout: Layout, lost: Int, candidates: [Half], halves: [Half]) {
  spec k = layout.data_count
  spec grouped = layout.group_sizes.sum()

  require are_candidates(layout, candidates, lost), grouped <= lost <= k
  require is_least(layout, halves, candidates, [lost]), are_new(layout, halves)

  claim halves.size <= k + (k - grouped) + layout.group_sizes.count(size => size > 0)

  seconds = all_but(lost, 0, k + 1, :second)
  carriers = piggybacks(layout, layout.parity_count())
  firsts = all_but(lost, grouped, k + 1, :first)
  way = seconds + carriers + firsts
  prove every half in seconds { is_new_in_turn(layout, candidates, half) } by {
    second_stripe_is_new(layout, candidates, lost, half)
  }

  prove every half in carriers { is_new_in_turn(layout, candidates, half) } by {
    prove carriers.has(half)
    piggyback_is_new(layout, candidates, lost, half.shard - k)
  }

  prove every half in firsts { is_new_in_turn(layout, candidates, half) } by {
    first_half_is_new(layout, candidates, lost, half.shard)
  }

  prove every data: List<u8> {
    if data.size == 2 * k and are_zero(layout, way, data) {
      is_zero(layout, first_half(lost), data) and is_zero(layout, second_half(lost), data)
    }
  } by {
    second_stripe_is_known(layout, lost, data)
    piggybacks_add_up(layout, layout.parity_count(), data)
    ungrouped_half_is_known(layout, lost, data)
  }

  zeros_show_enough(layout, way, lost)
  no_more_than_a_way(layout, halves, way, candidates, [lost])
}
