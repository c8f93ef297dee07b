// Why a solution's recipes are right.

part of planner

proof fn narrowing_makes_the_same(
  layout: Layout,
  row: [u8],
  halves: [Half],
  target: Half,
  inputs: [Int],
  kept: [Half],
) {
  require row.size == halves.size, makes(row, rows_of(layout, halves), row_of(layout, target))
  require are_picks(inputs, halves.size)
  require every input in 0..halves.size { inputs.has(input) or row[input] == 0 }
  require kept.size == inputs.size, every index, input in inputs { kept[index] == halves[input] }
  claim makes(picked(row, inputs), rows_of(layout, kept), row_of(layout, target))

  rows = rows_of(layout, halves)
  algebra.picks_make_the_same(row, rows, row_of(layout, target), inputs, rows_of(layout, kept))
}

proof fn shards_are_their_halves(layout: Layout, halves: [Half], lost: [Int], wanted: [Half]) {
  require are_halves_of(wanted, lost)
  claim determines_shards(layout, halves, lost) == determines_halves(layout, halves, wanted)
}

spec fn are_halves_of(halves: [Half], shards: [Int]) -> Bool {
  (every half in halves { shards.has(half.shard) }) and every shard in shards {
    halves.has(first_half(shard)) and halves.has(second_half(shard))
  }
}

// Each candidate before `end` was taken, unless it follows from what came before it.
spec fn is_greedy(
  layout: Layout,
  in_hand: [Half],
  candidates: [Half],
  taken: [Half],
  end: Int,
) -> Bool {
  end <= candidates.size and every index in 0..end {
    taken.has(candidates[index])
      or determines_half(layout, in_hand + candidates[..index], candidates[index])
  }
}

spec fn are_zero(layout: Layout, halves: [Half], data: [u8]) -> Bool {
  every half in halves { generator.is_zero(layout, half, data) }
}

proof fn zeros_carry_over(layout: Layout, halves: [Half], half: Half, data: [u8]) {
  require determines_half(layout, halves, half),
    are_zero(layout, halves, data),
    data.size == 2 * layout.data_count
  claim generator.is_zero(layout, half, data)
}

proof fn zeros_show_it(layout: Layout, halves: [Half], half: Half) {
  require every data: List<u8> {
    if data.size == 2 * layout.data_count and are_zero(layout, halves, data) {
      generator.is_zero(layout, half, data)
    }
  }

  claim determines_half(layout, halves, half)
}

// Wherever these halves are all 0, so are the others.
spec fn cover(layout: Layout, halves: [Half], others: [Half]) -> Bool {
  opaque

  every data: List<u8> {
    if data.size == 2 * layout.data_count and are_zero(layout, halves, data) {
      are_zero(layout, others, data)
    }
  }
}

proof fn cover_determines_half(layout: Layout, halves: [Half], others: [Half], half: Half) {
  require cover(layout, halves, others), determines_half(layout, others, half)
  claim determines_half(layout, halves, half)

  zeros_show_it(layout, halves, half)
}

proof fn cover_determines_halves(layout: Layout, halves: [Half], others: [Half], wanted: [Half]) {
  require cover(layout, halves, others)
  claim if determines_halves(layout, others, wanted) {
    determines_halves(layout, halves, wanted)
  } by {
    prove every half in wanted { determines_half(layout, halves, half) } by {
      cover_determines_half(layout, halves, others, half)
    }
  }
}

pub proof fn halves_determine_themselves(layout: Layout, halves: [Half]) {
  claim determines_halves(layout, halves, halves)
}

pub proof fn more_determine_halves(layout: Layout, fewer: [Half], more: [Half], wanted: [Half]) {
  require every half in fewer { more.has(half) }
  claim if determines_halves(layout, fewer, wanted) { determines_halves(layout, more, wanted) }

  cover_determines_halves(layout, more, fewer, wanted)
}

proof fn cover_determines_shards(layout: Layout, halves: [Half], others: [Half], lost: [Int]) {
  require cover(layout, halves, others)
  claim if determines_shards(layout, others, lost) { determines_shards(layout, halves, lost) } by {
    prove every shard in lost {
      determines_half(layout, halves, first_half(shard))
        and determines_half(layout, halves, second_half(shard))
    } by {
      // The same goes for each half.
      cover_determines_half(layout, halves, others, first_half(shard))
      cover_determines_half(layout, halves, others, second_half(shard))
    }
  }
}

proof fn more_determine_half(layout: Layout, fewer: [Half], more: [Half], half: Half) {
  require determines_half(layout, fewer, half), every other in fewer { more.has(other) }
  claim determines_half(layout, more, half)

  cover_determines_half(layout, more, fewer, half)
}

pub proof fn more_determine_shards(layout: Layout, fewer: [Half], more: [Half], lost: [Int]) {
  require every half in fewer { more.has(half) }
  claim if determines_shards(layout, fewer, lost) { determines_shards(layout, more, lost) }

  cover_determines_shards(layout, more, fewer, lost)
}

pub proof fn fewer_lost_need_no_more(layout: Layout, halves: [Half], more: [Int], fewer: [Int]) {
  require determines_shards(layout, halves, more), every shard in fewer { more.has(shard) }
  claim determines_shards(layout, halves, fewer)
}

proof fn taken_are_as_good(
  layout: Layout,
  in_hand: [Half],
  candidates: [Half],
  taken: [Half],
  wanted: [Half],
) {
  require is_greedy(layout, in_hand, candidates, taken, candidates.size),
    every half in taken { candidates.has(half) }
  claim determines_halves(layout, in_hand + taken, wanted)
    == determines_halves(layout, in_hand + candidates, wanted)

  prove every data: List<u8> {
    if data.size == 2 * layout.data_count and are_zero(layout, in_hand + taken, data) {
      are_zero(layout, in_hand + candidates, data)
    }
  } by {
    skipped_are_zero(layout, in_hand, candidates, taken, candidates.size, data)
  }

  cover_determines_halves(layout, in_hand + taken, in_hand + candidates, wanted)
  more_determine_halves(layout, in_hand + taken, in_hand + candidates, wanted)
}

proof fn skipped_are_zero(
  layout: Layout,
  in_hand: [Half],
  candidates: [Half],
  taken: [Half],
  end: Int,
  data: [u8],
) {
  require end >= 0, is_greedy(layout, in_hand, candidates, taken, end)
  require data.size == 2 * layout.data_count, are_zero(layout, in_hand + taken, data)
  claim are_zero(layout, in_hand + candidates[..end], data)
  decreases end

  if end > 0 {
    skipped_are_zero(layout, in_hand, candidates, taken, end - 1, data)
    if not taken.has(candidates[end - 1]) {
      zeros_carry_over(layout, in_hand + candidates[..end - 1], candidates[end - 1], data)
    }
  }
}

pub proof fn k_of_each_side_determine_shards(
  layout: Layout,
  firsts: [Int],
  seconds: [Int],
  halves: [Half],
  lost: [Int],
) {
  require are_picks(firsts, layout.shard_count()), firsts.size >= layout.data_count
  require are_picks(seconds, layout.shard_count()), seconds.size >= layout.data_count
  require every shard in firsts { halves.has(first_half(shard)) }
  require every shard in seconds { halves.has(second_half(shard)) }
  claim determines_shards(layout, halves, lost)

  prove every half: Half { determines_half(layout, halves, half) } by {
    prove every data: List<u8> {
      if data.size == 2 * layout.data_count and are_zero(layout, halves, data) {
        generator.is_zero(layout, half, data)
      }
    } by {
      cauchy.k_of_each_side_determine_data(layout, firsts, seconds, data)
      algebra.dot_of_zeros(row_of(layout, half), data)
    }
  }
}

proof fn one_more_is_new(layout: Layout, halves: [Half], half: Half) {
  require are_new(layout, halves), not determines_half(layout, halves, half)
  claim are_new(layout, halves + [half])
}

proof fn picks_are_new(layout: Layout, halves: [Half], picks: [Int], kept: [Half]) {
  require are_new(layout, halves), are_picks(picks, halves.size)
  require kept.size == picks.size, every index, pick in picks { kept[index] == halves[pick] }
  claim are_new(layout, kept)

  prove every index, half in kept { not determines_half(layout, kept[..index], half) } by {
    more_determine_half(layout, kept[..index], halves[..picks[index]], half)
  }
}

pub proof fn new_halves_differ(layout: Layout, in_hand: [Half], more: [Half]) {
  require are_new(layout, in_hand + more)
  claim every index, half in more { not in_hand.has(half) and not more[..index].has(half) }
}

pub proof fn recipes_determine_shards(
  layout: Layout,
  recipes: [Recipe],
  halves: [Half],
  lost: [Int],
) {
  require are_recipes_for(layout, recipes, halves, lost)
  claim determines_shards(layout, halves, lost)

  prove every index, shard in lost {
    determines_half(layout, halves, first_half(shard))
      and determines_half(layout, halves, second_half(shard))
  } by {
    recipe = recipes[index]
    rows = rows_of(layout, halves)

    // The same goes for each half.
    algebra.what_is_made_is_determined(recipe.first, rows, row_of(layout, first_half(shard)))
    algebra.what_is_made_is_determined(recipe.second, rows, row_of(layout, second_half(shard)))
  }
}

pub proof fn what_is_made_is_determined(
  layout: Layout,
  weights: [[u8]],
  halves: [Half],
  wanted: [Half],
) {
  require make_all(layout, weights, halves, wanted)
  claim determines_halves(layout, halves, wanted)

  prove every index, half in wanted { determines_half(layout, halves, half) } by {
    algebra.what_is_made_is_determined(
      weights[index],
      rows_of(layout, halves),
      row_of(layout, half),
    )
  }
}

pub proof fn fewer_are_new(layout: Layout, before: [Half], half: Half, after: [Half]) {
  require are_new(layout, before + [half] + after)
  claim are_new(layout, before + after)

  picks =
    range_list(0, before.size + after.size).map(at => if at < before.size { at } else { at + 1 })
  picks_are_new(layout, before + [half] + after, picks, before + after)
}

pub proof fn each_shard_has_two_halves(halves: [Half], shards: [Int]) {
  require halves.all_distinct(half => half), every half in halves { shards.has(half.shard) }
  claim halves.size <= 2 * shards.size

  all = shards.map(shard => first_half(shard)) + shards.map(shard => second_half(shard))
  pigeonhole(halves, half => half, all)
}

proof fn spare_halves_do_no_harm(
  layout: Layout,
  before: Solution,
  after: Solution,
  spare: [Half],
  lost: [Int],
) {
  require are_recipes_for(layout, before.recipes, before.halves, lost)
  require after.halves == before.halves + spare, after.recipes.size == before.recipes.size
  require every index, recipe in after.recipes {
    algebra.is_padded(recipe.first, before.recipes[index].first, spare.size)
      and algebra.is_padded(recipe.second, before.recipes[index].second, spare.size)
  }

  claim are_recipes_for(layout, after.recipes, after.halves, lost)

  rows = rows_of(layout, before.halves)
  more = rows_of(layout, after.halves)
  prove every index, recipe in after.recipes {
    is_recipe_for(layout, recipe, after.halves, lost[index])
  } by {
    plain = before.recipes[index]

    // The same goes for each half.
    algebra.padding_makes_the_same(
      recipe.first,
      plain.first,
      more,
      rows,
      row_of(layout, first_half(lost[index])),
    )
    algebra.padding_makes_the_same(
      recipe.second,
      plain.second,
      more,
      rows,
      row_of(layout, second_half(lost[index])),
    )
  }
}
