// Why a solution's recipes are right.

part of planner

proof fn narrowing_keeps_rebuilding(
  layout: Layout,
  recipe: Recipe,
  halves: [Half],
  shard: Int,
  inputs: [Int],
  narrow: Recipe,
  kept: [Half],
) {
  require rebuilds(layout, recipe, halves, shard), are_picks(inputs, halves.size)
  require every input in 0..halves.size {
    inputs.has(input) or (recipe.first[input] == 0 and recipe.second[input] == 0)
  }

  require narrow.first == picked(recipe.first, inputs),
    narrow.second == picked(recipe.second, inputs)
  require kept.size == inputs.size, every index, input in inputs { kept[index] == halves[input] }
  claim rebuilds(layout, narrow, kept, shard)

  rows = rows_of(layout, halves)
  algebra.picks_make_the_same(
    recipe.first,
    rows,
    row_of(layout, Half { shard, side: :first }),
    inputs,
    rows_of(layout, kept),
  )
  algebra.picks_make_the_same(
    recipe.second,
    rows,
    row_of(layout, Half { shard, side: :second }),
    inputs,
    rows_of(layout, kept),
  )
}
