// What it means for stored shards to be a stripe of the code. None of this runs.

import ./algebra { column, dot, dots, item }
import ./generator { row_of, rows_of }
import ./layout { Half, Layout, first_half, second_half }
import ./mixer { Recipe }
import ./planner

pub spec fn half_size(shards: [[u8]]) -> Int { (shards.first() else []).size / 2 }

pub spec fn bytes_of(shards: [[u8]], half: Half) -> [u8] {
  shard = shards.get(half.shard) else []
  if half.side is :first { shard[..shard.size / 2] } else { shard[shard.size / 2..] }
}

// The data's first halves, and then its second ones.
pub spec fn data_halves(data: [[u8]]) -> [[u8]] {
  data.map(shard => shard[..shard.size / 2]) + data.map(shard => shard[shard.size / 2..])
}

pub spec fn encodes(layout: Layout, recipe: Recipe, shard: Int) -> Bool {
  recipe.first == row_of(layout, first_half(shard))
    and recipe.second == row_of(layout, second_half(shard))
}

// The shards have one even size, and each byte of a parity is the sum that the format defines.
pub spec fn is_stripe(layout: Layout, shards: [[u8]]) -> Bool {
  opaque

  claim if result {
    shards.size == layout.shard_count()
      and every shard in shards { shard.size == 2 * half_size(shards) }
  }

  shards.size == layout.shard_count()
    and (every shard in shards { shard.size == 2 * half_size(shards) })
    and every shard in layout.data_count..shards.size {
      is_sum(layout, shards, first_half(shard)) and is_sum(layout, shards, second_half(shard))
    }
}

spec fn is_sum(layout: Layout, shards: [[u8]], half: Half) -> Bool {
  every at in 0..half_size(shards) {
    item(bytes_of(shards, half), at) == dot(row_of(layout, half), data_at(layout, shards, at))
  }
}

spec fn data_at(layout: Layout, shards: [[u8]], at: Int) -> [u8] {
  column(data_halves(shards[..min(layout.data_count, shards.size)]), at)
}

pub proof fn parities_complete_a_stripe(
  layout: Layout,
  recipes: [Recipe],
  data: [[u8]],
  parities: [[u8]],
) {
  require data.size == layout.data_count, every shard in data { shard.size == 2 * half_size(data) }
  require recipes.size == layout.parity_count()
  require every parity, recipe in recipes { encodes(layout, recipe, layout.data_count + parity) }
  require parities == recipes.map(recipe => recipe.shard(data_halves(data), half_size(data)))
  claim is_stripe(layout, data + parities)

  shards = data + parities
  prove every shard in layout.data_count..shards.size {
    is_sum(layout, shards, first_half(shard)) and is_sum(layout, shards, second_half(shard))
  } by {
    recipe = recipes[shard - layout.data_count]
    unfold recipe.shard(data_halves(data), half_size(data))
  }
}

proof fn every_half_is_a_sum(layout: Layout, shards: [[u8]], half: Half, at: Int) {
  require is_stripe(layout, shards), 0 <= half.shard < shards.size, 0 <= at < half_size(shards)
  claim item(bytes_of(shards, half), at) == dot(row_of(layout, half), data_at(layout, shards, at))

  if half.shard < layout.data_count {
    generator.data_half_is_itself(layout, half, data_at(layout, shards, at))
    cases half.side
  } else {
    prove half == first_half(half.shard) or half == second_half(half.shard) by { cases half.side }
    prove is_sum(layout, shards, first_half(half.shard))
      and is_sum(layout, shards, second_half(half.shard))
  }
}

pub proof fn weights_give_the_half(
  layout: Layout,
  shards: [[u8]],
  weights: [u8],
  halves: [Half],
  target: Half,
  at: Int,
) {
  require is_stripe(layout, shards), 0 <= target.shard < shards.size, 0 <= at < half_size(shards)
  require every half in halves { 0 <= half.shard < shards.size }
  require algebra.makes(weights, rows_of(layout, halves), row_of(layout, target))
  claim dot(weights, column(halves.map(half => bytes_of(shards, half)), at))
    == item(bytes_of(shards, target), at)

  data = data_at(layout, shards, at)
  prove every half in halves {
    item(bytes_of(shards, half), at) == dot(row_of(layout, half), data)
  } by {
    every_half_is_a_sum(layout, shards, half, at)
  }

  prove column(halves.map(half => bytes_of(shards, half)), at)
    == dots(rows_of(layout, halves), data)
  every_half_is_a_sum(layout, shards, target, at)
}

proof fn recipe_gives_the_shard(
  layout: Layout,
  shards: [[u8]],
  recipe: Recipe,
  halves: [Half],
  shard: Int,
) {
  spec inputs = halves.map(half => bytes_of(shards, half))

  require is_stripe(layout, shards), 0 <= shard < shards.size
  require every half in halves { 0 <= half.shard < shards.size }
  require planner.is_recipe_for(layout, recipe, halves, shard)

  claim halves.size > 0
  claim recipe.shard(inputs, half_size(shards)) == shards[shard]

  generator.no_half_comes_from_nothing(layout, first_half(shard))
  size = half_size(shards)
  prove every at in 0..size { dot(recipe.first, column(inputs, at)) == shards[shard][at] } by {
    weights_give_the_half(layout, shards, recipe.first, halves, first_half(shard), at)
  }

  prove every at in 0..size {
    dot(recipe.second, column(inputs, at)) == shards[shard][size + at]
  } by {
    weights_give_the_half(layout, shards, recipe.second, halves, second_half(shard), at)
  }
}

pub spec fn pick(shards: [[u8]], numbers: [Int]) -> [[u8]] {
  numbers.map(shard => shards.get(shard) else [])
}

// The halves and the lost shards exist, and the recipes make the one from the other.
pub spec fn is_solved(layout: Layout, recipes: [Recipe], halves: [Half], lost: [Int]) -> Bool {
  (every half in halves { 0 <= half.shard < layout.shard_count() })
    and (every shard in lost { 0 <= shard < layout.shard_count() })
    and planner.are_recipes_for(layout, recipes, halves, lost)
}

// Given those halves of any stripe, such recipes give that stripe's bytes.
pub proof fn recipes_give_the_shards(
  layout: Layout,
  shards: [[u8]],
  recipes: [Recipe],
  halves: [Half],
  lost: [Int],
) {
  spec inputs = halves.map(half => bytes_of(shards, half))

  require is_stripe(layout, shards), is_solved(layout, recipes, halves, lost)

  claim if lost.size > 0 { halves.size > 0 }
  claim recipes.map(recipe => recipe.shard(inputs, half_size(shards))) == pick(shards, lost)

  if lost.size > 0 {
    recipe_gives_the_shard(layout, shards, recipes[0], halves, lost[0])
  }

  prove every index, recipe in recipes {
    recipe.shard(inputs, half_size(shards)) == shards[lost[index]]
  } by {
    recipe_gives_the_shard(layout, shards, recipe, halves, lost[index])
  }
}

pub spec fn joined(shards: [[u8]]) -> [u8] {
  shard = shards.last() else return []
  joined(shards[..shards.size - 1]) + shard
}

pub proof fn size_when_joined(shards: [[u8]], size: Int) {
  require every shard in shards { shard.size == size }
  claim joined(shards).size == shards.size * size

  if shards.size > 0 { size_when_joined(shards[..shards.size - 1], size) }
}

pub proof fn byte_when_joined(shards: [[u8]], size: Int, shard: Int, at: Int) {
  require every other in shards { other.size == size }
  require 0 <= shard < shards.size, 0 <= at < size
  claim joined(shards).get(shard * size + at) == shards[shard][at]

  last = shards.size - 1
  size_when_joined(shards[..last], size)
  if shard < last { byte_when_joined(shards[..last], size, shard, at) }
}

pub proof fn pieces_join_up(shards: [[u8]], bytes: [u8], size: Int) {
  require size >= 0, every shard in shards { shard.size == size }
  require every index, shard in shards {
    bytes[min(index * size, bytes.size)..].first_items(size).is_prefix_of(shard)
  }

  claim bytes.first_items(shards.size * size).is_prefix_of(joined(shards))

  if shards.size > 0 {
    last = shards.size - 1
    pieces_join_up(shards[..last], bytes, size)
    size_when_joined(shards[..last], size)
  }
}
