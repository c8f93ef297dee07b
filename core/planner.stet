// Chooses the halves that a repair reads, and works out how to make the lost shards from them.

import ./generator
import ./layout { Half, Layout }
import ./mixer { Recipe }
import ./span { Span }

// Each lost shard has a recipe, with a weight for each of the halves.
pub data Solution { halves: List<Half>, recipes: List<Recipe> }

// Returns none if the helpers don't hold enough. They must be in ascending order.
pub fn cheapest(layout: Layout, lost: [Int], helpers: [Int]) -> Solution? {
  solve(layout, lost, whole_shards(helpers))
}

// The order of ordinary decoding, which reads the first `data_count` helpers in full.
fn whole_shards(helpers: [Int]) -> List<Half> {
  helpers.flat_map(shard => [Half { shard, side: :first }, Half { shard, side: :second }])
}

// Goes through the candidates in order, and takes each one that says something new about the data.
// There's then just one way to make the lost shards from those, and the solution has what it uses.
fn solve(layout: Layout, lost: [Int], candidates: [Half]) -> Solution? {
  data_halves = 2 * layout.data_count
  var span = Span(data_halves), taken = List<Half>()
  for half in candidates {
    if taken.size == data_halves { break }
    if span.add(generator.row(layout, half)) { taken.push(half) }
  }

  var recipes = List<Recipe>()
  for shard in lost {
    first = try span.solve(generator.row(layout, Half { shard, side: :first }))
    second = try span.solve(generator.row(layout, Half { shard, side: :second }))
    recipes.push(Recipe { first, second })
  }

  without_unused(taken, recipes)
}

fn without_unused(halves: [Half], recipes: [Recipe]) -> Solution {
  var used = List<Size>()
  for index in 0..halves.size {
    if recipes.any(recipe => recipe.first[index] != 0 or recipe.second[index] != 0) {
      used.push(index)
    }
  }

  Solution {
    halves: used.map(index => halves[index]),
    recipes: recipes.map(recipe => Recipe {
      first: used.map(index => recipe.first[index]),
      second: used.map(index => recipe.second[index]),
    }),
  }
}
