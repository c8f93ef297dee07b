// Chooses the halves that a repair reads, and works out how to make the lost shards from them.

import ./generator
import ./layout { Half, Layout }
import ./mixer { Recipe }
import ./span { Span }

// Each lost shard has a recipe, with a weight for each of the halves.
pub data Solution { halves: List<Half>, recipes: List<Recipe> }

// Returns none if the helpers don't hold enough. They must be in ascending order.
pub fn cheapest(layout: Layout, lost: [Int], helpers: [Int]) -> Solution? {
  ordinary = try solve(layout, lost, whole_shards(helpers))
  peeled = solve(layout, lost, second_halves_first(helpers))
    else panic("the same halves hold enough in any order")

  // On a tie, whole shards mean fewer servers to ask.
  if peeled.halves.size < ordinary.halves.size { peeled } else { ordinary }
}

// The order that makes use of piggybacks. The data's second halves and the first parity's give the
// whole second stripe, and taking that out of each other parity's second half leaves its piggyback.
// A lost first half is then its group's piggyback minus the other members.
//
// The same order finds a way around helpers that are down. Without the group's own parity, the lost
// half comes from the first parity and the other piggybacks. If a second half is missing too, the
// smallest group that's whole is read, to strip the piggyback from a parity that can stand in.
fn second_halves_first(helpers: [Int]) -> List<Half> {
  seconds = helpers.map(shard => Half { shard, side: :second })
  seconds + helpers.map(shard => Half { shard, side: :first })
}

// The order of ordinary decoding, which reads the first `data_count` helpers in full.
fn whole_shards(helpers: [Int]) -> List<Half> {
  helpers.flat_map(shard => [Half { shard, side: :first }, Half { shard, side: :second }])
}

// Goes through the candidates in order, and takes each one that says something new about the data.
// There's then just one way to make the lost shards from those, and the solution has what it uses.
fn solve(layout: Layout, lost: [Int], candidates: [Half]) -> Solution? {
  data_halves = 2 * layout.data_count
  var span = Span(data_halves), taken = List<Half>()
  for half in candidates {
    if taken.size == data_halves { break }
    if span.add(generator.row(layout, half)) { taken.push(half) }
  }

  var recipes = List<Recipe>()
  for shard in lost {
    first = try span.solve(generator.row(layout, Half { shard, side: :first }))
    second = try span.solve(generator.row(layout, Half { shard, side: :second }))
    recipes.push(Recipe { first, second })
  }

  without_unused(taken, recipes)
}

fn without_unused(halves: [Half], recipes: [Recipe]) -> Solution {
  var used = List<Size>()
  for index in 0..halves.size {
    if recipes.any(recipe => recipe.first[index] != 0 or recipe.second[index] != 0) {
      used.push(index)
    }
  }

  Solution {
    halves: used.map(index => halves[index]),
    recipes: recipes.map(recipe => Recipe {
      first: used.map(index => recipe.first[index]),
      second: used.map(index => recipe.second[index]),
    }),
  }
}
