// Chooses the halves that a repair reads, and works out how to make the lost shards from them.

import ./generator
import ./layout { Half, Layout }
import ./mixer { Recipe }
import ./span { Span }

// `halves` are the ones to fetch. Each lost shard has a recipe, with a weight for each half that
// was in hand and then for each of these.
pub data Solution { halves: List<Half>, recipes: List<Recipe> }

// Returns none if the helpers don't hold enough. They must be in ascending order. `in_hand` has the
// halves that earlier solutions for this repair asked for and got.
pub fn cheapest(layout: Layout, lost: [Int], helpers: [Int], in_hand: [Half]) -> Solution? {
  require in_hand.size <= 2 * layout.data_count
  claim if result is some(solution) {
    in_hand.size + solution.halves.size <= 2 * layout.data_count
      and every half in solution.halves { helpers.has(half.shard) }
  }

  ordinary = try solve(layout, lost, in_hand, whole_shards(helpers))
  peeled = solve(layout, lost, in_hand, second_halves_first(helpers))
    else panic("the same halves hold enough in any order")

  // On a tie, whole shards mean fewer servers to ask.
  if peeled.halves.size < ordinary.halves.size { peeled } else { ordinary }
}

// The order that makes use of piggybacks. The data's second halves and the first parity's give the
// whole second stripe, and taking that out of each other parity's second half leaves its piggyback.
// A lost first half is then its group's piggyback minus the other members.
//
// The same order finds a way around helpers that are down. Without the group's own parity, the lost
// half comes from the first parity and the other piggybacks. If a second half is missing too, the
// smallest group that's whole is read, to strip the piggyback from a parity that can stand in.
fn second_halves_first(helpers: [Int]) -> List<Half> {
  claim every half in result { helpers.has(half.shard) }

  seconds = helpers.map(shard => Half { shard, side: :second })
  seconds + helpers.map(shard => Half { shard, side: :first })
}

// The order of ordinary decoding, which reads the first `data_count` helpers in full.
fn whole_shards(helpers: [Int]) -> List<Half> {
  claim every half in result { helpers.has(half.shard) }

  helpers.flat_map(shard => [Half { shard, side: :first }, Half { shard, side: :second }])
}

// Goes through the candidates in order, and takes each one that says something new about the data.
// There's then just one way to make the lost shards from those, and the solution has what it uses.
//
// The data has only so many halves, and the ones in hand count toward them. That's why a change of
// plan never takes a repair past what ordinary decoding fetches.
fn solve(layout: Layout, lost: [Int], in_hand: [Half], candidates: [Half]) -> Solution? {
  require in_hand.size <= 2 * layout.data_count
  claim if result is some(solution) {
    in_hand.size + solution.halves.size <= 2 * layout.data_count
      and every half in solution.halves { candidates.has(half) }
  }

  data_halves = 2 * layout.data_count
  var span = Span(data_halves)
  for half in in_hand {
    if not span.add(generator.row(layout, half)) { panic("each half that was fetched was new") }
  }

  var taken = List<Half>()
  for half in candidates {
    if in_hand.size + taken.size == data_halves { break }
    if span.add(generator.row(layout, half)) { taken.push(half) }
  }

  var recipes = List<Recipe>()
  for shard in lost {
    first = try span.solve(generator.row(layout, Half { shard, side: :first }))
    second = try span.solve(generator.row(layout, Half { shard, side: :second }))
    recipes.push(Recipe { first, second })
  }

  without_unused(in_hand.size, taken, recipes)
}

fn without_unused(in_hand_count: Size, taken: [Half], recipes: [Recipe]) -> Solution {
  claim result.halves.size <= taken.size and every half in result.halves { taken.has(half) }

  var halves = List<Half>(), inputs = List.filled_by(in_hand_count, input => input)
  for index, half in taken {
    input = in_hand_count + index
    if recipes.any(recipe => recipe.first[input] != 0 or recipe.second[input] != 0) {
      halves.push(half)
      inputs.push(input)
    }
  }

  Solution {
    halves,
    recipes: recipes.map(recipe => Recipe {
      first: inputs.map(input => recipe.first[input]),
      second: inputs.map(input => recipe.second[input]),
    }),
  }
}
