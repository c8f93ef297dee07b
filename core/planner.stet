// Chooses the halves that a repair or a read fetches, and how to make what's missing from them.

part proofs/order, proofs/planner, proofs/traffic

import ./algebra { are_picks, makes, picked }
import ./cauchy
import ./generator { row_of, rows_of }
import ./layout { Half, Layout, Side, first_half, second_half }
import ./mixer { Recipe }
import ./span as elimination { Span }

// `halves` are the ones to fetch. Each lost shard has a recipe, with a weight for each half that
// was in hand and then for each of these.
pub data Solution { halves: List<Half>, recipes: List<Recipe> }

// The same for single halves: `weights` has a row for each one that's wanted.
pub data Sums { halves: List<Half>, weights: List<List<u8>> }

// The sums make the wanted halves, from those in hand and from candidates that each add something.
pub spec fn Sums.are_for(
  self,
  layout: Layout,
  wanted: [Half],
  in_hand: [Half],
  candidates: [Half],
) -> Bool {
  in_hand.size + @halves.size <= 2 * layout.data_count
    and (every half in @halves { candidates.has(half) })
    and make_all(layout, @weights, in_hand + @halves, wanted)
    and are_new(layout, in_hand + @halves)
    and (if wanted.is_empty() { @halves.is_empty() })
    and if in_hand.is_empty() { is_least_for(layout, @halves, candidates, wanted) }
}

// Each row of weights makes its wanted half from these halves, whatever the data is.
pub spec fn make_all(layout: Layout, weights: [[u8]], halves: [Half], wanted: [Half]) -> Bool {
  weights.size == wanted.size and every index, row in weights {
    row.size == halves.size and makes(row, rows_of(layout, halves), row_of(layout, wanted[index]))
  }
}

// Each recipe makes its lost shard from these halves, whatever the data is.
pub spec fn are_recipes_for(
  layout: Layout,
  recipes: [Recipe],
  halves: [Half],
  lost: [Int],
) -> Bool {
  recipes.size == lost.size
    and every index, recipe in recipes { is_recipe_for(layout, recipe, halves, lost[index]) }
}

pub spec fn is_recipe_for(layout: Layout, recipe: Recipe, halves: [Half], shard: Int) -> Bool {
  opaque

  claim if result { recipe.fits(halves.size) }

  recipe.fits(halves.size)
    and makes(recipe.first, rows_of(layout, halves), row_of(layout, first_half(shard)))
    and makes(recipe.second, rows_of(layout, halves), row_of(layout, second_half(shard)))
}

// Whether the bytes of these halves settle those of another.
pub spec fn determines_half(layout: Layout, halves: [Half], half: Half) -> Bool {
  algebra.determines_row(rows_of(layout, halves), row_of(layout, half))
}

// The same for each of several halves.
pub spec fn determines_halves(layout: Layout, halves: [Half], wanted: [Half]) -> Bool {
  opaque

  every half in wanted { determines_half(layout, halves, half) }
}

// The same for both halves of each of several shards.
pub spec fn determines_shards(layout: Layout, halves: [Half], lost: [Int]) -> Bool {
  opaque

  every shard in lost {
    determines_half(layout, halves, first_half(shard))
      and determines_half(layout, halves, second_half(shard))
  }
}

// None of the halves follows from those before it.
pub spec fn are_new(layout: Layout, halves: [Half]) -> Bool {
  opaque

  every index, half in halves { not determines_half(layout, halves[..index], half) }
}

// What piggybacks promise, in halves, when one shard is lost and all the others can help.
pub spec fn is_cheap(layout: Layout, shard: Int, half_count: Int) -> Bool {
  opaque

  k = layout.data_count
  grouped = layout.group_sizes.sum()
  (every parity, size in layout.group_sizes {
    if layout.carries(parity, shard) { half_count <= k + size }
  })
    and if grouped <= shard <= k {
      half_count <= k + (k - grouped) + layout.group_sizes.count(size => size > 0)
    }
}

pub spec fn are_all_but(layout: Layout, helpers: [Int], lost: Int) -> Bool {
  every shard in 0..layout.shard_count() { helpers.has(shard) == (shard != lost) }
}

// Returns none if the helpers don't hold enough. They must be in ascending order. `in_hand` has the
// halves that earlier solutions for this repair asked for and got.
pub fn cheapest(layout: Layout, lost: [Int], helpers: [Int], in_hand: [Half]) -> Solution? {
  require in_hand.size <= 2 * layout.data_count
  require every index, shard in helpers {
    0 <= shard < layout.shard_count() and (index == 0 or helpers[index - 1] < shard)
  }

  claim if result is some(solution) {
    in_hand.size + solution.halves.size <= 2 * layout.data_count
      and every half in solution.halves { helpers.has(half.shard) }
  }

  claim if result is some(solution) {
    are_recipes_for(layout, solution.recipes, in_hand + solution.halves, lost)
  }

  claim if result is some(solution) { are_new(layout, in_hand + solution.halves) }
  claim if lost.is_empty() and result is some(solution) { solution.halves.is_empty() }
  claim if lost.size == 1
      and in_hand.is_empty()
      and are_all_but(layout, helpers, lost[0])
      and result is some(solution) {
    is_cheap(layout, lost[0], solution.halves.size)
  }

  claim if helpers.size >= layout.data_count { result is not none }

  // It finds a solution if there's any way to finish with these helpers.
  claim every way: List<Half> {
    if determines_shards(layout, way, lost)
        and every half in way { in_hand.has(half) or helpers.has(half.shard) } {
      result is not none
    }
  }

  prove are_picks(helpers, layout.shard_count())
  proof if helpers.size >= layout.data_count {
    k_of_each_side_determine_shards(layout, helpers, helpers, in_hand + whole_shards(helpers), lost)
  }

  ordinary = try solve(layout, lost, in_hand, whole_shards(helpers))
  proof more_determine_shards(
    layout,
    in_hand + whole_shards(helpers),
    in_hand + second_halves_first(helpers),
    lost,
  )
  peeled = solve(layout, lost, in_hand, second_halves_first(helpers))
    else panic("the same halves hold enough in any order")

  proof if lost.size == 1 and in_hand.is_empty() and are_all_but(layout, helpers, lost[0]) {
    prove lost == [lost[0]] and in_hand + peeled.halves == peeled.halves
    peeling_is_cheap(
      layout,
      lost[0],
      helpers,
      second_halves_first(helpers),
      peeled.halves,
      min(peeled.halves.size, ordinary.halves.size),
    )
  }

  // On a tie, whole shards mean fewer servers to ask.
  if peeled.halves.size < ordinary.halves.size { peeled } else { ordinary }
}

// The order that makes use of piggybacks. The data's second halves and the first parity's give the
// whole second stripe, and taking that out of each other parity's second half leaves its piggyback.
// A lost first half is then its group's piggyback minus the other members.
//
// The same order finds a way around helpers that are down. Without the group's own parity, the lost
// half comes from the first parity and the other piggybacks. If a second half is missing too, the
// smallest group that's whole is read, to strip the piggyback from a parity that can stand in.
pub fn second_halves_first(helpers: [Int]) -> List<Half> {
  claim are_halves_of(result, helpers)
  claim every half: Half { result.has(half) == helpers.has(half.shard) }
  claim if are_picks(helpers, 256) { are_in_order(result) }

  seconds = helpers.map(shard => Half { shard, side: :second })
  seconds + helpers.map(shard => Half { shard, side: :first })
}

// The order of ordinary decoding, which reads the first `data_count` helpers in full.
fn whole_shards(helpers: [Int]) -> List<Half> {
  claim are_halves_of(result, helpers)
  claim every half: Half { result.has(half) == helpers.has(half.shard) }

  helpers.flat_map(shard => [Half { shard, side: :first }, Half { shard, side: :second }])
}

// Ordinary decoding from just `data_count` helpers, with both halves of each.
pub fn from_whole_shards(layout: Layout, lost: [Int], helpers: [Int]) -> Solution {
  require helpers.size == layout.data_count
  require every index, shard in helpers {
    0 <= shard < layout.shard_count() and (index == 0 or helpers[index - 1] < shard)
  }

  require every shard in lost { 0 <= shard < layout.shard_count() }
  claim never panics
  claim terminates
  claim are_recipes_for(layout, result.recipes, result.halves, lost)
  claim every half: Half { result.halves.has(half) == helpers.has(half.shard) }
  claim result.halves.all_distinct(half => half) and result.halves.size <= 2 * helpers.size

  halves = second_halves_first(helpers)
  proof k_of_each_side_determine_shards(layout, helpers, helpers, [] + halves, lost)
  solution = solve(layout, lost, [], halves) else panic("any `data_count` shards are enough")

  // `solve` leaves out any half that it has no use for.
  unused = halves.filter(half => not solution.halves.has(half))
  proof new_halves_differ(layout, [], solution.halves)
  proof each_shard_has_two_halves(solution.halves + unused, helpers)
  solution.with_spare(unused)
}

// Fetches these halves too, and gives them no weight.
pub fn Solution.with_spare(self, spare: [Half]) -> Solution {
  claim result.halves == @halves + spare
  claim every layout: Layout {
    every lost: List<Int> {
      if are_recipes_for(layout, @recipes, @halves, lost) {
        are_recipes_for(layout, result.recipes, result.halves, lost)
      }
    }
  } by {
    spare_halves_do_no_harm(layout, self, result, spare, lost)
  }

  zeros = List.filled(spare.size, u8(0))
  Solution {
    halves: @halves + spare,
    recipes: @recipes.map(recipe => Recipe {
      first: recipe.first + zeros,
      second: recipe.second + zeros,
    }),
  }
}

// Solves for both halves of each lost shard.
pub fn solve(layout: Layout, lost: [Int], in_hand: [Half], candidates: [Half]) -> Solution? {
  require in_hand.size <= 2 * layout.data_count
  require every half in candidates { 0 <= half.shard < layout.shard_count() }
  claim if result is some(solution) {
    in_hand.size + solution.halves.size <= 2 * layout.data_count
      and every half in solution.halves { candidates.has(half) }
  }

  claim if result is some(solution) {
    are_recipes_for(layout, solution.recipes, in_hand + solution.halves, lost)
  }

  claim if result is some(solution) { are_new(layout, in_hand + solution.halves) }
  claim if lost.is_empty() and result is some(solution) { solution.halves.is_empty() }
  claim if in_hand.is_empty() and result is some(solution) {
    is_least(layout, solution.halves, candidates, lost)
  }

  claim (result is not none) == determines_shards(layout, in_hand + candidates, lost)

  wanted = second_halves_first(lost)
  prove every halves: List<Half> {
    determines_shards(layout, halves, lost) == determines_halves(layout, halves, wanted)
  } by {
    shards_are_their_halves(layout, halves, lost, wanted)
  }

  proof shards_are_their_halves(layout, in_hand + candidates, lost, wanted)
  sums = try solve_halves(layout, wanted, in_hand, candidates)
  recipes = paired(sums.weights, lost.size)
  Solution { halves: sums.halves, recipes }
}

// Makes each shard's recipe, from the rows for all the second halves and then for all the first.
fn paired(rows: [List<u8>], count: Size) -> List<Recipe> {
  proved require rows.size == 2 * count
  claim result.size == count and every index, recipe in result {
    recipe.first == rows[count + index] and recipe.second == rows[index]
  }

  claim never panics

  List.filled_by(count, index => Recipe { first: rows[count + index], second: rows[index] })
}

// Goes through the candidates in order, and takes each one that says something new about the data.
// There's then just one way to make the wanted halves from those, and the result has what it uses.
//
// The data has only so many halves, and the ones in hand count toward them. That's why a change of
// plan never takes a repair past what ordinary decoding fetches.
pub fn solve_halves(layout: Layout, wanted: [Half], in_hand: [Half], candidates: [Half]) -> Sums? {
  require in_hand.size <= 2 * layout.data_count
  require every half in candidates { 0 <= half.shard < layout.shard_count() }
  require every half in wanted { 0 <= half.shard < layout.shard_count() }
  claim if result is some(sums) { sums.are_for(layout, wanted, in_hand, candidates) }
  claim (result is not none) == determines_halves(layout, in_hand + candidates, wanted)

  var span = Span(2 * layout.data_count)
  for index, half in in_hand {
    invariant span.width == 2 * layout.data_count
      and span.members == rows_of(layout, in_hand[..index])
    invariant every done in 0..index { not determines_half(layout, in_hand[..done], in_hand[done]) }

    if not span.add(generator.row(layout, half)) { panic("each half that was fetched was new") }
  }

  solve_from(span, layout, wanted, in_hand, candidates)
}

// The rest of `solve_halves`, given a span of the halves in hand.
fn solve_from(
  take span: Span,
  layout: Layout,
  wanted: [Half],
  in_hand: [Half],
  candidates: [Half],
) -> Sums? {
  proved require span.width == 2 * layout.data_count, span.members == rows_of(layout, in_hand)
  proved require are_new(layout, in_hand)
  proved require every half in wanted + candidates { 0 <= half.shard < layout.shard_count() }
  claim never panics
  claim terminates
  claim if result is some(sums) { sums.are_for(layout, wanted, in_hand, candidates) }
  claim (result is not none) == determines_halves(layout, in_hand + candidates, wanted)

  taken = take_new(edit span, layout, proof_only(in_hand), candidates)
  proof taken_are_as_good(layout, in_hand, candidates, taken, wanted)

  var weights = List<List<u8>>()
  for index, half in wanted {
    invariant make_all(layout, weights, in_hand + taken, wanted[..index])
    invariant determines_halves(layout, in_hand + taken, wanted[..index])
    invariant every done, row in weights {
      needs_its_inputs(layout, row, in_hand + taken, wanted[done])
    }

    weights.push(try span.solve(generator.row(layout, half)))
  }

  inputs = used_inputs(in_hand.size, taken.size, weights)
  prove if wanted.is_empty() { inputs.get(in_hand.size) is none }
  prove every input in inputs[in_hand.size..] { 0 <= input - in_hand.size < taken.size }
  sums = Sums {
    halves: inputs[in_hand.size..].map(input => taken[input - in_hand.size]),
    weights: weights.map(row => narrowed(row, inputs)),
  }

  prove every index, row in sums.weights {
    makes(row, rows_of(layout, in_hand + sums.halves), row_of(layout, wanted[index]))
  } by {
    narrowing_makes_the_same(
      layout,
      weights[index],
      in_hand + taken,
      wanted[index],
      inputs,
      in_hand + sums.halves,
    )
  }

  proof picks_are_new(layout, in_hand + taken, inputs, in_hand + sums.halves)
  proof if in_hand.is_empty() {
    prove in_hand + taken == taken
    used_halves_are_least(layout, weights, taken, inputs, sums.halves, candidates, wanted)
  }

  sums
}

// Adds the candidates to a span of the halves in hand, and returns those that it accepted.
fn take_new(
  edit span: Span,
  layout: Layout,
  in_hand: ProofOnly<List<Half>>,
  candidates: [Half],
) -> List<Half> {
  proved require span.width == 2 * layout.data_count, span.members == rows_of(layout, in_hand)
  proved require are_new(layout, in_hand)
  proved require every half in candidates { 0 <= half.shard < layout.shard_count() }
  claim never panics
  claim are_new(layout, in_hand + result)
  claim span.width == old span.width and span.members == rows_of(layout, in_hand + result)
  claim every half in result { candidates.has(half) }
  claim is_greedy(layout, in_hand, candidates, result, candidates.size)

  var taken = List<Half>()
  for index, half in candidates {
    invariant span.width == old span.width and span.members == rows_of(layout, in_hand + taken)
    invariant every other in taken { candidates[..index].has(other) }
    invariant are_new(layout, in_hand + taken)
    invariant is_greedy(layout, in_hand, candidates, taken, index)

    if span.is_full() {
      prove every later in index..candidates.size {
        determines_half(layout, in_hand + candidates[..later], candidates[later])
      } by {
        elimination.full_span_determines_all(span, row_of(layout, candidates[later]))
        more_determine_half(
          layout,
          in_hand + taken,
          in_hand + candidates[..later],
          candidates[later],
        )
      }

      break
    }

    if span.add(generator.row(layout, half)) {
      proof one_more_is_new(layout, in_hand + taken, half)
      taken.push(half)
    } else {
      proof more_determine_half(layout, in_hand + taken, in_hand + candidates[..index], half)
    }
  }

  taken
}

// The inputs that a solution keeps: all that are in hand, and the others that some row needs.
fn used_inputs(in_hand_count: Size, taken_count: Size, weights: [List<u8>]) -> List<Int> {
  spec count = in_hand_count + taken_count

  proved require every row in weights { row.size == count }
  claim in_hand_count <= result.size <= count and are_picks(result, count)
  claim every index, input in result {
    if index < in_hand_count { input == index } else { input >= in_hand_count }
  }

  claim every input in in_hand_count..count {
    result.has(input) == weights.any(row => row[input] != 0)
  }

  var inputs = List.filled_by(in_hand_count, input => input)
  for input in in_hand_count..in_hand_count + taken_count {
    invariant are_picks(inputs, input)
    invariant every done in in_hand_count..input {
      inputs.has(done) == weights.any(row => row[done] != 0)
    }

    if weights.any(row => row[input] != 0) { inputs.push(input) }
  }

  inputs
}

fn narrowed(row: [u8], inputs: [Int]) -> List<u8> {
  proved require every input in inputs { 0 <= input < row.size }
  claim result == picked(row, inputs)
  claim never panics

  inputs.map(input => row[input])
}
