import random

fn plain_sum(weights: [u8], inputs: [List<u8>], half_size: Size) -> List<u8> {
  List.filled_by(half_size, at => {
    var sum: u8 = 0
    for index, input in inputs { sum ^= field.multiply(weights[index], input[at]) }
    sum
  })
}

// Weights of 0 and 1 take paths of their own, so some inputs get no others.
fn random_weights(edit rng: random.Rng, count: Size) -> List<u8> {
  List.filled_by(count, input => u8(rng.below(if input % 3 == 1 { 2 } else { 256 })))
}

fn expect_plain_sums(seed: Int, input_count: Size, output_count: Size, half_size: Size) {
  var rng = random.new(seed)
  inputs = List.filled_by(input_count, _ => rng.bytes(half_size))
  recipes = List.filled_by(output_count, _ => Recipe {
    first: random_weights(edit rng, input_count),
    second: random_weights(edit rng, input_count),
  })

  // Whatever the buffers held before has to go.
  var shards = List.filled_by(rng.below(12), _ => rng.bytes(rng.below(400)))
  Mixer(input_count, recipes).run(inputs.map(input => input[..]), half_size, edit shards)
  expect shards == recipes.map(recipe => {
    plain_sum(recipe.first, inputs, half_size) + plain_sum(recipe.second, inputs, half_size)
  })
}

type Few = Int where 0 <= it <= 9

test "it computes the plain sums" (seed: Int, inputs: Few, outputs: Few, half_size: u8) {
  expect_plain_sums(seed, inputs, outputs, half_size)
}

test "every width of a pass works at the edges of a vector" {
  expect_plain_sums(1, 5, each(1..=5), each(0, 1, 63, 64, 65, 127, 128, 129))
}

// With 256 inputs, a block has 1,024 bytes.
test "it works at the edges of a block" { expect_plain_sums(2, 256, 1, each(1024, 1025, 2111)) }
