// Computes halves of shards as weighted sums of other halves, byte by byte. Encoding and repair
// spend nearly all of their time here.

part proofs/mixer

import ./algebra { are_picks, column, dot, dot_over }
import ./field { Multiplier }
import ./layout { Side, max_list_size }

// The bytes in one step of the vector loop.
const lanes = 64

// How far ahead of that step its inputs are requested from memory.
const prefetch_distance = 1024

// One pass keeps this many sums in registers, so that it loads each input once for all of them.
const max_pass_width = 4

// All the passes run over one block of the inputs before the next, so that only the first has to
// wait for memory. This many bytes of input stay in a typical L2 cache.
const cache_size = 256 * 1024

// The weight of each input in the two halves of one output shard.
pub data Recipe { first: List<u8>, second: List<u8> }

pub fn Recipe.weights(self, side: Side) -> [u8] {
  match side {
    :first => @first
    :second => @second
  }
}

pub spec fn Recipe.fits(self, input_count: Int) -> Bool {
  @first.size == @second.size == input_count
}

// The plain version of all that follows: the shard that a recipe makes from these inputs.
pub spec fn Recipe.shard(self, inputs: [[u8]], half_size: Int) -> [u8] {
  opaque

  claim if half_size >= 0 { result.size == 2 * half_size }

  range_list(0, half_size).map(at => dot(@first, column(inputs, at)))
    + range_list(0, half_size).map(at => dot(@second, column(inputs, at)))
}

pub type Mixer {
  pub readonly input_count: Size,
  pub readonly output_count: Size,
  pub readonly recipes: ProofOnly<List<Recipe>>,
  passes: List<Pass>,
}
  claim every recipe in @recipes { recipe.fits(@input_count) }
  claim @recipes.size == @output_count and every pass in @passes { pass.follows(@recipes) }
  claim every output in 0..@output_count {
    is_written(@passes, output, :first) and is_written(@passes, output, :second)
  }

// Writes the same half of a few consecutive output shards.
type Pass {
  side: Side,
  first_output: Size,
  // The inputs that some output has to multiply.
  multiplied: List<Size>,
  // For each of those inputs in turn, a multiplier for each output.
  multipliers: List<Multiplier>,
  // For each output, the other inputs that it needs. Their weight is 1, so an XOR does.
  added: List<List<Size>>,
  // For each output, the weight of each input.
  rows: ProofOnly<List<List<u8>>>,
}
  claim @added.size == @rows.size and 1 <= @rows.size <= max_pass_width
  claim are_tables(@multipliers, @rows, @multiplied)
  claim every output, row in @rows { is_split(row, @multiplied, @added[output], row.size) }

pub fn Mixer.new(input_count: Size, recipes: [Recipe]) -> Mixer {
  require every recipe in recipes {
    recipe.first.size == input_count and recipe.second.size == input_count
  }

  claim result.input_count == input_count and result.recipes == recipes

  var passes = List<Pass>()
  for index, side in Side.all {
    invariant every done in Side.all[..index] {
      every output in 0..recipes.size { is_written(passes, output, done) }
    }

    for start in 0..recipes.size by max_pass_width {
      invariant every pass in passes { pass.follows(recipes) }
      invariant every done in Side.all[..index] {
        every output in 0..recipes.size { is_written(passes, output, done) }
      }

      invariant every output in 0..min(start, recipes.size) { is_written(passes, output, side) }

      rows = recipes[start..].first_items(max_pass_width).map(recipe => recipe.weights(side))
      passes.push(Pass.new(side, start, input_count, rows))
    }
  }

  Mixer { input_count, output_count: recipes.size, recipes: proof_only(recipes), passes }
}

fn Pass.new(side: Side, first_output: Size, input_count: Size, rows: [[u8]]) -> Pass {
  proved require 1 <= rows.size <= max_pass_width, every row in rows { row.size == input_count }
  claim result.side == side and result.first_output == first_output and result.rows == rows

  var multiplied = List<Size>(), multipliers = List<Multiplier>()
  var added = List.filled(rows.size, List<Size>())
  for input in 0..input_count {
    invariant added.size == rows.size and are_tables(multipliers, rows, multiplied)
    invariant every output, row in rows { is_split(row, multiplied, added[output], input) }

    if rows.any(row => row[input] > 1) {
      multiplied.push(input)
      for row in rows { multipliers.push(Multiplier.of(row[input])) }
    } else {
      for output, row in rows {
        if row[input] == 1 { added[output].push(input) }
      }
    }
  }

  Pass { side, first_output, multiplied, multipliers, added, rows: proof_only(rows) }
}

// Replaces `shards` with a shard for each recipe, and reuses its memory. Every input must have
// `half_size` bytes.
pub fn Mixer.run(self, inputs: [[u8]], half_size: Size, edit shards: List<List<u8>>) {
  require inputs.size == @input_count
  require inputs.size <= cache_size, half_size <= max_list_size
  require every input in inputs { input.size == half_size }
  claim never panics
  claim shards == @recipes.map(recipe => recipe.shard(inputs, half_size))
  claim shards.size == @output_count and every shard in shards { shard.size == 2 * half_size }

  shards.truncate(@output_count)
  shards.grow_to(@output_count, [])
  for edit shard in shards {
    shard.truncate(2 * half_size)
    shard.grow_to(2 * half_size, 0)
  }

  spec goal = @recipes.map(recipe => recipe.shard(inputs, half_size))
  prove every pass in @passes { pass.aims_at(goal, inputs, half_size) }
  if half_size < lanes {
    for pass in @passes {
      pass.run_bytes(inputs, half_size, edit shards, proof_only(goal))
    }

    proof all_is_written(self, shards, goal, half_size)
    return
  }

  block_size = (cache_size / max(inputs.size, 1)).round_up(prefetch_distance)
  for start in 0..half_size by block_size {
    invariant has_shape(shards, goal)
    invariant every pass in @passes {
      pass.has_written(shards, goal, half_size, 0, min(start, half_size))
    }

    block = Block { start, end: min(start + block_size, half_size), half_size }
    for index, pass in @passes {
      invariant every other in @passes { other.has_written(shards, goal, half_size, 0, start) }
      invariant every done in @passes[..index] {
        done.has_written(shards, goal, half_size, 0, block.end)
      }

      match pass.added.size {
        1 => run_vectors<1>(pass, inputs, block, edit shards, proof_only(goal))
        2 => run_vectors<2>(pass, inputs, block, edit shards, proof_only(goal))
        3 => run_vectors<3>(pass, inputs, block, edit shards, proof_only(goal))
        else => run_vectors<max_pass_width>(pass, inputs, block, edit shards, proof_only(goal))
      }
    }
  }

  proof all_is_written(self, shards, goal, half_size)
}

// Returns a sum of the inputs for each row of weights. Every input must have `size` bytes.
pub fn weighted_sums(weights: [List<u8>], inputs: [[u8]], size: Size) -> List<List<u8>> {
  require inputs.size <= cache_size, size <= max_list_size
  require every row in weights { row.size == inputs.size }
  require every input in inputs { input.size == size }
  claim never panics
  claim result.size == weights.size and every sum in result { sum.size == size }
  claim every index, sum in result {
    every at in 0..size { sum[at] == dot(weights[index], column(inputs, at)) }
  }

  // A mixer makes whole shards, so each sum is the first half of one.
  recipes = weights.map(row => Recipe { first: row, second: List.filled(row.size, u8(0)) })
  var sums = List<List<u8>>()
  Mixer(inputs.size, recipes).run(inputs, size, edit sums)
  for edit sum in sums { sum.truncate(size) }
  sums
}

// A range of positions within a half.
data Block { start: Size, end: Size, half_size: Size }

// `goal` is what the shards must hold once every pass has run over every block.
simd fn run_vectors<width>(
  pass: Pass,
  inputs: [[u8]],
  block: Block,
  edit shards: [List<u8>],
  goal: ProofOnly<List<List<u8>>>,
) {
  require pass.added.size == width, pass.multipliers.size == pass.multiplied.size * width
  require block.half_size >= lanes
  proved require block.end <= block.half_size,
    has_shape(shards, goal),
    pass.aims_at(goal, inputs, block.half_size)
  claim never panics
  claim is_nearer(shards, old shards, goal)
  claim pass.has_written(shards, goal, block.half_size, block.start, block.end)

  offset = pass.side.offset(block.half_size)
  for position in block.start..block.end by lanes {
    invariant is_nearer(shards, old shards, goal)
    invariant pass.has_written(shards, goal, block.half_size, block.start, min(position, block.end))

    // The last step moves back to end with the half, and writes some bytes a second time.
    at = min(position, block.half_size - lanes)

    var sums = [[u8(0); lanes]; width]
    for index, input in pass.multiplied {
      invariant every output in 0..width {
        holds_sums(sums[output], pass.rows[output], pass.multiplied[..index], inputs, at)
      }

      bytes = inputs[input][at..at + lanes]
      inputs[input].prefetch(at + prefetch_distance)

      // With the nibbles in rows of their own, this gets a version for AVX-512 too.
      var low = [u8(0); lanes], high = [u8(0); lanes]
      for lane in 0..lanes { low[lane] = bytes[lane] & 15 }
      for lane in 0..lanes { high[lane] = bytes[lane] >> 4 }

      multipliers = pass.multipliers[index * width..index * width + width]
      spec before = sums
      for output in 0..width {
        invariant every later in output..width { sums[later] == before[later] }
        invariant every done in 0..output {
          holds_sums(sums[done], pass.rows[done], pass.multiplied[..index + 1], inputs, at)
        }

        low_table = multipliers[output].low
        high_table = multipliers[output].high
        for lane in 0..lanes {
          sums[output][lane] ^= low_table[low[lane] & 15] ^ high_table[high[lane] & 15]
        }

        prove multipliers[output].is_for(pass.rows[output][input])
        prove every lane in 0..lanes {
          sums[output][lane] == before[output][lane] ^ multipliers[output].times(bytes[lane])
        }

        proof one_more_input(
          sums[output],
          before[output],
          pass.rows[output],
          pass.multiplied[..index],
          pass.multiplied[..index + 1],
          input,
          inputs,
          at,
        )
      }
    }

    spec products = sums
    spec earlier = shards
    for output in 0..width {
      invariant every later in output..width { sums[later] == products[later] }
      invariant is_nearer(shards, earlier, goal)
      invariant every done in 0..output {
        agree(
          shards[pass.first_output + done],
          goal[pass.first_output + done],
          offset + at,
          offset + at + lanes,
        )
      }

      for index, input in pass.added[output] {
        invariant every later in output + 1..width { sums[later] == products[later] }
        invariant holds_sums(
          sums[output],
          pass.rows[output],
          pass.multiplied + pass.added[output][..index],
          inputs,
          at,
        )

        bytes = inputs[input][at..at + lanes]
        inputs[input].prefetch(at + prefetch_distance)
        spec before = sums[output]
        for lane in 0..lanes { sums[output][lane] ^= bytes[lane] }
        prove pass.rows[output][input] == 1
        proof one_more_input(
          sums[output],
          before,
          pass.rows[output],
          pass.multiplied + pass.added[output][..index],
          pass.multiplied + pass.added[output][..index + 1],
          input,
          inputs,
          at,
        )
      }

      prove every lane in 0..lanes {
        sums[output][lane] == goal[pass.first_output + output][offset + at + lane]
      } by {
        split_covers_the_sum(
          pass.rows[output],
          pass.multiplied,
          pass.added[output],
          column(inputs, at + lane),
        )
      }

      edit target = shards[pass.first_output + output][offset + at..offset + at + lanes]
      for lane in 0..lanes { target[lane] = sums[output][lane] }
    }
  }
}

// For halves that are shorter than one vector.
fn Pass.run_bytes(
  self,
  inputs: [[u8]],
  half_size: Size,
  edit shards: [List<u8>],
  goal: ProofOnly<List<List<u8>>>,
) {
  proved require has_shape(shards, goal), @aims_at(goal, inputs, half_size)
  claim never panics
  claim is_nearer(shards, old shards, goal)
  claim @has_written(shards, goal, half_size, 0, half_size)

  offset = @side.offset(half_size)
  for output, added in @added {
    for at in 0..half_size {
      invariant is_nearer(shards, old shards, goal)

      invariant agree(
        shards[@first_output + output],
        goal[@first_output + output],
        offset,
        offset + at,
      )

      spec values = column(inputs, at)
      var sum: u8 = 0
      for index, input in @multiplied {
        invariant sum == dot_over(@rows[output], values, @multiplied[..index])

        prove @multipliers[index * @added.size + output].is_for(@rows[output][input])
        sum ^= @multipliers[index * @added.size + output].times(inputs[input][at])
      }

      for index, input in added {
        invariant sum == dot_over(@rows[output], values, @multiplied + added[..index])

        sum ^= inputs[input][at]
      }

      proof split_covers_the_sum(@rows[output], @multiplied, added, values)
      shards[@first_output + output][offset + at] = sum
    }
  }
}
