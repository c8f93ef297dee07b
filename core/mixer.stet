// Computes halves of shards as weighted sums of other halves, byte by byte. Encoding and repair
// spend nearly all of their time here.

import ./field { Multiplier }
import ./layout { Side }

// The bytes in one step of the vector loop.
const lanes = 64

// How far ahead of that step its inputs are requested from memory.
const prefetch_distance = 1024

// One pass keeps this many sums in registers, so that it loads each input once for all of them.
const max_pass_width = 4

// All the passes run over one block of the inputs before the next, so that only the first has to
// wait for memory. This many bytes of input stay in a typical L2 cache.
const cache_size = 256 * 1024

// The weight of each input in the two halves of one output shard.
pub data Recipe { first: List<u8>, second: List<u8> }

pub fn Recipe.weights(self, side: Side) -> [u8] {
  match side {
    :first => @first
    :second => @second
  }
}

pub spec fn Recipe.fits(self, input_count: Int) -> Bool {
  @first.size == @second.size == input_count
}

pub type Mixer { input_count: Size, pub readonly output_count: Size, passes: List<Pass> }

// Writes the same half of a few consecutive output shards.
type Pass {
  side: Side,
  first_output: Size,
  // The inputs that some output has to multiply.
  multiplied: List<Size>,
  // For each of those inputs in turn, a multiplier for each output.
  multipliers: List<Multiplier>,
  // For each output, the other inputs that it needs. Their weight is 1, so an XOR does.
  added: List<List<Size>>,
}

pub fn Mixer.new(input_count: Size, recipes: [Recipe]) -> Mixer {
  claim result.output_count == recipes.size

  var passes = List<Pass>()
  for side in Side.all {
    for start in 0..recipes.size by max_pass_width {
      rows = recipes[start..].first_items(max_pass_width).map(recipe => recipe.weights(side))
      passes.push(Pass.new(side, start, input_count, rows))
    }
  }

  Mixer { input_count, output_count: recipes.size, passes }
}

fn Pass.new(side: Side, first_output: Size, input_count: Size, rows: [[u8]]) -> Pass {
  var multiplied = List<Size>(), multipliers = List<Multiplier>()
  var added = List.filled(rows.size, List<Size>())
  for input in 0..input_count {
    if rows.any(row => row[input] > 1) {
      multiplied.push(input)
      for row in rows { multipliers.push(Multiplier.of(row[input])) }
    } else {
      for output, row in rows {
        if row[input] == 1 { added[output].push(input) }
      }
    }
  }

  Pass { side, first_output, multiplied, multipliers, added }
}

// Replaces `shards` with a shard for each recipe, and reuses its memory. Every input must have
// `half_size` bytes.
pub fn Mixer.run(self, inputs: [[u8]], half_size: Size, edit shards: List<List<u8>>) {
  require inputs.size == @input_count
  claim shards.size == @output_count and every shard in shards { shard.size == 2 * half_size }

  shards.truncate(@output_count)
  shards.grow_to(@output_count, [])
  for edit shard in shards {
    shard.truncate(2 * half_size)
    shard.grow_to(2 * half_size, 0)
  }

  if half_size < lanes {
    for pass in @passes { pass.run_bytes(inputs, half_size, edit shards) }
    return
  }

  block_size = (cache_size / max(inputs.size, 1)).round_up(prefetch_distance)
  for start in 0..half_size by block_size {
    block = Block { start, end: min(start + block_size, half_size), half_size }
    for pass in @passes {
      match pass.added.size {
        1 => run_vectors<1>(pass, inputs, block, edit shards)
        2 => run_vectors<2>(pass, inputs, block, edit shards)
        3 => run_vectors<3>(pass, inputs, block, edit shards)
        else => run_vectors<max_pass_width>(pass, inputs, block, edit shards)
      }
    }
  }
}

// A range of positions within a half.
data Block { start: Size, end: Size, half_size: Size }

simd fn run_vectors<width>(pass: Pass, inputs: [[u8]], block: Block, edit shards: [List<u8>]) {
  require pass.added.size == width, pass.multipliers.size == pass.multiplied.size * width
  require block.half_size >= lanes
  claim every index, shard in shards { shard.size == (old shards)[index].size }

  offset = pass.side.offset(block.half_size)
  for position in block.start..block.end by lanes {
    // The last step moves back to end with the half, and writes some bytes a second time.
    at = min(position, block.half_size - lanes)

    var sums = [[u8(0); lanes]; width]
    for index, input in pass.multiplied {
      bytes = inputs[input][at..at + lanes]
      inputs[input].prefetch(at + prefetch_distance)

      // With the nibbles in rows of their own, this gets a version for AVX-512 too.
      var low = [u8(0); lanes], high = [u8(0); lanes]
      for lane in 0..lanes { low[lane] = bytes[lane] & 15 }
      for lane in 0..lanes { high[lane] = bytes[lane] >> 4 }

      multipliers = pass.multipliers[index * width..index * width + width]
      for output in 0..width {
        low_table = multipliers[output].low
        high_table = multipliers[output].high
        for lane in 0..lanes {
          sums[output][lane] ^= low_table[low[lane] & 15] ^ high_table[high[lane] & 15]
        }
      }
    }

    for output in 0..width {
      for input in pass.added[output] {
        bytes = inputs[input][at..at + lanes]
        inputs[input].prefetch(at + prefetch_distance)
        for lane in 0..lanes { sums[output][lane] ^= bytes[lane] }
      }

      edit target = shards[pass.first_output + output][offset + at..offset + at + lanes]
      for lane in 0..lanes { target[lane] = sums[output][lane] }
    }
  }
}

// For halves that are shorter than one vector.
fn Pass.run_bytes(self, inputs: [[u8]], half_size: Size, edit shards: [List<u8>]) {
  claim every index, shard in shards { shard.size == (old shards)[index].size }

  offset = @side.offset(half_size)
  for output, added in @added {
    for at in 0..half_size {
      var sum: u8 = 0
      for index, input in @multiplied {
        sum ^= @multipliers[index * @added.size + output].times(inputs[input][at])
      }

      for input in added { sum ^= inputs[input][at] }
      shards[@first_output + output][offset + at] = sum
    }
  }
}
