// Why the passes compute each recipe's plain sums.

part of mixer

// There's a multiplier for each of these inputs in each row, in the order that a pass reads them.
spec fn are_tables(multipliers: [Multiplier], rows: [[u8]], inputs: [Int]) -> Bool {
  multipliers.size == inputs.size * rows.size and every index, input in inputs {
    every output, row in rows {
      multipliers[index * rows.size + output].is_for(algebra.item(row, input))
    }
  }
}

// Each input below `end` that has a weight is in just one of the lists, and an added one's is 1.
spec fn is_split(row: [u8], multiplied: [Int], added: [Int], end: Int) -> Bool {
  end <= row.size
    and are_picks(multiplied, end)
    and are_picks(added, end)
    and (every input in added { row[input] == 1 and not multiplied.has(input) })
    and every input in 0..end { row[input] == 0 or multiplied.has(input) or added.has(input) }
}

proof fn split_covers_the_sum(row: [u8], multiplied: [Int], added: [Int], values: [u8]) {
  require is_split(row, multiplied, added, row.size)
  claim dot_over(row, values, multiplied + added) == dot(row, values)

  split_covers_a_prefix(row, multiplied, added, values, row.size)
  dot_over_splits(row, values, multiplied, added)
}

proof fn dot_over_splits(row: [u8], values: [u8], first: [Int], second: [Int]) {
  claim dot_over(row, values, first + second)
    == dot_over(row, values, first) ^ dot_over(row, values, second)

  if second.size > 0 {
    dot_over_splits(row, values, first, second[..second.size - 1])
    prove (first + second)[..first.size + second.size - 1] == first + second[..second.size - 1]
  }
}

proof fn split_covers_a_prefix(row: [u8], multiplied: [Int], added: [Int], values: [u8], end: Int) {
  require end >= 0, is_split(row, multiplied, added, end)
  claim dot_over(row, values, multiplied) ^ dot_over(row, values, added) == dot(row[..end], values)
  decreases end

  if end == 0 {
    prove multiplied.first() is none and added.first() is none
    return
  }

  algebra.picks_below(multiplied, end)
  algebra.picks_below(added, end)
  split_covers_a_prefix(
    row,
    algebra.below(multiplied, end),
    algebra.below(added, end),
    values,
    end - 1,
  )
  prove dot(row[..end], values) == dot(row[..end - 1], values) ^ algebra.term(row, values, end - 1)

  // The last input's term is in one of the two sums, unless it's 0.
  last = algebra.term(row, values, end - 1)
  products = dot_over(row, values, algebra.below(multiplied, end))
  sums = dot_over(row, values, algebra.below(added, end))
  if multiplied.has(end - 1) {
    prove dot_over(row, values, multiplied) == products ^ last
      and dot_over(row, values, added) == sums
    algebra.regroups(products, last, sums, 0)
  } else if added.has(end - 1) {
    prove dot_over(row, values, multiplied) == products
      and dot_over(row, values, added) == sums ^ last
    algebra.regroups(products, 0, sums, last)
  } else {
    prove last == 0
  }
}

// Each lane has the part of its column's sum that comes from the inputs that are done.
spec fn holds_sums(sums: [u8], row: [u8], done: [Int], inputs: [[u8]], at: Int) -> Bool {
  every lane, sum in sums { sum == dot_over(row, column(inputs, at + lane), done) }
}

proof fn one_more_input(
  sums: [u8],
  before: [u8],
  row: [u8],
  done: [Int],
  now_done: [Int],
  input: Int,
  inputs: [[u8]],
  at: Int,
) {
  require holds_sums(before, row, done, inputs, at),
    now_done == done + [input],
    sums.size == before.size
  require 0 <= input < min(row.size, inputs.size), 0 <= at <= inputs[input].size - sums.size
  require every lane, sum in sums {
    sum == before[lane] ^ field.times(row[input], inputs[input][at + lane])
  }

  claim holds_sums(sums, row, now_done, inputs, at)
}

spec fn Pass.follows(self, recipes: [Recipe]) -> Bool {
  @first_output + @rows.size <= recipes.size
    and every output, row in @rows { row == recipes[@first_output + output].weights(@side) }
}

spec fn Pass.writes(self, output: Int, side: Side) -> Bool {
  @side == side and 0 <= output - @first_output < @rows.size
}

spec fn is_written(passes: [Pass], output: Int, side: Side) -> Bool {
  any pass in passes { pass.writes(output, side) }
}

spec fn Pass.start(self, half_size: Int) -> Int {
  if @side is :first { 0 } else { half_size }
}

// The pass's sums are what the goal has in the halves that it writes.
spec fn Pass.aims_at(self, goal: [[u8]], inputs: [[u8]], half_size: Int) -> Bool {
  @first_output + @rows.size <= goal.size
    and (every shard in goal { shard.size == 2 * half_size })
    and (every input in inputs { input.size == half_size })
    and (every row in @rows { row.size == inputs.size })
    and every output, row in @rows {
      every at in 0..half_size {
        goal[@first_output + output][@start(half_size) + at] == dot(row, column(inputs, at))
      }
    }
}

spec fn Pass.has_written(
  self,
  shards: [[u8]],
  goal: [[u8]],
  half_size: Int,
  from: Int,
  to: Int,
) -> Bool {
  @first_output + @rows.size <= min(shards.size, goal.size)
    and every output in @first_output..@first_output + @rows.size {
      agree(shards[output], goal[output], @start(half_size) + from, @start(half_size) + to)
    }
}

spec fn agree(shard: [u8], goal: [u8], from: Int, to: Int) -> Bool {
  every at in 0..min(shard.size, goal.size) {
    if from <= at < to { shard[at] == goal[at] }
  }
}

spec fn has_shape(shards: [[u8]], goal: [[u8]]) -> Bool {
  shards.size == goal.size and every index, shard in shards { shard.size == goal[index].size }
}

// Each byte that has changed is now right. So it does no harm to write a byte twice.
spec fn is_nearer(shards: [[u8]], before: [[u8]], goal: [[u8]]) -> Bool {
  has_shape(shards, goal) and has_shape(before, goal) and every index, shard in shards {
    every at, byte in shard { byte == before[index][at] or byte == goal[index][at] }
  }
}

proof fn all_is_written(mixer: Mixer, shards: [[u8]], goal: [[u8]], half_size: Int) {
  require has_shape(shards, goal),
    goal.size == mixer.output_count,
    every shard in goal { shard.size == 2 * half_size }
  require every pass in mixer.passes { pass.has_written(shards, goal, half_size, 0, half_size) }
  claim shards == goal
}
