// What a repair has fetched so far.

part of piggyback

// What a repair has learned so far. `buffers` has the bytes of each half that's in hand.
type Progress { refused: List<Half> = [], in_hand: List<Half> = [], buffers: List<List<u8>> = [] }

// Asks for the halves, records the answers, and returns whether all of them arrived.
fn Progress.request<E>(
  edit self,
  halves: [Half],
  half_size: Int?,
  fetch: fn([Half]) -> List<List<u8>?> fails Problem | E,
) -> Bool fails Problem | E {
  needed = @in_hand.size + halves.size
  answers = ask(halves, half_size, fetch)
  expect_count(halves.size, answers.size)
  @record(halves, answers)
  @in_hand.size == needed
}

// Calls `fetch`, and takes an answer of the wrong size as a refusal. A claim can't name the calls
// of a closure, so they all go through here, and the claims are about what this returns.
fn ask<E>(
  halves: [Half],
  half_size: Int?,
  fetch: fn([Half]) -> List<List<u8>?> fails Problem | E,
) -> List<List<u8>?> fails Problem | E {
  refuse_wrong_sizes(fetch(halves), half_size)
}

fn refuse_wrong_sizes(take answers: List<List<u8>?>, half_size: Int?) -> List<List<u8>?> {
  claim result == kept(old answers, half_size)

  for edit answer in answers {
    if answer is some(bytes) and not is_usable(bytes, half_size) { answer = none }
  }

  answers
}

fn Progress.record(edit self, halves: [Half], take answers: List<List<u8>?>) {
  proved require answers.size == halves.size

  // What's in hand grows by just the halves that arrived, with their bytes.
  claim @buffers.size - old @buffers.size == @in_hand.size - old @in_hand.size <= halves.size
  claim every half: Half {
    @in_hand.has(half) == ((old @in_hand).has(half) or is_delivered(half, halves, answers))
  }

  claim every half in @in_hand { (old @in_hand).has(half) or halves.has(half) }
  claim if @in_hand.size == old @in_hand.size + halves.size { @in_hand == old @in_hand + halves }
  claim @buffers.sum(bytes => bytes.size)
    == (old @buffers).sum(bytes => bytes.size) + size_of(answers)
  claim every stored: List<List<u8>> {
    if (old self).is_from(stored) and are_from(stored, halves, answers) { @is_from(stored) }
  }

  claim every bytes in @buffers { (old @buffers).has(bytes) or answers.has(bytes) }
  claim every layout: Layout {
    if are_new(layout, old @in_hand + halves) { are_new(layout, @in_hand) }
  }

  // What's refused grows by just the halves that didn't arrive.
  claim every half: Half {
    @refused.has(half) == ((old @refused).has(half) or is_refused(half, halves, answers))
  }

  claim every half in @refused { (old @refused).has(half) or halves.has(half) }
  claim if @in_hand.size < old @in_hand.size + halves.size {
    any half in halves { @refused.has(half) }
  }

  for index, answer in take answers {
    invariant @buffers.sum(bytes => bytes.size)
      == (old @buffers).sum(bytes => bytes.size) + size_of((old answers)[..index])
    invariant every layout: Layout {
      if are_new(layout, old @in_hand + halves) { are_new(layout, @in_hand + halves[index..]) }
    }

    invariant if @in_hand.size < old @in_hand.size + index {
      any half in halves { @refused.has(half) }
    }

    invariant every half: Half {
      @in_hand.has(half)
        == ((old @in_hand).has(half) or is_delivered(half, halves, (old answers)[..index]))
    }

    invariant if @in_hand.size == old @in_hand.size + index {
      @in_hand == old @in_hand + halves[..index]
    }

    prove every layout: Layout {
      if are_new(layout, @in_hand + halves[index..]) {
        are_new(layout, @in_hand + halves[index + 1..])
      }
    } by {
      planner.fewer_are_new(layout, @in_hand, halves[index], halves[index + 1..])
    }

    match take answer {
      some(bytes) => {
        @in_hand.push(halves[index])
        @buffers.push(bytes)
      }
      none => @refused.push(halves[index])
    }
  }
}

// With no shard size, nothing says which is right, so a failure names two shards that differ.
fn Progress.half_size(self) -> Size fails Problem {
  proved require @buffers.size == @in_hand.size
  claim succeeds == every bytes in @buffers { bytes.size == @buffers[0].size }
  claim if succeeds { result == (@buffers.first() else []).size }

  expected = (@buffers.first() else return 0).size
  unequal = @buffers.find_where(bytes => bytes.size != expected) else return expected
  one = @measure(0)
  other = @measure(unequal)

  // If those are the halves of one shard, any other shard's differs from one of them.
  if one.shard == other.shard and @in_hand.find_where(half => half.shard != one.shard) is some(at) {
    third = @measure(at)
    fail :unequal_halves(if third.size == one.size { other } else { one }, third)
  }

  fail :unequal_halves(one, other)
}

fn Progress.measure(self, index: Size) -> Measured {
  Measured { shard: @in_hand[index].shard, size: @buffers[index].size }
}
