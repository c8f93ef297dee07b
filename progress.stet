// What a repair has fetched so far, and the words that its claims use for what `fetch` has done.

part of piggyback

// What a repair has learned so far. `buffers` has the bytes of each half that's in hand.
type Progress { refused: List<Half> = [], in_hand: List<Half> = [], buffers: List<List<u8>> = [] }

fn Progress.request<E>(
  edit self,
  halves: [Half],
  fetch: fn([Half]) -> List<List<u8>?> fails Problem | E,
) fails Problem | E {
  answers = ask(halves, fetch)
  expect_count(halves.size, answers.size)
  @record(halves, answers)
}

// A claim can't name the calls of a closure, so they all go through here.
fn ask<E>(halves: [Half], fetch: fn([Half]) -> List<List<u8>?> fails Problem | E) -> List<List<u8>?>
    fails Problem | E {
  fetch(halves)
}

fn refuse_wrong_sizes(take answers: List<List<u8>?>, half_size: Int?) -> List<List<u8>?> {
  claim result == kept(old answers, half_size)

  for edit answer in answers {
    if answer is some(bytes) and not is_usable(bytes, half_size) { answer = none }
  }

  answers
}

fn Progress.record(edit self, halves: [Half], take answers: List<List<u8>?>) {
  proved require answers.size == halves.size

  // What's in hand grows by just the halves that arrived, with their bytes.
  claim @buffers.size - old @buffers.size == @in_hand.size - old @in_hand.size <= halves.size
  claim every half: Half {
    @in_hand.has(half) == ((old @in_hand).has(half) or is_delivered(half, halves, answers))
  }

  claim every half in @in_hand { (old @in_hand).has(half) or halves.has(half) }
  claim if @in_hand.size == old @in_hand.size + halves.size { @in_hand == old @in_hand + halves }
  claim @buffers.sum(bytes => bytes.size)
    == (old @buffers).sum(bytes => bytes.size) + size_of(answers)
  claim every stored: List<List<u8>> {
    if (old self).is_from(stored) and are_from(stored, halves, answers) { @is_from(stored) }
  }

  claim every bytes in @buffers { (old @buffers).has(bytes) or answers.has(bytes) }
  claim every layout: Layout {
    if are_new(layout, old @in_hand + halves) { are_new(layout, @in_hand) }
  }

  // What's refused grows by just the halves that didn't arrive.
  claim every half: Half {
    @refused.has(half) == ((old @refused).has(half) or is_refused(half, halves, answers))
  }

  claim every half in @refused { (old @refused).has(half) or halves.has(half) }
  claim if @in_hand.size < old @in_hand.size + halves.size {
    any half in halves { @refused.has(half) }
  }

  for index, answer in take answers {
    invariant @buffers.sum(bytes => bytes.size)
      == (old @buffers).sum(bytes => bytes.size) + size_of((old answers)[..index])
    invariant every layout: Layout {
      if are_new(layout, old @in_hand + halves) { are_new(layout, @in_hand + halves[index..]) }
    }

    invariant if @in_hand.size < old @in_hand.size + index {
      any half in halves { @refused.has(half) }
    }

    invariant every half: Half {
      @in_hand.has(half)
        == ((old @in_hand).has(half) or is_delivered(half, halves, (old answers)[..index]))
    }

    invariant if @in_hand.size == old @in_hand.size + index {
      @in_hand == old @in_hand + halves[..index]
    }

    prove every layout: Layout {
      if are_new(layout, @in_hand + halves[index..]) {
        are_new(layout, @in_hand + halves[index + 1..])
      }
    } by {
      planner.fewer_are_new(layout, @in_hand, halves[index], halves[index + 1..])
    }

    match take answer {
      some(bytes) => {
        @in_hand.push(halves[index])
        @buffers.push(bytes)
      }
      none => @refused.push(halves[index])
    }
  }
}

// With no shard size, nothing says which is right, so a failure names two shards that differ.
fn Progress.half_size(self) -> Size fails Problem {
  proved require @buffers.size == @in_hand.size
  claim succeeds == every bytes in @buffers { bytes.size == @buffers[0].size }
  claim if succeeds { result == (@buffers.first() else []).size }

  expected = (@buffers.first() else return 0).size
  unequal = @buffers.find_where(bytes => bytes.size != expected) else return expected
  one = @measure(0)
  other = @measure(unequal)

  // If those are the halves of one shard, any other shard's differs from one of them.
  if one.shard == other.shard and @in_hand.find_where(half => half.shard != one.shard) is some(at) {
    third = @measure(at)
    fail :unequal_halves(if third.size == one.size { other } else { one }, third)
  }

  fail :unequal_halves(one, other)
}

fn Progress.measure(self, index: Size) -> Measured {
  Measured { shard: @in_hand[index].shard, size: @buffers[index].size }
}

fn shards_of(halves: [Half]) -> List<Int> { halves.map(half => half.shard) }

// The rest of the shards that these halves belong to.
fn other_halves(halves: [Half]) -> List<Half> {
  claim every half: Half {
    result.has(half) == (shards_of(halves).has(half.shard) and not halves.has(half))
  }

  claim if halves.all_distinct(half => half) { result.all_distinct(half => half) }

  halves
    .map(half => Half { ..half, side: if half.side is :first { :second } else { :first } })
    .filter(half => not halves.has(half))
}

spec fn Progress.is_from(self, stored: [[u8]]) -> Bool {
  @buffers.size == @in_hand.size
    and every index, half in @in_hand { @buffers[index] == stripe.bytes_of(stored, half) }
}

// Every half that `fetch` has delivered so far is that half of these shards.
pub spec fn is_served_from(stored: [[u8]]) -> Bool {
  every ask(halves, _) returned answers { are_from(stored, halves, answers) }
}

// Every call of `fetch` so far has answered for each half, and has refused none of these.
pub spec fn never_refuses(good: [Half]) -> Bool {
  ask never failed and every ask(halves, _) returned answers { refuse_none(good, halves, answers) }
}

spec fn was_asked_for(half: Half) -> Bool {
  any ask(halves, _) returned _ { halves.has(half) }
}

spec fn has_arrived(half: Half) -> Bool {
  any ask(halves, _) returned answers { is_delivered(half, halves, answers) }
}

spec fn was_refused(half: Half) -> Bool {
  any ask(halves, _) returned answers { is_refused(half, halves, answers) }
}

spec fn has_refused(shard: Int) -> Bool {
  was_refused(first_half(shard)) or was_refused(second_half(shard))
}

// The size of all that `fetch` has delivered so far.
pub spec fn delivered_bytes() -> Int { ask.calls.sum(call => size_of(call.result else [])) }

spec fn size_of(answers: [List<u8>?]) -> Int { answers.sum(answer => (answer else []).size) }

pub spec fn refuse_none(good: [Half], halves: [Half], answers: [[u8]?]) -> Bool {
  answers.size == halves.size
    and every index, answer in answers { answer is not none or not good.has(halves[index]) }
}

pub spec fn are_from(stored: [[u8]], halves: [Half], answers: [[u8]?]) -> Bool {
  every index in 0..min(halves.size, answers.size) {
    if answers[index] is some(bytes) { bytes == stripe.bytes_of(stored, halves[index]) }
  }
}

spec fn is_delivered(half: Half, halves: [Half], answers: [List<u8>?]) -> Bool {
  any index in 0..min(halves.size, answers.size) {
    answers[index] is not none and halves[index] == half
  }
}

spec fn is_refused(half: Half, halves: [Half], answers: [List<u8>?]) -> Bool {
  any index in 0..min(halves.size, answers.size) {
    answers[index] is none and halves[index] == half
  }
}

spec fn Code.unrefused_count(self, refused: [Half]) -> Int {
  range_list(0, @shard_count()).count(shard => not refused.has(first_half(shard)))
    + range_list(0, @shard_count()).count(shard => not refused.has(second_half(shard)))
}

proof fn a_refusal_leaves_fewer(code: Code, before: [Half], asked: [Half], after: [Half]) {
  require every half in before { after.has(half) }
  require every half in asked {
    0 <= half.shard < code.shard_count() and not before.has(half)
  }

  require any half in asked { after.has(half) }
  claim code.unrefused_count(after) < code.unrefused_count(before)

  if asked.first_where(half => after.has(half)) is some(gone) {
    prove every end in 0..code.shard_count() + 1 {
      range_list(0, end).count(shard => not before.has(first_half(shard)))
        >= range_list(0, end).count(shard => not after.has(first_half(shard)))
          + if gone.side is :first and gone.shard < end { 1 } else { 0 }
    }

    prove every end in 0..code.shard_count() + 1 {
      range_list(0, end).count(shard => not before.has(second_half(shard)))
        >= range_list(0, end).count(shard => not after.has(second_half(shard)))
          + if gone.side is :second and gone.shard < end { 1 } else { 0 }
    }
  }
}

proof fn equal_sizes_add_up(buffers: [List<u8>], views: [[u8]], size: Int) {
  require views == buffers, every view in views { view.size == size }
  claim buffers.sum(bytes => bytes.size) == buffers.size * size
}
