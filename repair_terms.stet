// The words that the claims about a repair use, and its proofs' lemmas. None of this runs.
//
// A half has arrived if `fetch` gave bytes for it, of the right size if the repair was told one.
// Any other answer is a refusal.

part of piggyback

// The shards exist, and these halves of the others determine the lost ones.
pub spec fn Code.can_repair_from(self, halves: [Half], lost: [Int], unavailable: [Int]) -> Bool {
  @has_shards(lost)
    and @has_shards(unavailable)
    and @determines_shards(halves, lost)
    and every half in halves { @is_helper(half.shard, lost, unavailable) }
}

// The halves exist, none follows from the others, and each has bytes of a size that can be used.
spec fn Progress.fits(self, code: Code, lost: [Int], unavailable: [Int], half_size: Int?) -> Bool {
  @buffers.size == @in_hand.size <= code.ordinary_halves(lost)
    and are_new(code.layout, @in_hand)
    and (every half in @in_hand { 0 <= half.shard < code.shard_count() })
    and (every half in @refused { code.is_helper(half.shard, lost, unavailable) })
    and every bytes in @buffers { is_usable(bytes, half_size) }
}

// It has each answer that the repair has had so far, and nothing else.
spec fn Progress.has_every_answer(self) -> Bool {
  (every half: Half { @in_hand.has(half) == has_arrived(half) })
    and (every half: Half { @refused.has(half) == was_refused(half) })
    and (every half: Half {
      if was_asked_for(half) { @in_hand.has(half) or @refused.has(half) }
    })
    and (every good: List<Half> {
      if never_refuses(good) {
        every half in good { not @refused.has(half) }
      }
    })
    and (every stored: List<List<u8>> {
      if is_served_from(stored) { @is_from(stored) }
    })
    and @buffers.sum(bytes => bytes.size) == arrived_bytes()
}

spec fn Progress.is_from(self, stored: [[u8]]) -> Bool {
  @buffers.size == @in_hand.size
    and every index, half in @in_hand { @buffers[index] == stripe.bytes_of(stored, half) }
}

// Every half that has arrived so far is that half of these shards.
pub spec fn is_served_from(stored: [[u8]]) -> Bool {
  every ask(halves, _, _) returned answers { are_from(stored, halves, answers) }
}

// Every request so far has had an answer for each half, and none of these has been refused.
pub spec fn never_refuses(good: [Half]) -> Bool {
  ask never failed
    and every ask(halves, _, _) returned answers { refuse_none(good, halves, answers) }
}

// None of these was in an earlier request, and none is listed twice.
pub spec fn are_unasked(halves: [Half]) -> Bool {
  every index, half in halves { not was_asked_for(half) and not halves[..index].has(half) }
}

// None of these is from a helper that has refused, if there's a way to finish without those.
pub spec fn Code.avoids_refusers(self, halves: [Half], lost: [Int], unavailable: [Int]) -> Bool {
  every way: List<Half> {
    if @determines_shards(way, lost) and every half in way {
      has_arrived(half)
        or (@is_helper(half.shard, lost, unavailable) and not has_refused(half.shard))
    } {
      every half in halves { not has_refused(half.shard) }
    }
  }
}

spec fn was_asked_for(half: Half) -> Bool {
  any ask(halves, _, _) returned _ { halves.has(half) }
}

spec fn has_arrived(half: Half) -> Bool {
  any ask(halves, _, _) returned answers { is_delivered(half, halves, answers) }
}

spec fn was_refused(half: Half) -> Bool {
  any ask(halves, _, _) returned answers { is_refused(half, halves, answers) }
}

spec fn has_refused(shard: Int) -> Bool {
  was_refused(first_half(shard)) or was_refused(second_half(shard))
}

// The size of all that has arrived so far.
pub spec fn arrived_bytes() -> Int { ask.calls.sum(call => size_of(call.result else [])) }

spec fn size_of(answers: [List<u8>?]) -> Int { answers.sum(answer => (answer else []).size) }

pub spec fn refuse_none(good: [Half], halves: [Half], answers: [[u8]?]) -> Bool {
  answers.size == halves.size
    and every index, answer in answers { answer is not none or not good.has(halves[index]) }
}

pub spec fn are_from(stored: [[u8]], halves: [Half], answers: [[u8]?]) -> Bool {
  every index in 0..min(halves.size, answers.size) {
    if answers[index] is some(bytes) { bytes == stripe.bytes_of(stored, halves[index]) }
  }
}

spec fn is_delivered(half: Half, halves: [Half], answers: [List<u8>?]) -> Bool {
  any index in 0..min(halves.size, answers.size) {
    answers[index] is not none and halves[index] == half
  }
}

spec fn is_refused(half: Half, halves: [Half], answers: [List<u8>?]) -> Bool {
  any index in 0..min(halves.size, answers.size) {
    answers[index] is none and halves[index] == half
  }
}
