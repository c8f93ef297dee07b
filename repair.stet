// Carrying out a repair, and getting around the halves that are refused.

part of piggyback

pub data Repair { shards: List<List<u8>>, savings: Savings }

// Rebuilds the shards in `lost`, and gets around halves that turn out to be bad or out of reach.
//
// `fetch` is given a list of halves, which it may read in parallel. It returns the bytes of each,
// in that order, or none for one that it couldn't get. It's then called with what a new plan needs
// beyond the halves that did arrive. A helper that has refused may be down, and slow to say so, so
// it's only asked for its other half if the repair can't do without.
//
// Give `shard_size` if you know it. An answer that isn't half that size then counts as none.
// Without it, halves that are all wrong by the same amount give a wrong shard.
pub fn Code.repair<E>(
  self,
  lost: [Int],
  unavailable: [Int],
  fetch: fn([Half]) -> List<List<u8>?> fails Problem | E,
  shard_size: Int? = none,
) -> Repair fails Problem | E {
  // If all that arrived came from one stripe, the result is that stripe's lost shards.
  claim if succeeds {
    every stored: List<List<u8>> {
      if @is_stripe(stored) and is_served_from(stored) {
        result.shards == stripe.pick(stored, lost)
      }
    }
  }

  // Even if all of a request arrives, the total is no more than ordinary decoding's.
  claim before Progress.request(progress, halves, _, _) {
    progress.buffers.size + halves.size <= 2 * @data_count()
  }

  claim before ask(halves, _, _) {
    every half in halves { @is_helper(half.shard, lost, unavailable) }
  }

  // No half is asked for twice.
  claim before ask(halves, _, _) {
    every index, half in halves { not was_asked_for(half) and not halves[..index].has(half) }
  }

  // It doesn't go back to a helper that has refused, while there's a way to finish without.
  claim before ask(halves, _, _) {
    every way: List<Half> {
      if @determines_shards(way, lost) and every half in way {
        has_arrived(half)
          or (@is_helper(half.shard, lost, unavailable) and not has_refused(half.shard))
      } {
        every half in halves { not has_refused(half.shard) }
      }
    }
  }

  // No request is in vain: each would finish the repair, if all of it arrived.
  claim before Progress.request(progress, halves, _, _) {
    @determines_shards(progress.in_hand + halves, lost)
      and every half in progress.in_hand { has_arrived(half) }
  }

  claim if succeeds { @has_shards(lost) }
  claim if not is_absent_or_valid(shard_size) { fails and ask never called }
  claim if succeeds and shard_size is some(size) {
    every shard in result.shards { shard.size == size }
  }

  // The report has the bytes that arrived, beside those of `data_count` whole shards.
  claim if succeeds { result.savings.fetched_bytes == arrived_bytes() }
  claim if succeeds {
    result.savings.ordinary_bytes == @data_count() * (result.shards.first() else []).size
  }

  // It succeeds if the helpers' halves that are never refused determine the lost shards.
  claim every stored: List<List<u8>> {
    every good: List<Half> {
      if @is_stripe(stored)
          and is_served_from(stored)
          and never_refuses(good)
          and @can_repair_from(good, lost, unavailable)
          and is_absent_or_valid(shard_size) {
        succeeds
      }
    }
  }

  right_size = shard_size.map(checked_half_size)
  var progress = Progress {}
  loop {
    decreases @unrefused_count(progress.refused)
    invariant are_new(@layout, progress.in_hand)
    invariant every half: Half { progress.in_hand.has(half) == has_arrived(half) }
    invariant every half: Half { progress.refused.has(half) == was_refused(half) }
    invariant every half: Half {
      if was_asked_for(half) { progress.in_hand.has(half) or progress.refused.has(half) }
    }

    invariant every half in progress.refused { @is_helper(half.shard, lost, unavailable) }
    invariant every good: List<Half> {
      if never_refuses(good) {
        every half in good { not progress.refused.has(half) }
      }
    }

    invariant arrived_bytes() == progress.buffers.sum(bytes => bytes.size)
    invariant every bytes in progress.buffers { is_usable(bytes, right_size) }
    invariant if lost.is_empty() { progress.in_hand.is_empty() }

    invariant progress.buffers.size == progress.in_hand.size <= 2 * @data_count()
    invariant every half in progress.in_hand { 0 <= half.shard < @shard_count() }
    invariant every stored: List<List<u8>> {
      if is_served_from(stored) { progress.is_from(stored) }
    }

    spec refused = progress.refused
    prove every half: Half {
      shards_of(refused).has(half.shard) == has_refused(half.shard)
    }

    solution = @choose_halves(lost, unavailable, progress.in_hand, progress.refused)
    needed = progress.in_hand.size + solution.halves.size
    spec planned = progress.in_hand + solution.halves
    progress.request(solution.halves, right_size, fetch)
    if progress.in_hand.size < needed {
      prove any half in solution.halves { progress.refused.has(half) }
      proof a_refusal_leaves_fewer(self, refused, solution.halves, progress.refused)
      continue
    }

    halves = progress.buffers.map(bytes => bytes[..])
    prove every stored: List<List<u8>> {
      if @is_stripe(stored) and progress.is_from(stored) {
        every half in halves { half.size == stripe.half_size(stored) }
      }
    }

    half_size = progress.half_size()
    prove if shard_size is some(size) and needed > 0 { 2 * half_size == size }
    proof if lost.size > 0 {
      generator.no_half_comes_from_nothing(@layout, first_half(lost[0]))
    }

    var shards = List<List<u8>>()
    Mixer(needed, solution.recipes).run(halves, half_size, edit shards)
    prove progress.in_hand == planned
    prove every stored: List<List<u8>> {
      if @is_stripe(stored) and progress.is_from(stored) { shards == stripe.pick(stored, lost) }
    } by {
      stripe.recipes_give_the_shards(@layout, stored, solution.recipes, planned, lost)
      prove halves == planned.map(half => stripe.bytes_of(stored, half))
    }

    proof equal_sizes_add_up(progress.buffers, halves, half_size)

    // So the report's products can't overflow.
    prove needed <= @ordinary_halves(lost) <= 2 * max_shards and half_size <= max_list_size
    return Repair { shards, savings: Savings.of(needed, @ordinary_halves(lost), half_size) }
  }
}
