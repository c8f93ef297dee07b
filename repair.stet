// Carrying out a repair, and getting around the halves that are refused.

part of piggyback

pub data Repair { shards: List<List<u8>>, savings: Savings }

// Rebuilds the shards in `lost`, and gets around halves that turn out to be bad or out of reach.
//
// `fetch` is given a list of halves, which it may read in parallel. It returns the bytes of each,
// in that order, or none for one that it couldn't get. It's then called with what a new plan needs
// beyond the halves that did arrive. A helper that has refused may be down, and slow to say so, so
// it's only asked for its other half if the repair can't do without.
//
// Give `shard_size` if you know it. An answer that isn't half that size then counts as none.
// Without it, halves that are all wrong by the same amount give a wrong shard.
pub fn Code.repair<E>(
  self,
  lost: [Int],
  unavailable: [Int],
  fetch: fn([Half]) -> List<List<u8>?> fails Problem | E,
  shard_size: Int? = none,
) -> Repair fails Problem | E {
  // If all that arrived came from one stripe, the result is that stripe's lost shards.
  claim if succeeds {
    every stored: List<List<u8>> {
      if @is_stripe(stored) and is_served_from(stored) {
        result.shards == stripe.pick(stored, lost)
      }
    }
  }

  // Even if all of a request arrives, the total is no more than ordinary decoding's.
  claim before Progress.request(progress, halves, _, _) {
    progress.buffers.size + halves.size <= 2 * @data_count()
  }

  claim before ask(halves, _, _) {
    every half in halves { @is_helper(half.shard, lost, unavailable) }
  }

  // No half is asked for twice.
  claim before ask(halves, _, _) { are_unasked(halves) }

  // It doesn't go back to a helper that has refused, while there's a way to finish without.
  claim before ask(halves, _, _) { @avoids_refusers(halves, lost, unavailable) }

  // No request is in vain: each would finish the repair, if all of it arrived.
  claim before Progress.request(progress, halves, _, _) {
    @determines_shards(progress.in_hand + halves, lost)
      and every half in progress.in_hand { has_arrived(half) }
  }

  claim if succeeds { @has_shards(lost) }
  claim if not is_absent_or_valid(shard_size) { fails and ask never called }
  claim if succeeds and shard_size is some(size) {
    every shard in result.shards { shard.size == size }
  }

  // The report has the bytes that arrived, beside those of `data_count` whole shards.
  claim if succeeds { result.savings.fetched_bytes == arrived_bytes() }
  claim if succeeds {
    result.savings.ordinary_bytes == @data_count() * (result.shards.first() else []).size
  }

  // It succeeds if the helpers' halves that are never refused determine the lost shards.
  claim every stored: List<List<u8>> {
    every good: List<Half> {
      if @is_stripe(stored)
          and is_served_from(stored)
          and never_refuses(good)
          and @can_repair_from(good, lost, unavailable)
          and is_absent_or_valid(shard_size) {
        succeeds
      }
    }
  }

  half_size = shard_size.map(checked_half_size)
  var progress = Progress {}
  loop {
    decreases @unrefused_count(progress.refused)
    invariant progress.fits(self, lost, unavailable, half_size) and progress.has_every_answer()

    spec refused = progress.refused
    prove every half: Half {
      shards_of(refused).has(half.shard) == has_refused(half.shard)
    }

    solution = @choose_halves(lost, unavailable, progress.in_hand, progress.refused)
    spec planned = progress.in_hand + solution.halves
    is_complete = progress.request(solution.halves, half_size, fetch)

    // Either all that was planned is in hand, or there's one more refusal.
    prove progress.buffers.size == progress.in_hand.size <= planned.size <= @ordinary_halves(lost)
    prove if is_complete {
      progress.in_hand == planned
    } else {
      any half in solution.halves { progress.refused.has(half) }
    }

    if is_complete { return @rebuild_from(progress, solution.recipes, lost) }
    proof a_refusal_leaves_fewer(self, refused, solution.halves, progress.refused)
  }
}

// Makes the lost shards from the halves in hand, and reports what those cost.
fn Code.rebuild_from(self, progress: Progress, recipes: [Recipe], lost: [Int]) -> Repair
    fails Problem {
  proved require progress.buffers.size == progress.in_hand.size <= @ordinary_halves(lost)
  proved require is_solved(@layout, recipes, progress.in_hand, lost)
  claim every stored: List<List<u8>> {
    if @is_stripe(stored) and progress.is_from(stored) {
      succeeds and result.shards == stripe.pick(stored, lost)
    }
  }

  claim if succeeds {
    every shard in result.shards {
      progress.buffers.size > 0 and shard.size == 2 * progress.buffers[0].size
    }
  }

  claim if succeeds {
    result.savings.fetched_bytes == progress.buffers.sum(bytes => bytes.size)
      and result.savings.ordinary_bytes == @data_count() * (result.shards.first() else []).size
  }

  claim never panics

  halves = progress.buffers.map(bytes => bytes[..])
  half_size = progress.half_size()
  proof if lost.size > 0 {
    generator.no_half_comes_from_nothing(@layout, first_half(lost[0]))
  }

  var shards = List<List<u8>>()
  Mixer(halves.size, recipes).run(halves, half_size, edit shards)
  prove every stored: List<List<u8>> {
    if @is_stripe(stored) and progress.is_from(stored) { shards == stripe.pick(stored, lost) }
  } by {
    stripe.recipes_give_the_shards(@layout, stored, recipes, progress.in_hand, lost)
  }

  // These bounds keep the report's byte counts from overflowing.
  prove halves.size <= @ordinary_halves(lost) <= 2 * max_shards and half_size <= max_list_size
  Repair { shards, savings: Savings.of(halves.size, @ordinary_halves(lost), half_size) }
}
