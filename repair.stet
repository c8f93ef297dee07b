// Planning a repair, and carrying it out.

part of piggyback

import ./core/algebra { are_picks }
import ./core/planner { Solution, are_new }
import ./core/stripe { is_solved }

// Says what to fetch for one repair, and turns that into the lost shards. A plan holds no data, so
// it serves every stripe that has the same shards down, whatever their size.
pub type Plan {
  pub readonly halves: List<Half>,
  ordinary_halves: Size,
  mixer: Mixer,
  layout: ProofOnly<Layout>,
  lost: ProofOnly<List<Int>>,
}
  claim @ordinary_halves == if @lost.is_empty() { 0 } else { 2 * @layout.data_count }
  claim @halves.size <= @ordinary_halves
  claim @mixer.input_count == @halves.size and is_solved(@layout, @mixer.recipes, @halves, @lost)

pub spec fn Plan.is_for(self, code: Code, lost: [Int]) -> Bool {
  @layout == code.layout and @lost == lost
}

// Whether these are the bytes that the plan lists, from one stripe of its code.
pub spec fn Plan.is_given(self, halves: [[u8]], shards: [[u8]]) -> Bool {
  stripe.is_stripe(@layout, shards) and halves == @halves.map(half => stripe.bytes_of(shards, half))
}

pub spec fn Plan.lost_from(self, shards: [[u8]]) -> [[u8]] { stripe.pick(shards, @lost) }

// Plans to rebuild the shards in `lost`, without reading those or any in `unavailable`.
//
// `whole_only` names the shards whose servers can't send just a half. The plan lists both halves of
// each or neither, and still fetches no more than ordinary decoding.
pub fn Code.plan(self, lost: [Int], unavailable: [Int] = [], whole_only: [Int] = []) -> Plan
    fails Problem {
  claim never panics
  claim terminates
  claim if succeeds { result.is_for(self, lost) }

  // With one shard lost and all the others up, the piggybacks are put to use.
  claim if succeeds and lost.size == 1 and unavailable.is_empty() and whole_only.is_empty() {
    planner.is_cheap(@layout, lost[0], result.halves.size)
  }

  claim if succeeds { result.halves.size <= 2 * @data_count() }
  claim if succeeds {
    every half in result.halves { @is_helper(half.shard, lost, unavailable) }
  }

  claim if succeeds { result.halves.all_distinct(half => half) }
  claim if succeeds { splits_none(result.halves, whole_only) }

  // Any `data_count` helpers are enough.
  claim if @can_spare(lost, unavailable) and @has_shards(whole_only) { succeeds }
  claim if succeeds { @has_shards(whole_only) }

  @expect_shards(lost)
  @expect_shards(unavailable)
  @expect_shards(whole_only)
  usual = @solve(lost, unavailable, [], [])
  @plan_of(@keep_whole(usual, lost, unavailable, whole_only), lost)
}

fn Code.plan_of(self, take solution: Solution, lost: [Int]) -> Plan {
  proved require is_solved(@layout, solution.recipes, solution.halves, lost)
  proved require solution.halves.size <= @ordinary_halves(lost)
  claim result.is_for(self, lost) and result.halves == (old solution).halves
  claim never panics

  Plan {
    halves: solution.halves,
    ordinary_halves: @ordinary_halves(lost),
    mixer: Mixer(solution.halves.size, solution.recipes),
    layout: proof_only(@layout),
    lost: proof_only(lost),
  }
}

pub data Repair { shards: List<List<u8>>, savings: Savings }

// Rebuilds the shards in `lost`, and gets around halves that turn out to be bad or out of reach.
//
// `fetch` is given a list of halves, which it may read in parallel. It returns the bytes of each,
// in that order, or none for one that it couldn't get. It's then called with what a new plan needs
// beyond the halves that did arrive. A helper that has refused may be down, and slow to say so, so
// it's only asked for its other half if the repair can't do without.
//
// Give `shard_size` if you know it. An answer that isn't half that size then counts as none, here
// and in the claims. Without it, halves that are all wrong by the same amount give a wrong shard.
pub fn Code.repair<E>(
  self,
  lost: [Int],
  unavailable: [Int],
  fetch: fn([Half]) -> List<List<u8>?> fails Problem | E,
  shard_size: Int? = none,
) -> Repair fails Problem | E {
  // If all that `fetch` delivered came from one stripe, the result is that stripe's lost shards.
  claim if succeeds {
    every stored: List<List<u8>> {
      if @is_stripe(stored) and is_served_from(stored) {
        result.shards == stripe.pick(stored, lost)
      }
    }
  }

  // Even if all of a request arrives, the total is no more than ordinary decoding's.
  claim before Progress.request(progress, halves, _) {
    progress.buffers.size + halves.size <= 2 * @data_count()
  }

  claim before ask(halves, _) {
    every half in halves { @is_helper(half.shard, lost, unavailable) }
  }

  // No half is asked for twice.
  claim before ask(halves, _) {
    every index, half in halves { not was_asked_for(half) and not halves[..index].has(half) }
  }

  // It doesn't go back to a helper that has refused, while there's a way to finish without.
  claim before ask(halves, _) {
    every way: List<Half> {
      if @determines_shards(way, lost) and every half in way {
        has_arrived(half)
          or (@is_helper(half.shard, lost, unavailable) and not has_refused(half.shard))
      } {
        every half in halves { not has_refused(half.shard) }
      }
    }
  }

  // No request is in vain: each would finish the repair, if all of it arrived.
  claim before Progress.request(progress, halves, _) {
    @determines_shards(progress.in_hand + halves, lost)
      and every half in progress.in_hand { has_arrived(half) }
  }

  claim if succeeds { @has_shards(lost) }
  claim if not is_absent_or_valid(shard_size) { fails and ask never called }
  claim if succeeds and shard_size is some(size) {
    every shard in result.shards { shard.size == size }
  }

  // The report has the bytes that `fetch` delivered, beside those of `data_count` whole shards.
  claim if succeeds { result.savings.fetched_bytes == delivered_bytes() }
  claim if succeeds {
    result.savings.ordinary_bytes == @data_count() * (result.shards.first() else []).size
  }

  // It succeeds if the helpers' halves that are never refused determine the lost shards.
  claim every stored: List<List<u8>> {
    every good: List<Half> {
      if @is_stripe(stored)
          and is_served_from(stored)
          and never_refuses(good)
          and @can_repair_from(good, lost, unavailable)
          and is_absent_or_valid(shard_size) {
        succeeds
      }
    }
  }

  expect_shard_size(shard_size)
  var progress = Progress {}
  loop {
    decreases @unrefused_count(progress.refused)
    invariant are_new(@layout, progress.in_hand)
    invariant every half: Half { progress.in_hand.has(half) == has_arrived(half) }
    invariant every half: Half { progress.refused.has(half) == was_refused(half) }
    invariant every half: Half {
      if was_asked_for(half) { progress.in_hand.has(half) or progress.refused.has(half) }
    }

    invariant every half in progress.refused { @is_helper(half.shard, lost, unavailable) }
    invariant every good: List<Half> {
      if never_refuses(good) {
        every half in good { not progress.refused.has(half) }
      }
    }

    invariant delivered_bytes() == progress.buffers.sum(bytes => bytes.size)
    invariant every bytes in progress.buffers { is_usable(bytes, halved(shard_size)) }
    invariant if lost.is_empty() { progress.in_hand.is_empty() }

    invariant progress.buffers.size == progress.in_hand.size <= 2 * @data_count()
    invariant every half in progress.in_hand { 0 <= half.shard < @shard_count() }
    invariant every stored: List<List<u8>> {
      if is_served_from(stored) { progress.is_from(stored) }
    }

    spec refused = progress.refused
    prove every half: Half {
      shards_of(refused).has(half.shard) == has_refused(half.shard)
    }

    solution = @solve(lost, unavailable, progress.in_hand, progress.refused)
    needed = progress.in_hand.size + solution.halves.size
    spec planned = progress.in_hand + solution.halves
    progress.request(
      solution.halves,
      halves => refuse_wrong_sizes(fetch(halves), halved(shard_size)),
    )
    if progress.in_hand.size < needed {
      prove any half in solution.halves { progress.refused.has(half) }
      proof a_refusal_leaves_fewer(self, refused, solution.halves, progress.refused)
      continue
    }

    halves = progress.buffers.map(bytes => bytes[..])
    prove every stored: List<List<u8>> {
      if @is_stripe(stored) and progress.is_from(stored) {
        every half in halves { half.size == stripe.half_size(stored) }
      }
    }

    half_size = progress.half_size()
    prove if shard_size is some(size) and needed > 0 { 2 * half_size == size }
    proof if lost.size > 0 {
      generator.no_half_comes_from_nothing(@layout, first_half(lost[0]))
    }

    var shards = List<List<u8>>()
    Mixer(needed, solution.recipes).run(halves, half_size, edit shards)
    prove progress.in_hand == planned
    prove every stored: List<List<u8>> {
      if @is_stripe(stored) and progress.is_from(stored) { shards == stripe.pick(stored, lost) }
    } by {
      stripe.recipes_give_the_shards(@layout, stored, solution.recipes, planned, lost)
      prove halves == planned.map(half => stripe.bytes_of(stored, half))
    }

    proof equal_sizes_add_up(progress.buffers, halves, half_size)
    prove needed <= @ordinary_halves(lost) <= 512 and half_size <= 1 << 48
    return Repair { shards, savings: Savings.of(needed, @ordinary_halves(lost), half_size) }
  }
}

fn Code.solve(self, lost: [Int], unavailable: [Int], in_hand: [Half], refused: [Half]) -> Solution
    fails Problem {
  require in_hand.size <= 2 * @data_count()
  proved require every half in in_hand { 0 <= half.shard < @shard_count() }
  proved require every half in refused { @is_helper(half.shard, lost, unavailable) }
  proved require are_new(@layout, in_hand)
  claim if succeeds and lost.is_empty() { result.halves.is_empty() }
  claim if succeeds
      and lost.size == 1
      and unavailable.is_empty()
      and in_hand.is_empty()
      and refused.is_empty() {
    planner.is_cheap(@layout, lost[0], result.halves.size)
  }

  claim if succeeds { are_new(@layout, in_hand + result.halves) }
  claim if succeeds {
    is_solved(@layout, result.recipes, in_hand + result.halves, lost)
  }

  claim if succeeds { @determines_shards(in_hand + result.halves, lost) }
  claim if succeeds {
    every index, half in result.halves {
      not in_hand.has(half) and not result.halves[..index].has(half)
    }
  }

  claim if succeeds { in_hand.size + result.halves.size <= 2 * @data_count() }
  claim if succeeds {
    every half in result.halves {
      @is_helper(half.shard, lost, unavailable) and not refused.has(half)
    }
  }

  claim if refused.is_empty() and @can_spare(lost, unavailable) { succeeds }
  claim every good: List<Half> {
    if @can_repair_from(good, lost, unavailable) and every half in good { not refused.has(half) } {
      succeeds
    }
  }

  claim every way: List<Half> {
    if succeeds and @determines_shards(way, lost) and every half in way {
      in_hand.has(half) or @is_helper(half.shard, lost, unavailable + shards_of(refused))
    } {
      every half in result.halves { not shards_of(refused).has(half.shard) }
    }
  }

  @expect_shards(lost)
  @expect_shards(unavailable)
  helpers = @helpers(lost, unavailable + shards_of(refused))
  prove if lost.size == 1 and unavailable.is_empty() and refused.is_empty() {
    planner.are_all_but(@layout, helpers, lost[0])
  }

  // The helpers that have refused come last, so they're only asked for what all the others lack.
  candidates = planner.second_halves_first(helpers) + other_halves(refused)
  prove every half: Half {
    candidates.has(half) == (@is_helper(half.shard, lost, unavailable) and not refused.has(half))
  }

  prove every good: List<Half> {
    if @can_repair_from(good, lost, unavailable) and every half in good { not refused.has(half) } {
      @determines_shards(in_hand + candidates, lost)
    }
  } by {
    planner.more_determine_shards(@layout, good, in_hand + candidates, lost)
  }

  solution = planner.cheapest(@layout, lost, helpers, in_hand)
    else planner.solve(@layout, lost, in_hand, candidates)
    else fail :too_few_shards(Mismatch { expected: @data_count(), actual: helpers.size })

  prove every half in solution.halves { 0 <= half.shard < @shard_count() }
  proof planner.new_halves_differ(@layout, in_hand, solution.halves)
  proof planner.recipes_determine_shards(@layout, solution.recipes, in_hand + solution.halves, lost)
  solution
}

fn Code.helpers(self, lost: [Int], unavailable: [Int]) -> List<Int> {
  claim are_picks(result, @shard_count())
  claim every shard in 0..@shard_count() {
    result.has(shard) == @is_helper(shard, lost, unavailable)
  }

  claim result.size == @helper_count(lost, unavailable)

  var helpers = List<Int>()
  for shard in 0..@shard_count() {
    invariant are_picks(helpers, shard)

    if not lost.has(shard) and not unavailable.has(shard) { helpers.push(shard) }
  }

  helpers
}

pub spec fn Code.helper_count(self, lost: [Int], unavailable: [Int]) -> Int {
  range_list(0, @shard_count()).count(shard => @is_helper(shard, lost, unavailable))
}

// The shards exist, and at least `data_count` others are left.
pub spec fn Code.can_spare(self, lost: [Int], unavailable: [Int]) -> Bool {
  @has_shards(lost)
    and @has_shards(unavailable)
    and @helper_count(lost, unavailable) >= @data_count()
}

// The shards exist, and these halves of the others determine the lost ones.
pub spec fn Code.can_repair_from(self, halves: [Half], lost: [Int], unavailable: [Int]) -> Bool {
  @has_shards(lost)
    and @has_shards(unavailable)
    and @determines_shards(halves, lost)
    and every half in halves { @is_helper(half.shard, lost, unavailable) }
}

pub spec fn Code.has_shards(self, shards: [Int]) -> Bool {
  every shard in shards { 0 <= shard < @shard_count() }
}

pub spec fn Code.is_helper(self, shard: Int, lost: [Int], unavailable: [Int]) -> Bool {
  0 <= shard < @shard_count() and not lost.has(shard) and not unavailable.has(shard)
}

// Ordinary decoding reads `data_count` whole shards, however many it has to rebuild.
fn Code.ordinary_halves(self, lost: [Int]) -> Size {
  if lost.is_empty() { 0 } else { 2 * @data_count() }
}

fn Code.expect_shards(self, shards: [Int]) fails Problem {
  claim succeeds == @has_shards(shards)

  for shard in shards {
    if shard < 0 or shard >= @shard_count() { fail :no_such_shard(shard) }
  }
}

// Takes the bytes of each of the plan's `halves`, in that order, and returns the lost shards in the
// order that they were named. It can't tell if the bytes are damaged or in the wrong order.
pub fn Plan.rebuild(self, halves: [List<u8>]) -> List<List<u8>> fails Problem {
  claim every stored: List<List<u8>> {
    if @is_given(halves, stored) { succeeds and result == @lost_from(stored) }
  }

  var shards = List<List<u8>>()
  @rebuild_into(halves.map(half => half[..]), edit shards)
  shards
}

// Like `rebuild`, but borrows the halves from anywhere, and reuses the memory in `shards`.
pub fn Plan.rebuild_into(self, halves: [[u8]], edit shards: List<List<u8>>) fails Problem {
  claim every stored: List<List<u8>> {
    if @is_given(halves, stored) { succeeds and shards == @lost_from(stored) }
  }

  claim if fails { shards == old shards }
  claim never panics

  expect_count(@halves.size, halves.size)
  half_size = common_size(halves)
  @mixer.run(halves, half_size, edit shards)
  prove every stored: List<List<u8>> {
    if @is_given(halves, stored) { shards == @lost_from(stored) }
  } by {
    stripe.recipes_give_the_shards(@layout, stored, @mixer.recipes, @halves, @lost)
  }
}
