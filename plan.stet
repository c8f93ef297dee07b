// Planning a repair, and rebuilding by that plan.

part of piggyback

import ./core/planner { Solution, are_new }
import ./core/stripe { is_solved }

// Says what to fetch for one repair, and turns that into the lost shards. A plan holds no data, so
// it serves every stripe that has the same shards down, whatever their size.
pub type Plan {
  pub readonly halves: List<Half>,
  ordinary_halves: Size,
  mixer: Mixer,
  layout: ProofOnly<Layout>,
  lost: ProofOnly<List<Int>>,
}
  claim @ordinary_halves == if @lost.is_empty() { 0 } else { 2 * @layout.data_count }
  claim @halves.size <= @ordinary_halves
  claim @mixer.input_count == @halves.size and is_solved(@layout, @mixer.recipes, @halves, @lost)

pub spec fn Plan.is_for(self, code: Code, lost: [Int]) -> Bool {
  @layout == code.layout and @lost == lost
}

// Whether these are the bytes that the plan lists, from one stripe of its code.
pub spec fn Plan.is_given(self, halves: [[u8]], shards: [[u8]]) -> Bool {
  stripe.is_stripe(@layout, shards) and halves == @halves.map(half => stripe.bytes_of(shards, half))
}

pub spec fn Plan.lost_from(self, shards: [[u8]]) -> [[u8]] { stripe.pick(shards, @lost) }

// Takes the bytes of each of the plan's `halves`, in that order, and returns the lost shards in the
// order that they were named. It can't tell if the bytes are damaged or in the wrong order.
pub fn Plan.rebuild(self, halves: [List<u8>]) -> List<List<u8>> fails Problem {
  claim every stored: List<List<u8>> {
    if @is_given(halves, stored) { succeeds and result == @lost_from(stored) }
  }

  var shards = List<List<u8>>()
  @rebuild_into(halves.map(half => half[..]), edit shards)
  shards
}

// Like `rebuild`, but borrows the halves from anywhere, and reuses the memory in `shards`.
pub fn Plan.rebuild_into(self, halves: [[u8]], edit shards: List<List<u8>>) fails Problem {
  claim every stored: List<List<u8>> {
    if @is_given(halves, stored) { succeeds and shards == @lost_from(stored) }
  }

  claim if fails { shards == old shards }
  claim never panics

  expect_count(@halves.size, halves.size)
  half_size = common_size(halves)
  @mixer.run(halves, half_size, edit shards)
  prove every stored: List<List<u8>> {
    if @is_given(halves, stored) { shards == @lost_from(stored) }
  } by {
    stripe.recipes_give_the_shards(@layout, stored, @mixer.recipes, @halves, @lost)
  }
}

// Plans to rebuild the shards in `lost`, without reading those or any in `unavailable`.
//
// `whole_only` names the shards whose servers can't send just a half. The plan lists both halves of
// each or neither, and still fetches no more than ordinary decoding.
pub fn Code.plan(self, lost: [Int], unavailable: [Int] = [], whole_only: [Int] = []) -> Plan
    fails Problem {
  claim never panics
  claim terminates
  claim if succeeds { result.is_for(self, lost) }

  // With one shard lost and all the others up, the piggybacks are put to use.
  claim if succeeds and lost.size == 1 and unavailable.is_empty() and whole_only.is_empty() {
    planner.is_cheap(@layout, lost[0], result.halves.size)
  }

  claim if succeeds { result.halves.size <= 2 * @data_count() }
  claim if succeeds {
    every half in result.halves { @is_helper(half.shard, lost, unavailable) }
  }

  claim if succeeds { result.halves.all_distinct(half => half) }
  claim if succeeds { splits_none(result.halves, whole_only) }

  // Any `data_count` helpers are enough.
  claim if @can_spare(lost, unavailable) and @has_shards(whole_only) { succeeds }
  claim if succeeds { @has_shards(whole_only) }

  @expect_shards(lost)
  @expect_shards(unavailable)
  @expect_shards(whole_only)
  usual = @choose_halves(lost, unavailable, [], [])
  @plan_of(@keep_whole(usual, lost, unavailable, whole_only), lost)
}

fn Code.plan_of(self, take solution: Solution, lost: [Int]) -> Plan {
  proved require is_solved(@layout, solution.recipes, solution.halves, lost)
  proved require solution.halves.size <= @ordinary_halves(lost)
  claim result.is_for(self, lost) and result.halves == (old solution).halves
  claim never panics

  Plan {
    halves: solution.halves,
    ordinary_halves: @ordinary_halves(lost),
    mixer: Mixer(solution.halves.size, solution.recipes),
    layout: proof_only(@layout),
    lost: proof_only(lost),
  }
}

// Ordinary decoding reads `data_count` whole shards, however many it has to rebuild.
fn Code.ordinary_halves(self, lost: [Int]) -> Size {
  if lost.is_empty() { 0 } else { 2 * @data_count() }
}

// Chooses the halves that a repair fetches next, beyond those in hand, and how to make the lost
// shards from them all. A plan is the case in which nothing has been asked for yet.
//
// It tries two planners. `cheapest` weighs piggybacks against ordinary decoding, but works from
// whole helpers, so it's only given those that have refused nothing. If they aren't enough, `solve`
// works from single halves, and can add the other halves of those that have refused.
fn Code.choose_halves(
  self,
  lost: [Int],
  unavailable: [Int],
  in_hand: [Half],
  refused: [Half],
) -> Solution fails Problem {
  require in_hand.size <= 2 * @data_count()
  proved require every half in in_hand { 0 <= half.shard < @shard_count() }
  proved require every half in refused { @is_helper(half.shard, lost, unavailable) }
  proved require are_new(@layout, in_hand)
  claim never panics
  claim if succeeds and lost.is_empty() { result.halves.is_empty() }
  claim if succeeds
      and lost.size == 1
      and unavailable.is_empty()
      and in_hand.is_empty()
      and refused.is_empty() {
    planner.is_cheap(@layout, lost[0], result.halves.size)
  }

  claim if succeeds { are_new(@layout, in_hand + result.halves) }
  claim if succeeds {
    is_solved(@layout, result.recipes, in_hand + result.halves, lost)
  }

  claim if succeeds { @determines_shards(in_hand + result.halves, lost) }
  claim if succeeds {
    every index, half in result.halves {
      not in_hand.has(half) and not result.halves[..index].has(half)
    }
  }

  claim if succeeds { in_hand.size + result.halves.size <= 2 * @data_count() }
  claim if succeeds {
    every half in result.halves {
      @is_helper(half.shard, lost, unavailable) and not refused.has(half)
    }
  }

  claim if refused.is_empty() and @can_spare(lost, unavailable) { succeeds }
  claim every good: List<Half> {
    if @can_repair_from(good, lost, unavailable) and every half in good { not refused.has(half) } {
      succeeds
    }
  }

  claim every way: List<Half> {
    if succeeds and @determines_shards(way, lost) and every half in way {
      in_hand.has(half) or @is_helper(half.shard, lost, unavailable + shards_of(refused))
    } {
      every half in result.halves { not shards_of(refused).has(half.shard) }
    }
  }

  @expect_shards(lost)
  @expect_shards(unavailable)
  helpers = @helpers(lost, unavailable + shards_of(refused))
  prove if lost.size == 1 and unavailable.is_empty() and refused.is_empty() {
    planner.are_all_but(@layout, helpers, lost[0])
  }

  // The helpers that have refused come last, so they're only asked for what all the others lack.
  candidates = planner.second_halves_first(helpers) + other_halves(refused)
  prove every half: Half {
    candidates.has(half) == (@is_helper(half.shard, lost, unavailable) and not refused.has(half))
  }

  prove every good: List<Half> {
    if @can_repair_from(good, lost, unavailable) and every half in good { not refused.has(half) } {
      @determines_shards(in_hand + candidates, lost)
    }
  } by {
    planner.more_determine_shards(@layout, good, in_hand + candidates, lost)
  }

  solution = planner.cheapest(@layout, lost, helpers, in_hand)
    else planner.solve(@layout, lost, in_hand, candidates)
    else fail :too_few_shards(Mismatch { expected: @data_count(), actual: helpers.size })

  prove every half in solution.halves { 0 <= half.shard < @shard_count() }
  proof planner.new_halves_differ(@layout, in_hand, solution.halves)
  proof planner.recipes_determine_shards(@layout, solution.recipes, in_hand + solution.halves, lost)
  solution
}
