// Plans, and rebuilding by them. traffic.tests has what they cost.

import piggyback { Code, Mismatch }
import random
import ./ranges { DataCount, ParityCount, UpTo255 }
import ./stripes { all_shards, expect_rebuild, random_stripe, read_half, subsets }

test "a small code repairs any of its missing shards, or all of them" {
  set_time_limit(120s)
  code = Code(each(1..=6), each(1..=4))
  shards = random_stripe(code, 4)
  for missing in subsets(code.shard_count(), code.parity_count()) {
    _ = expect_rebuild(code, shards, missing, [])
    for shard in missing { _ = expect_rebuild(code, shards, [shard], missing) }
  }
}

test "a 10 + 4 code survives every loss of four shards or fewer" {
  set_time_limit(120s)
  code = Code(10, 4)
  shards = random_stripe(code, 4)
  for lost in subsets(14, 4) { _ = expect_rebuild(code, shards, lost, []) }
}

test "random losses are repaired" (k: DataCount, r: ParityCount, half_size: u8, seed: Int) {
  var rng = random.new(seed)
  code = Code(k, r)
  missing = rng.sample(all_shards(code), 1 + rng.below(r))
  lost_count = 1 + rng.below(missing.size)
  shards = random_stripe(code, 2 * Int(half_size), seed)
  _ = expect_rebuild(code, shards, missing[..lost_count], missing[lost_count..])
}

test "the widest codes survive the loss of all that they can spare" {
  set_time_limit(120s)
  (k, r) = each((255, 1), (250, 6), (128, 128), (1, 255))
  code = Code(k, r)
  _ = expect_rebuild(code, random_stripe(code, 2), List.filled_by(r, shard => shard), [])
}

test "a code of any shape survives any r losses" (k: UpTo255, most: UpTo255, seed: Int) {
  set_time_limit(120s)
  var rng = random.new(seed)
  r = min(most, 256 - k)
  code = Code(k, r)
  missing = rng.sample(all_shards(code), r)
  _ = expect_rebuild(code, random_stripe(code, 4, seed), missing[..1 + rng.below(r)], missing)
}

test "one loss too many is refused" {
  code = Code(4, 3)
  for missing in subsets(7, 4).filter(set => set.size == 4) {
    expect code.plan(missing[..1], missing[1..]) fails :too_few_shards(Mismatch {
      expected: 4,
      actual: 3,
    })
  }
}

test "shards come back in the order that they were named, repeats included" {
  code = Code(4, 3)
  _ = expect_rebuild(code, random_stripe(code, 6), [5, 0, 5], [0, 2, 2])
}

test "a shard that doesn't exist is refused" {
  shard = each(-1, 6, Int.max_value())
  expect Code(4, 2).plan([shard]) fails :no_such_shard(_)
  expect Code(4, 2).plan([0], [shard]) fails :no_such_shard(_)
}

test "a missing or truncated half is refused, and nothing is written" {
  plan = Code(1, 1).plan([0])
  var shards: List<List<u8>> = [[1]]
  expect plan.rebuild_into(["ab"], edit shards) fails :wrong_count(Mismatch {
    expected: 2,
    actual: 1,
  })

  expect plan.rebuild_into(["ab", "c"], edit shards) fails :wrong_size(Mismatch {
    expected: 2,
    actual: 1,
  })

  expect shards == [[1]]
}

test "the same window of each half gives that window of the lost halves" {
  code = Code(6, 3)
  shards = random_stripe(code, 400)
  plan = code.plan([2])
  windows = plan.halves.map(half => copy read_half(shards, half)[30..130])
  expect plan.rebuild(windows) == [shards[2][30..130] + shards[2][230..330]]
}
