import piggyback { Code, Half, Mismatch, Plan }
import random
import ./ranges { DataCount, ParityCount }
import ./stripes {
  all_shards, counting_stripe, expect_rebuild, halves_named, halves_of, numbers, random_stripe,
  read_half, subsets,
}

// The plan for shard 4 of a 10 + 4 code, if every server can send a half.
const usual_13 = "0b 1b 2b 3b 5b 6b 7b 8b 9b 10b 12b 3a 5a"

// The plan's halves of the stripe of the bytes 1, 2, 3 and so on, with 20 in each shard.
fn fetch(code: Code, plan: Plan) -> List<List<u8>> {
  shards = counting_stripe(code, 20)
  plan.halves.map(half => read_half(shards, half))
}

fn in_order(halves: [Half]) -> List<Half> { halves.sorted_by(half => (half.shard, Int(half.side))) }

test "a named shard's other half is listed, counted and expected" {
  code = Code(10, 4)
  plan = code.plan([4], whole_only: [7])
  expect in_order(plan.halves) == in_order(halves_named("{usual_13} 7a"))
  expect "{plan.savings(20)}" == "140 of 200 bytes fetched, 30.0% saved"

  halves = fetch(code, plan)
  expect plan.rebuild(halves) == [numbers(81, 100)]
  expect plan.rebuild(halves[..13]) fails :wrong_count(Mismatch { expected: 14, actual: 13 })
}

test "data and parities can be named, and more than once" {
  code = Code(10, 4)
  plan = code.plan([4], whole_only: [12, 0, 10, 12])
  expect in_order(plan.halves) == in_order(halves_named("{usual_13} 0a 10a 12a"))
  expect plan.rebuild(fetch(code, plan)) == [numbers(81, 100)]
  expect "{plan.savings(20)}" == "160 of 200 bytes fetched, 20.0% saved"
}

test "naming shards that are read in full, or not at all, changes nothing" {
  expect Code(10, 4).plan([4], whole_only: [3, 5, 11, 13]).halves == halves_named(usual_13)
}

test "the parity that carries the piggyback can be named" {
  code = Code(4, 2)
  plan = code.plan([0], whole_only: [5])
  expect in_order(plan.halves) == halves_named("1a 1b 2b 3b 4b 5a 5b")
  expect plan.rebuild(fetch(code, plan)) == [numbers(1, 20)]
  expect "{plan.savings(20)}" == "70 of 80 bytes fetched, 12.5% saved"
}

test "the halves that are added come last, in the order of the usual plan" {
  expect Code(4, 2).plan([0], whole_only: [5]).halves == halves_named("1b 2b 3b 4b 5b 1a 5a")
  expect Code(10, 4).plan([4], whole_only: [12, 7]).halves == halves_named("{usual_13} 7a 12a")
}

test "a plan that goes around a helper keeps its saving" {
  code = Code(10, 4)
  plan = code.plan([4], [12], [0])
  expect code.plan([4], [12]).halves.size == 16 and plan.halves.size <= 17
  expect plan.rebuild(fetch(code, plan)) == [numbers(81, 100)]
}

fn outcome(lost: [Int], unavailable: [Int], whole_only: [Int]) -> Text {
  plan = Code(10, 4).plan(lost, unavailable, whole_only) catch problem { return "{problem}" }
  "{plan.halves.size} halves"
}

test outcome {
  [4], [], [14]           => "there's no shard 14"
  [4], [], [-1]           => "there's no shard -1"
  [], [], [14]            => "there's no shard 14"
  [4], [0, 1, 2, 3], [14] => "there's no shard 14"
  [16], [15], [14]        => "there's no shard 16"
  [4], [15], [14]         => "there's no shard 15"
  [4], [0, 1, 2, 3], [7]  => "needs 10 shards, but has only 9"
  [], [], [7]             => "0 halves"
  [4], [13], [4, 13]      => "13 halves"
}

test "once the piggybacks save nothing, the lowest shards are read whole" {
  code = Code(10, 4)
  split = [0, 1, 2, 6, 7, 8, 9, 10, 12]
  expect code.plan([4], whole_only: split[..6]).halves.size == 19

  // With the usual 13, these would come to 20, 21 and 22 halves.
  plan = code.plan([4], whole_only: split[..each(7, 8, 9)])
  expect in_order(plan.halves) == halves_of([0, 1, 2, 3, 5, 6, 7, 8, 9, 10])
  expect plan.rebuild(fetch(code, plan)) == [numbers(81, 100)]
  expect "{plan.savings(20)}" == "200 of 200 bytes fetched, 0.0% saved"
}

// Checks the rules for named shards, on top of those for every plan.
fn expect_rules(code: Code, shards: [List<u8>], lost: [Int], unavailable: [Int], named: [Int]) {
  usual = code.plan(lost, unavailable).halves
  halves = expect_rebuild(code, shards, lost, unavailable, named).halves
  expect named.all(shard => halves.count(half => half.shard == shard) is 0 | 2)
  expect Set.of(halves).size == halves.size

  split_count = Set.of(named).count(shard => usual.count(half => half.shard == shard) == 1)
  expect halves.size <= usual.size + split_count
  if split_count == 0 { expect halves == usual }

  if halves.size == 2 * code.data_count() {
    helpers = all_shards(code).filter(shard => not lost.has(shard) and not unavailable.has(shard))
    expect in_order(halves) == halves_of(helpers[..code.data_count()])
  }
}

test "small codes keep the rules, whichever shards are down and whichever are named" {
  set_time_limit(120s)
  (k, r) = each((1, 2), (2, 2), (3, 1), (4, 2), (4, 3))
  code = Code(k, r)
  shards = random_stripe(code, 4)
  for missing in subsets(k + r, r) {
    for named in subsets(k + r, k + r) {
      expect_rules(code, shards, missing, [], named)
      for shard in missing { expect_rules(code, shards, [shard], missing, named) }
    }
  }
}

test "random plans keep the rules" (k: DataCount, r: ParityCount, half_size: u8, seed: Int) {
  var rng = random.new(seed)
  code = Code(k, r)
  missing = rng.sample(all_shards(code), 1 + rng.below(1 + rng.below(r)))
  lost = missing[..1 + rng.below(missing.size)]
  named = rng.sample(all_shards(code), rng.below(k + r + 1))
  expect_rules(code, random_stripe(code, 2 * Int(half_size), seed), lost, missing, named)
  expect code.plan(lost, missing, named.reversed() + named).halves
    == code.plan(lost, missing, named).halves
}

test "the widest codes keep the rules" {
  set_time_limit(120s)
  (k, r) = each((255, 1), (250, 6), (128, 128), (1, 255))
  code = Code(k, r)
  expect_rules(code, random_stripe(code, 2), [0], [], all_shards(code)[..each(100, 256)])
}
