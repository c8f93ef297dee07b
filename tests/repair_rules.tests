// Holds repairs to the rules, for all the faults of small codes and for samples of larger ones.

import piggyback { Code, Half, Side }
import random
import ./ranges { DataCount, ModelDataCount, ModelParityCount, ParityCount }
import ./servers { Servers }
import ./stripes { Oracle, all_halves, all_shards, subsets }

// Runs a repair, and holds its outcome and each of its requests to the slow model. The bad halves
// are refused. If there's a `wrong_size`, they're sent at that, and the repair has the shard size.
fn expect_rules(
  code: Code,
  oracle: Oracle,
  lost: [Int],
  unavailable: [Int],
  bad: [Half],
  wrong_size: Size? = none,
) {
  var servers = Servers.random(code), shard_size: Int? = none
  if wrong_size is some(size) {
    servers.resized = Map.of(bad, half => (half, size))
    shard_size = 6
  } else {
    servers.bad = copy bad
  }

  allowed = all_halves(code).filter(half => not (lost + unavailable).has(half.shard))
  if oracle.determines_shards(allowed.filter(half => not bad.has(half)), lost) {
    repair = servers.repair(lost, unavailable, shard_size)
    expect repair.shards == lost.map(shard => servers.shards[shard])
    expect repair.savings.fetched_bytes
      == 3 * servers.log.requests.sum(request => request.count(half => not bad.has(half)))
  } else {
    expect servers.repair(lost, unavailable, shard_size) fails :too_few_shards(_)
  }

  var arrived = List<Half>(), refused = List<Half>()
  for request in servers.log.requests {
    unasked = allowed.filter(half => not arrived.has(half) and not refused.has(half))
    expect request.all(half => unasked.has(half)) and Set.of(request).size == request.size
    expect arrived.size + request.size <= 2 * code.data_count()
    expect oracle.determines_shards(arrived + request, lost)

    // It only goes back to a helper if it can't do without that one.
    doubtful = unasked.filter(half => refused.any(other => other.shard == half.shard))
    for needed in request.filter(half => doubtful.has(half)) {
      others =
        unasked.filter(half => half != needed and (request.has(half) or not doubtful.has(half)))
      expect not oracle.determines_shards(arrived + others, lost)
    }

    for half in request {
      if bad.has(half) { refused.push(half) } else { arrived.push(half) }
    }
  }
}

test "whichever halves of a small code are bad, a repair keeps the rules" {
  set_time_limit(120s)
  (k, r) = each((1, 3), (2, 3), (3, 2), (4, 2))
  code = Code(k, r)
  oracle = Oracle(code)
  lost = each(0..k + r)
  others = all_halves(code).filter(half => half.shard != lost)
  for picks in subsets(others.size, others.size) {
    expect_rules(code, oracle, [lost], [], picks.map(at => others[at]))
  }
}

// Takes some shards down at random, and then tries more and more bad halves among the others.
pub fn expect_rules_in_a_sample(code: Code, seed: Int, wrong_size: Size? = none) {
  var rng = random.new(seed)
  r = code.parity_count()
  missing = rng.sample(all_shards(code), 1 + rng.below(r))
  lost_count = 1 + rng.below(missing.size)
  others = all_halves(code).filter(half => not missing.has(half.shard))

  // The counts run from none to one more than can be spared.
  oracle = Oracle(code)
  for count in 0..=2 * (r - missing.size) + 1 {
    bad = rng.sample(others, count)
    expect_rules(code, oracle, missing[..lost_count], missing[lost_count..], bad, wrong_size)
  }
}

test "bad halves can be mixed with lost and unavailable shards" (
  k: ModelDataCount,
  r: ModelParityCount,
  seed: Int,
) {
  set_time_limit(120s)
  expect_rules_in_a_sample(Code(k, r), seed)
}

test "helpers that die before or between their halves never push the total past ordinary" {
  set_time_limit(120s)
  (k, r) = each((2, 3), (4, 2), (6, 3), (10, 4))
  code = Code(k, r)
  lost = each(0..k + r)
  for dying in subsets(k + r, r - 1).filter(set => not set.has(lost)) {
    for pattern in 0..(1 << dying.size) {
      var servers = Servers.random(code)
      for index, shard in dying { servers.answers_left[shard] = (pattern >> index) & 1 }
      servers.expect_repair([lost])
    }
  }
}

test "helpers that refuse either half never push the total past ordinary" {
  set_time_limit(120s)
  (k, r) = each((2, 3), (4, 2), (6, 3), (10, 4))
  code = Code(k, r)
  lost = each(0..k + r)
  for faulty in subsets(k + r, r - 1).filter(set => not set.has(lost)) {
    for pattern in 0..(1 << faulty.size) {
      var servers = Servers.random(code)
      for index, shard in faulty {
        servers.bad.push(Half { shard, side: Side.all[(pattern >> index) & 1] })
      }

      servers.expect_repair([lost])
    }
  }
}

test "lost, unavailable and dying shards can be mixed" (k: DataCount, r: ParityCount, seed: Int) {
  var rng = random.new(seed)
  code = Code(k, r)
  var servers = Servers.random(code)
  missing = rng.sample(all_shards(code), r)
  lost_end = 1 + rng.below(r)
  known_end = lost_end + rng.below(r - lost_end + 1)
  for shard in missing[known_end..] { servers.answers_left[shard] = rng.below(2) }
  servers.expect_repair(missing[..lost_end], missing[lost_end..known_end])
}

test "past the losses that it can spare, a repair is still right or refused" {
  code = Code(3, 2)
  lost = each(0..5)
  for unreadable in subsets(10, 10) {
    var servers = Servers.random(code)
    servers.bad = unreadable.map(half => Half { shard: half / 2, side: Side.all[half % 2] })
    servers.expect_repair([lost]) catch :too_few_shards(_) {
      expect Set.of(servers.log.refusing_shards).size >= 2
    }
  }
}
