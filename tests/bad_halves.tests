// Repairs in which single halves fail their checksums, or are the wrong size.

import piggyback { Code, Half, Savings }
import random
import ./ranges { ModelDataCount, ModelParityCount, WrongSize }
import ./servers { Servers }
import ./stripes { Oracle, all_halves, all_shards, halves_named, subsets }

test "two helpers with one bad half each don't stop a 4 + 2 repair" {
  var servers = Servers.counting(4, 2, 4)
  servers.bad = halves_named("1a 2b")
  repair = servers.repair([0])
  expect repair.shards == [[1, 2, 3, 4]]
  expect repair.savings == Savings { fetched_bytes: 16, ordinary_bytes: 16 }
  expect servers.log.requests[0] == halves_named("1b 2b 3b 4b 5b 1a")

  later = servers.log.requests[1..].flat_map(request => copy request)
  expect later.sorted_by(half => half.shard) == halves_named("2a 3a 4a 5a")
}

test "six helpers with one bad half each don't stop a 10 + 4 repair" {
  var servers = Servers.counting(10, 4, 4)
  servers.bad = halves_named("0b 1b 2b 3a 5a 6a")
  repair = servers.repair([4])
  expect repair.shards == [[17, 18, 19, 20]] and repair.savings.fetched_bytes <= 40
}

test "a helper that has refused is left alone while the others are enough" {
  var servers = Servers.counting(10, 4, 4)
  servers.bad = halves_named("12b")
  repair = servers.repair([4])
  expect repair.shards == [[17, 18, 19, 20]]
  expect repair.savings == Savings { fetched_bytes: 32, ordinary_bytes: 40 }
  expect servers.log.requests == [servers.code.plan([4]).halves, halves_named("11b 13b 9a 10a")]
  expect not servers.log.requests[0].has(Half { shard: 12, side: :first })
}

test "a repair that can't succeed makes no further request" {
  var servers = Servers.counting(4, 2, 4)
  servers.bad = halves_named("1b 2b")
  expect servers.repair([0]) fails :too_few_shards(_)
  expect servers.log.requests.size == 1
}

test "an unavailable shard isn't asked, even as a last resort" {
  var servers = Servers.counting(4, 2, 4)
  servers.bad = halves_named("2b")
  expect servers.repair([0], [1]) fails :too_few_shards(_)
  expect servers.log.requests.all(request => request.all(half => half.shard != 1))
}

// Runs a repair, and holds its outcome and each of its requests to the slow model. The bad halves
// are refused. If there's a `wrong_size`, they're sent at that, and the repair has the shard size.
fn expect_rules(
  code: Code,
  oracle: Oracle,
  lost: [Int],
  unavailable: [Int],
  bad: [Half],
  wrong_size: Size? = none,
) {
  var servers = Servers.random(code), shard_size: Int? = none
  if wrong_size is some(size) {
    servers.resized = Map.of(bad, half => (half, size))
    shard_size = 6
  } else {
    servers.bad = copy bad
  }

  allowed = all_halves(code).filter(half => not (lost + unavailable).has(half.shard))
  if oracle.determine(allowed.filter(half => not bad.has(half)), lost) {
    repair = servers.repair(lost, unavailable, shard_size)
    expect repair.shards == lost.map(shard => servers.shards[shard])
    expect repair.savings.fetched_bytes
      == 3 * servers.log.requests.sum(request => request.count(half => not bad.has(half)))
  } else {
    expect servers.repair(lost, unavailable, shard_size) fails :too_few_shards(_)
  }

  var arrived = List<Half>(), refused = List<Half>()
  for request in servers.log.requests {
    unasked = allowed.filter(half => not arrived.has(half) and not refused.has(half))
    expect request.all(half => unasked.has(half)) and Set.of(request).size == request.size
    expect arrived.size + request.size <= 2 * code.data_count()
    expect oracle.determine(arrived + request, lost)

    // It only goes back to a helper if it can't do without that one.
    doubtful = unasked.filter(half => refused.any(other => other.shard == half.shard))
    for needed in request.filter(half => doubtful.has(half)) {
      others =
        unasked.filter(half => half != needed and (request.has(half) or not doubtful.has(half)))
      expect not oracle.determine(arrived + others, lost)
    }

    for half in request {
      if bad.has(half) { refused.push(half) } else { arrived.push(half) }
    }
  }
}

test "whichever halves of a small code are bad, a repair keeps the rules" {
  set_time_limit(120s)
  (k, r) = each((1, 3), (2, 3), (3, 2), (4, 2))
  code = Code(k, r)
  oracle = Oracle(code)
  lost = each(0..k + r)
  others = all_halves(code).filter(half => half.shard != lost)
  for picks in subsets(others.size, others.size) {
    expect_rules(code, oracle, [lost], [], picks.map(at => others[at]))
  }
}

test "bad halves can be mixed with lost and unavailable shards" (
  k: ModelDataCount,
  r: ModelParityCount,
  wrong_size: WrongSize,
  seed: Int,
) {
  set_time_limit(120s)
  var rng = random.new(seed)
  code = Code(k, r)
  missing = rng.sample(all_shards(code), 1 + rng.below(r))
  lost_count = 1 + rng.below(missing.size)
  others = all_halves(code).filter(half => not missing.has(half.shard))

  // The counts run from none to one more than can be spared.
  oracle = Oracle(code)
  for count in 0..=2 * (r - missing.size) + 1 {
    bad = rng.sample(others, count)
    expect_rules(code, oracle, missing[..lost_count], missing[lost_count..], bad)
    expect_rules(code, oracle, missing[..lost_count], missing[lost_count..], bad, wrong_size)
  }
}
