import piggyback { Code, Half, Measured, Mismatch, Side }
import random
import ./ranges { DataCount, ParityCount, SeveralData }
import ./servers { Servers }
import ./stripes { all_shards, resize, subsets }

test "with every helper up, a repair fetches its plan in one round" {
  code = Code(10, 4)
  var servers = Servers.random(code)
  servers.expect_repair([4])
  expect servers.log.requests.size == 1 and servers.log.sent == code.plan([4]).halves
}

test "when the piggyback's server is down, what did arrive is put to use" {
  code = Code(10, 4)
  var servers = Servers.random(code)
  servers.answers_left[11] = 0
  servers.expect_repair([0])
  expect servers.log.requests.size == 2 and servers.log.sent.size == 16
}

test "helpers that die before or between their halves never push the total past ordinary" {
  set_time_limit(120s)
  (k, r) = each((2, 3), (4, 2), (6, 3), (10, 4))
  code = Code(k, r)
  lost = each(0..k + r)
  for dying in subsets(k + r, r - 1).filter(set => not set.has(lost)) {
    for pattern in 0..(1 << dying.size) {
      var servers = Servers.random(code)
      for index, shard in dying { servers.answers_left[shard] = (pattern >> index) & 1 }
      servers.expect_repair([lost])
    }
  }
}

test "a half that follows its helper's refusal of the other is used, and counts" {
  code = Code(10, 4)
  var servers = Servers.random(code)
  servers.bad = [Half { shard: 3, side: :second }]
  servers.expect_repair([4])

  // The first request has 3b and then 3a.
  expect servers.log.refusing_shards == [3]
    and servers.log.sent.has(Half { shard: 3, side: :first })
  expect servers.log.requests.size == 2 and servers.log.sent.size == 16
}

test "helpers that refuse either half never push the total past ordinary" {
  set_time_limit(120s)
  (k, r) = each((2, 3), (4, 2), (6, 3), (10, 4))
  code = Code(k, r)
  lost = each(0..k + r)
  for faulty in subsets(k + r, r - 1).filter(set => not set.has(lost)) {
    for pattern in 0..(1 << faulty.size) {
      var servers = Servers.random(code)
      for index, shard in faulty {
        servers.bad.push(Half { shard, side: Side.all[(pattern >> index) & 1] })
      }

      servers.expect_repair([lost])
    }
  }
}

test "lost, unavailable and dying shards can be mixed" (k: DataCount, r: ParityCount, seed: Int) {
  var rng = random.new(seed)
  code = Code(k, r)
  var servers = Servers.random(code)
  missing = rng.sample(all_shards(code), r)
  lost_end = 1 + rng.below(r)
  known_end = lost_end + rng.below(r - lost_end + 1)
  for shard in missing[known_end..] { servers.answers_left[shard] = rng.below(2) }
  servers.expect_repair(missing[..lost_end], missing[lost_end..known_end])
}

test "past the losses that it can spare, a repair is still right or refused" {
  code = Code(3, 2)
  lost = each(0..5)
  for unreadable in subsets(10, 10) {
    var servers = Servers.random(code)
    servers.bad = unreadable.map(half => Half { shard: half / 2, side: Side.all[half % 2] })
    servers.expect_repair([lost]) catch :too_few_shards(_) {
      expect Set.of(servers.log.refusing_shards).size >= 2
    }
  }
}

test "a repair gives up once too many helpers are down" {
  code = Code(4, 2)
  var servers = Servers.random(code)
  servers.answers_left[1] = 0
  servers.answers_left[2] = 0
  expect servers.repair([0]) fails :too_few_shards(Mismatch { expected: 4, actual: 3 })
}

test "answers of the wrong number or size are refused" {
  code = Code(1, 1)
  expect code.repair([0], [], _ => [some([1])]) fails :wrong_count(Mismatch {
    expected: 2,
    actual: 1,
  })

  expect code.repair([0], [], _ => [some([1]), some([1, 2])]) fails :unequal_halves(
    Measured { shard: 1, size: 1 },
    Measured { shard: 1, size: 2 },
  )
}

test "a helper's shard that was cut short at an odd size is refused" {
  code = Code(10, 4)
  var servers = Servers.random(code)
  servers.shards[2].truncate(5)
  expect servers.repair([4]) fails :odd_shard(Measured { shard: 2, size: 5 })
}

type StoredSize = Int where 0 <= it <= 13

test "a helper's shard of the wrong size is refused if it's read" (
  k: SeveralData,
  r: ParityCount,
  size: StoredSize,
  seed: Int,
) {
  var rng = random.new(seed)
  code = Code(k, r)
  var servers = Servers.random(code)
  [lost, damaged] = rng.sample(all_shards(code), 2) else panic("two shards")
  servers.shards[damaged] = resize(servers.shards[damaged], size)

  if size == 6 or code.plan([lost]).halves.all(half => half.shard != damaged) {
    servers.expect_repair([lost])
  } else if size % 2 == 0 {
    expect servers.repair([lost]) fails :unequal_halves(_, _)
  } else {
    expect servers.repair([lost]) fails :odd_shard(_)
  }
}

data Canceled {}

fn cancel(_halves: [Half]) -> List<List<u8>?> { fail Canceled {} }

test "a failure of the caller's own passes through" {
  expect Code(4, 2).repair([0], [], cancel) fails Canceled {}
}
