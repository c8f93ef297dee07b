import piggyback { Code, Half, Measured, Mismatch, Savings, Side }
import random
import ./ranges { DataCount, ParityCount, SeveralData }
import ./stripes { random_stripe, read_half, subsets }

// Servers that each answer a number of requests and then go down. A half that's unreadable is
// refused even by a server that's up.
type Cluster {
  shards: List<List<u8>>,
  answers_left: List<Int>,
  unreadable: List<Half> = [],
  rounds: Int = 0,
  delivered: List<Half> = [],
  refused: List<Int> = [],
  was_asked_again: Bool = false,
}

fn Cluster.new(code: Code) -> Cluster {
  Cluster { shards: random_stripe(code, 6), answers_left: List.filled(code.shard_count(), 2) }
}

fn Cluster.fetch(edit self, halves: [Half]) -> List<List<u8>?> {
  expect halves.all(half => not @delivered.has(half))
  if halves.any(half => @refused.has(half.shard)) { @was_asked_again = true }
  @rounds += 1

  var answers = List<List<u8>?>()
  for half in halves {
    if @answers_left[half.shard] == 0 or @unreadable.has(half) {
      @refused.push(half.shard)
      answers.push(none)
    } else {
      @answers_left[half.shard] -= 1
      @delivered.push(half)
      answers.push(read_half(@shards, half))
    }
  }

  answers
}

fn expect_repair(code: Code, edit cluster: Cluster, lost: [Int], unavailable: [Int]) {
  repair = code.repair(lost, unavailable, halves => cluster.fetch(halves))
  expect repair.shards == lost.map(shard => cluster.shards[shard])
  expect cluster.delivered.size <= 2 * code.data_count()
  if cluster.was_asked_again {
    expect Set.of(lost + unavailable + cluster.refused).size > code.parity_count()
  }

  expect cluster.delivered.all(half => not lost.has(half.shard) and not unavailable.has(half.shard))
  expect repair.savings
    == Savings { fetched_bytes: 3 * cluster.delivered.size, ordinary_bytes: 6 * code.data_count() }
}

test "with every helper up, a repair fetches its plan in one round" {
  code = Code(10, 4)
  var cluster = Cluster(code)
  expect_repair(code, edit cluster, [4], [])
  expect cluster.rounds == 1 and cluster.delivered == code.plan([4]).halves
}

test "when the piggyback's server is down, what did arrive is put to use" {
  code = Code(10, 4)
  var cluster = Cluster(code)
  cluster.answers_left[11] = 0
  expect_repair(code, edit cluster, [0], [])
  expect cluster.rounds == 2 and cluster.delivered.size == 16
}

test "helpers that die before or between their halves never push the total past ordinary" {
  set_time_limit(120s)
  (k, r) = each((2, 3), (4, 2), (6, 3), (10, 4))
  code = Code(k, r)
  lost = each(0..k + r)
  for dying in subsets(k + r, r - 1).filter(set => not set.has(lost)) {
    for pattern in 0..(1 << dying.size) {
      var cluster = Cluster(code)
      for index, shard in dying { cluster.answers_left[shard] = (pattern >> index) & 1 }
      expect_repair(code, edit cluster, [lost], [])
    }
  }
}

test "a half that follows its helper's refusal of the other is used, and counts" {
  code = Code(10, 4)
  var cluster = Cluster(code)
  cluster.unreadable = [Half { shard: 3, side: :second }]
  expect_repair(code, edit cluster, [4], [])

  // The first request has 3b and then 3a.
  expect cluster.refused == [3] and cluster.delivered.has(Half { shard: 3, side: :first })
  expect cluster.rounds == 2 and cluster.delivered.size == 16
}

test "helpers that refuse either half never push the total past ordinary" {
  set_time_limit(120s)
  (k, r) = each((2, 3), (4, 2), (6, 3), (10, 4))
  code = Code(k, r)
  lost = each(0..k + r)
  for faulty in subsets(k + r, r - 1).filter(set => not set.has(lost)) {
    for pattern in 0..(1 << faulty.size) {
      var cluster = Cluster(code)
      for index, shard in faulty {
        cluster.unreadable.push(Half { shard, side: Side.all[(pattern >> index) & 1] })
      }

      expect_repair(code, edit cluster, [lost], [])
    }
  }
}

test "lost, unavailable and dying shards can be mixed" (k: DataCount, r: ParityCount, seed: Int) {
  var rng = random.new(seed)
  code = Code(k, r)
  var cluster = Cluster(code)
  missing = rng.sample(List.filled_by(k + r, shard => shard), r)
  lost_end = 1 + rng.below(r)
  known_end = lost_end + rng.below(r - lost_end + 1)
  for shard in missing[known_end..] { cluster.answers_left[shard] = rng.below(2) }
  expect_repair(code, edit cluster, missing[..lost_end], missing[lost_end..known_end])
}

test "past the losses that it can spare, a repair is still right or refused" {
  code = Code(3, 2)
  lost = each(0..5)
  for unreadable in subsets(10, 10) {
    var cluster = Cluster(code)
    cluster.unreadable = unreadable.map(half => Half { shard: half / 2, side: Side.all[half % 2] })
    expect_repair(code, edit cluster, [lost], []) catch :too_few_shards(_) {
      expect Set.of(cluster.refused).size >= 2
    }
  }
}

test "a repair gives up once too many helpers are down" {
  code = Code(4, 2)
  var cluster = Cluster(code)
  cluster.answers_left[1] = 0
  cluster.answers_left[2] = 0
  expect code.repair([0], [], halves => cluster.fetch(halves)) fails :too_few_shards(Mismatch {
    expected: 4,
    actual: 3,
  })
}

test "answers of the wrong number or size are refused" {
  code = Code(1, 1)
  expect code.repair([0], [], _ => [some([1])]) fails :wrong_count(Mismatch {
    expected: 2,
    actual: 1,
  })

  expect code.repair([0], [], _ => [some([1]), some([1, 2])]) fails :unequal_halves(
    Measured { shard: 1, size: 1 },
    Measured { shard: 1, size: 2 },
  )
}

test "a helper's shard that was cut short at an odd size is refused" {
  code = Code(10, 4)
  var cluster = Cluster(code)
  cluster.shards[2].truncate(5)
  expect code.repair([4], [], halves => cluster.fetch(halves)) fails :odd_shard(Measured {
    shard: 2,
    size: 5,
  })
}

type StoredSize = Int where 0 <= it <= 13

test "a helper's shard of the wrong size is refused if it's read" (
  k: SeveralData,
  r: ParityCount,
  size: StoredSize,
  seed: Int,
) {
  var rng = random.new(seed)
  code = Code(k, r)
  var cluster = Cluster(code)
  [lost, damaged] = rng.sample(List.filled_by(k + r, shard => shard), 2) else panic("two shards")
  cluster.shards[damaged].truncate(size)
  cluster.shards[damaged].grow_to(size, 0)

  if size == 6 or code.plan([lost]).halves.all(half => half.shard != damaged) {
    expect_repair(code, edit cluster, [lost], [])
  } else if size % 2 == 0 {
    expect code.repair([lost], [], halves => cluster.fetch(halves)) fails :unequal_halves(_, _)
  } else {
    expect code.repair([lost], [], halves => cluster.fetch(halves)) fails :odd_shard(_)
  }
}

data Canceled {}

fn cancel(_halves: [Half]) -> List<List<u8>?> { fail Canceled {} }

test "a failure of the caller's own passes through" {
  expect Code(4, 2).repair([0], [], cancel) fails Canceled {}
}
