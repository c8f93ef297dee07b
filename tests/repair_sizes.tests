// All that a repair does with a shard or a half of the wrong size.

import piggyback { Code, Half, Measured, Mismatch, Problem, Side }
import random
import ./ranges {
  ModelDataCount, ModelParityCount, ParityCount, SeveralData, SeveralParities, WrongSize,
}
import ./repair_rules { expect_rules_in_a_sample }
import ./servers { Servers }
import ./stripes { all_shards, halves_named, numbers, read_half, resize, sizes_out_of_range }

// A repair that's told the shard size takes a half of any other size as a refusal.

test "a lone helper that was cut short is passed over" {
  var servers = Servers.counting(1, 2, 8)
  servers.shards[1].truncate(4)
  repair = servers.repair([0], shard_size: 8)
  expect repair.shards == [numbers(1, 8)]
  expect "{repair.savings}" == "8 of 8 bytes fetched, 0.0% saved"
  expect servers.log.requests == [halves_named("1a 1b"), halves_named("2a 2b")]
}

test "helpers that were all cut short alike are too few" {
  var servers = Servers.counting(4, 2, 20)
  for edit shard in servers.shards { shard.truncate(16) }
  expect servers.repair([0], shard_size: 20) fails :too_few_shards(_)
  expect servers.log.requests.size == 1
}

test "zero is a size like any other" {
  var servers = Servers.counting(4, 2, 20)
  expect servers.repair([0], shard_size: 0) fails :too_few_shards(_)
  expect servers.log.requests.size == 1

  var empty = Servers.counting(4, 2, 0)
  expect empty.repair([0], shard_size: 0).shards == [[]]
}

test "intact helpers cost what the plan does" {
  var servers = Servers.counting(10, 4, 20)
  repair = servers.repair([4], shard_size: 20)
  expect repair.shards == [numbers(81, 100)]
  expect "{repair.savings}" == "130 of 200 bytes fetched, 35.0% saved"
}

test "a half of the wrong size is a refusal, and doesn't count as fetched" {
  var servers = Servers.counting(10, 4, 20)
  servers.resized[Half { shard: 12, side: :second }] = each(0, 9, 11)
  repair = servers.repair([4], shard_size: 20)
  expect repair.shards == [numbers(81, 100)]
  expect "{repair.savings}" == "160 of 200 bytes fetched, 20.0% saved"
  expect servers.log.requests == [servers.code.plan([4]).halves, halves_named("11b 13b 9a 10a")]
}

test "halves of the wrong size can be mixed with lost and unavailable shards" (
  k: ModelDataCount,
  r: ModelParityCount,
  wrong_size: WrongSize,
  seed: Int,
) {
  set_time_limit(120s)
  expect_rules_in_a_sample(Code(k, r), seed, wrong_size)
}

test "the fetcher's own failure still ends the repair" {
  var servers = Servers.counting(4, 2, 20)
  servers.shards[2].truncate(17)
  expect servers.repair([0], shard_size: 20) fails :odd_shard(Measured { shard: 2, size: 17 })
}

test "so does the wrong number of answers, whatever their sizes" {
  expect Code(1, 1).repair([0], [], _ => [some([1]), some([2]), some([])], 2) fails :wrong_count(_)
}

fn no_request(_halves: [Half]) -> List<List<u8>?> { panic("nothing should be asked for") }

test "a repair fails on a bad shard size, before any other check or any request" {
  code = Code(4, 2)
  size = each(sizes_out_of_range())
  losses: List<List<Int>> = [[0], [], [6], [0, 1, 2]]
  lost = each(losses)
  expect code.repair(lost, [], no_request, size) fails :bad_shard_size(size)
  expect code.repair(lost, [], no_request, 21) fails :odd_shard_size(21)
}

// One that isn't told can only compare the halves that it gets.

test "with no size, a lone helper that was cut short isn't noticed" {
  var servers = Servers.counting(1, 2, 8)
  servers.shards[1].truncate(4)
  expect servers.repair([0]).shards == [numbers(1, 4)]
}

test "answers of the wrong number or size are refused" {
  code = Code(1, 1)
  expect code.repair([0], [], _ => [some([1])]) fails :wrong_count(Mismatch {
    expected: 2,
    actual: 1,
  })

  expect code.repair([0], [], _ => [some([1]), some([1, 2])]) fails :unequal_halves(
    Measured { shard: 1, size: 1 },
    Measured { shard: 1, size: 2 },
  )
}

test "a helper's shard that was cut short at an odd size is refused" {
  code = Code(10, 4)
  var servers = Servers.random(code)
  servers.shards[2].truncate(5)
  expect servers.repair([4]) fails :odd_shard(Measured { shard: 2, size: 5 })
}

type StoredSize = Int where 0 <= it <= 13

test "a helper's shard of the wrong size is refused if it's read" (
  k: SeveralData,
  r: ParityCount,
  size: StoredSize,
  seed: Int,
) {
  var rng = random.new(seed)
  code = Code(k, r)
  var servers = Servers.random(code)
  [lost, damaged] = rng.sample(all_shards(code), 2) else panic("two shards")
  servers.shards[damaged] = resize(servers.shards[damaged], size)

  if size == 6 or code.plan([lost]).halves.all(half => half.shard != damaged) {
    servers.expect_repair([lost])
  } else if size % 2 == 0 {
    expect servers.repair([lost]) fails :unequal_halves(_, _)
  } else {
    expect servers.repair([lost]) fails :odd_shard(_)
  }
}

fn with_shard_2_cut(size: Size) -> Servers {
  var servers = Servers.counting(4, 2, 4)
  servers.shards[2].truncate(size)
  servers
}

fn problem_when_cut(size: Size) -> Problem {
  var servers = with_shard_2_cut(size)
  _ = servers.repair([0]) catch problem { return problem }
  panic("the repair didn't notice")
}

test problem_when_cut {
  2 => :unequal_halves(Measured { shard: 1, size: 2 }, Measured { shard: 2, size: 1 })
  3 => :odd_shard(Measured { shard: 2, size: 3 })
}

fn message_when_cut(size: Size) -> Text { "{problem_when_cut(size)}" }

test message_when_cut {
  2 => "a half of shard 1 has 2 bytes, but a half of shard 2 has 1"
  3 => "shard 2 has 3 bytes, and can't be cut into equal halves"
}

test "a fetch that knows the shard size gets around a helper that was cut short" {
  shards = with_shard_2_cut(each(2, 3)).shards
  repair = Code(4, 2).repair([0], [], wanted => wanted.map(half => {
    if shards[half.shard].size == 4 { some(read_half(shards, half)) } else { none }
  }))

  expect repair.shards == [[1, 2, 3, 4]]
}

// One half may be wrong by itself, as when a file that was cut short is read by ranges.
test "whichever half is the wrong size, the failure names its shard and another" (
  k: SeveralData,
  r: SeveralParities,
  size: WrongSize,
  seed: Int,
) {
  var rng = random.new(seed)
  code = Code(k, r)
  var servers = Servers.random(code)
  lost = rng.below(k + r)

  // A refusal makes the order of the halves that arrive differ from any plan's.
  servers.bad = rng.sample(code.plan([lost]).halves, rng.below(2))
  _ = servers.repair([lost])
  arrived = copy servers.log.sent

  for wrong in arrived {
    servers.resized = Map.of([wrong], half => (half, Size(size)))
    _ = servers.repair([lost]) catch problem {
      text = "{problem}"
      expect text.contains("shard {wrong.shard} has {size}")
      expect arrived.any(
        half => half.shard != wrong.shard and text.contains("shard {half.shard} has 3")
      )
      continue
    }

    panic("the repair didn't notice")
  }
}

test "whichever shard's size is odd, the failure names it" (shard: u8, half_size: u8, side: Side) {
  size = 2 * Int(half_size) + 1
  _ = Half { shard, side }.within(List.filled(size, u8(0))) catch problem {
    expect "{problem}".contains("shard {shard} has {size}")
    return
  }

  panic("it has no halves")
}
