// Repairs that are told the shard size. 1a is the first half of shard 1, and 2b the second of 2.

import piggyback { Code, Half, Measured }
import ./servers { Servers }
import ./stripes { halves_named, numbers }

test "a lone helper that was cut short is passed over" {
  var servers = Servers.counting(1, 2, 8)
  servers.shards[1].truncate(4)
  repair = servers.repair([0], shard_size: 8)
  expect repair.shards == [numbers(1, 8)]
  expect "{repair.savings}" == "8 of 8 bytes fetched, 0.0% saved"
  expect servers.log.requests == [halves_named("1a 1b"), halves_named("2a 2b")]
}

test "with no size, that isn't noticed" {
  var servers = Servers.counting(1, 2, 8)
  servers.shards[1].truncate(4)
  expect servers.repair([0]).shards == [numbers(1, 4)]
}

test "helpers that were all cut short alike are too few" {
  var servers = Servers.counting(4, 2, 20)
  for edit shard in servers.shards { shard.truncate(16) }
  expect servers.repair([0], shard_size: 20) fails :too_few_shards(_)
  expect servers.log.requests.size == 1
}

test "zero is a size like any other" {
  var servers = Servers.counting(4, 2, 20)
  expect servers.repair([0], shard_size: 0) fails :too_few_shards(_)
  expect servers.log.requests.size == 1

  var empty = Servers.counting(4, 2, 0)
  expect empty.repair([0], shard_size: 0).shards == [[]]
}

test "intact helpers cost what the plan does" {
  var servers = Servers.counting(10, 4, 20)
  repair = servers.repair([4], shard_size: 20)
  expect repair.shards == [numbers(81, 100)]
  expect "{repair.savings}" == "130 of 200 bytes fetched, 35.0% saved"
}

test "a half of the wrong size is a refusal, and doesn't count as fetched" {
  var servers = Servers.counting(10, 4, 20)
  servers.resized[Half { shard: 12, side: :second }] = each(0, 9, 11)
  repair = servers.repair([4], shard_size: 20)
  expect repair.shards == [numbers(81, 100)]
  expect "{repair.savings}" == "160 of 200 bytes fetched, 20.0% saved"
  expect servers.log.requests == [servers.code.plan([4]).halves, halves_named("11b 13b 9a 10a")]
}

test "the fetcher's own failure still ends the repair" {
  var servers = Servers.counting(4, 2, 20)
  servers.shards[2].truncate(17)
  expect servers.repair([0], shard_size: 20) fails :odd_shard(Measured { shard: 2, size: 17 })
}

test "so does the wrong number of answers, whatever their sizes" {
  expect Code(1, 1).repair([0], [], _ => [some([1]), some([2]), some([])], 2) fails :wrong_count(_)
}
