// Repairs that meet bad halves, and servers that go down. repair_rules.tests tries every case, and
// repair_sizes.tests has halves of the wrong size.

import piggyback { Code, Half, Mismatch, Savings }
import ./servers { Servers }
import ./stripes { halves_named, numbers }

test "with every helper up, a repair fetches its plan in one round" {
  code = Code(10, 4)
  var servers = Servers.random(code)
  servers.expect_repair([4])
  expect servers.log.requests.size == 1 and servers.log.sent == code.plan([4]).halves
}

test "when the piggyback's server is down, what did arrive is put to use" {
  code = Code(10, 4)
  var servers = Servers.random(code)
  servers.answers_left[11] = 0
  servers.expect_repair([0])
  expect servers.log.requests.size == 2 and servers.log.sent.size == 16
}

test "a half that follows its helper's refusal of the other is used, and counts" {
  code = Code(10, 4)
  var servers = Servers.random(code)
  servers.bad = [Half { shard: 3, side: :second }]
  servers.expect_repair([4])

  // The first request has 3b and then 3a.
  expect servers.log.refusing_shards == [3]
    and servers.log.sent.has(Half { shard: 3, side: :first })
  expect servers.log.requests.size == 2 and servers.log.sent.size == 16
}

test "two helpers with one bad half each don't stop a 4 + 2 repair" {
  var servers = Servers.counting(4, 2, 4)
  servers.bad = halves_named("1a 2b")
  repair = servers.repair([0])
  expect repair.shards == [[1, 2, 3, 4]]
  expect repair.savings == Savings { fetched_bytes: 16, ordinary_bytes: 16 }
  expect servers.log.requests[0] == halves_named("1b 2b 3b 4b 5b 1a")

  later = servers.log.requests[1..].flat_map(request => copy request)
  expect later.sorted_by(half => half.shard) == halves_named("2a 3a 4a 5a")
}

test "six helpers with one bad half each don't stop a 10 + 4 repair" {
  var servers = Servers.counting(10, 4, 4)
  servers.bad = halves_named("0b 1b 2b 3a 5a 6a")
  repair = servers.repair([4])
  expect repair.shards == [[17, 18, 19, 20]] and repair.savings.fetched_bytes <= 40
}

test "a helper that has refused is left alone while the others are enough" {
  var servers = Servers.counting(10, 4, 4)
  servers.bad = halves_named("12b")
  repair = servers.repair([4])
  expect repair.shards == [[17, 18, 19, 20]]
  expect repair.savings == Savings { fetched_bytes: 32, ordinary_bytes: 40 }
  expect servers.log.requests == [servers.code.plan([4]).halves, halves_named("11b 13b 9a 10a")]
  expect not servers.log.requests[0].has(Half { shard: 12, side: :first })
}

test "a repair that can't succeed makes no further request" {
  var servers = Servers.counting(4, 2, 4)
  servers.bad = halves_named("1b 2b")
  expect servers.repair([0]) fails :too_few_shards(_)
  expect servers.log.requests.size == 1
}

test "an unavailable shard isn't asked, even as a last resort" {
  var servers = Servers.counting(4, 2, 4)
  servers.bad = halves_named("2b")
  expect servers.repair([0], [1]) fails :too_few_shards(_)
  expect servers.log.requests.all(request => request.all(half => half.shard != 1))
}

test "a repair gives up once too many helpers are down" {
  code = Code(4, 2)
  var servers = Servers.random(code)
  servers.answers_left[1] = 0
  servers.answers_left[2] = 0
  expect servers.repair([0]) fails :too_few_shards(Mismatch { expected: 4, actual: 3 })
}

test "a repair of no shards makes one request, for nothing" {
  var servers = Servers.counting(4, 2, 20)
  outages: List<List<Int>> = [[], [0, 1, 2, 3, 4, 5]]
  shard_sizes: List<Int?> = [20, none]
  repair = servers.repair([], each(outages), each(shard_sizes))
  expect servers.log.requests == [[]] and repair.shards == []
  expect "{repair.savings}" == "0 of 0 bytes fetched, 0.0% saved"
}

test "a shard that's named twice is fetched for once, and returned twice" {
  var servers = Servers.counting(4, 2, 20)
  shard_sizes: List<Int?> = [20, none]
  repair = servers.repair([5, 0, 5], [0], each(shard_sizes))
  expect servers.log.requests == [halves_named("1a 1b 2a 2b 3a 3b 4a 4b")]
  expect repair.shards == [servers.shards[5], numbers(1, 20), servers.shards[5]]
  expect "{repair.savings}" == "80 of 80 bytes fetched, 0.0% saved"
}

test "a refusal is final, so an outage during the first request ends the repair" {
  var servers = Servers.counting(10, 4, 20)
  servers.bad = copy servers.code.plan([4]).halves
  expect servers.repair([4]) fails :too_few_shards(Mismatch { expected: 10, actual: 2 })
  expect servers.log.requests == [servers.bad]
}

test "a stripe that's rewritten between two requests gives a shard of neither version" {
  code = Code(10, 4)
  var servers = Servers.counting(10, 4, 20)
  servers.bad = halves_named("12a 12b")
  repair = code.repair([4], [], halves => {
    answers = servers.fetch(halves)
    servers.shards = code.encode(numbers(7, 206))
    answers
  }, 20)

  expect servers.log.requests.size == 2
  expect repair.shards[0][..3] == [185, 247, 246] and repair.shards[0][10..] == numbers(91, 100)
}

data Canceled {}

fn cancel(_halves: [Half]) -> List<List<u8>?> { fail Canceled {} }

test "a failure of the caller's own passes through" {
  expect Code(4, 2).repair([0], [], cancel) fails Canceled {}
}
