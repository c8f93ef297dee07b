// Repairs that are told the shard size. 1a is the first half of shard 1, and 2b the second of 2.

import piggyback { Code, Half, Measured, Repair }
import ./stripes { halves_named, numbers, read_half, resize }

// Servers that cut whatever is left of a shard into two equal halves, and record the requests.
type Servers {
  code: Code,
  shards: List<List<u8>>,
  resized: Map<Half, Size> = Map(),
  requests: List<List<Half>> = [],
}

// They hold the bytes from 1 to `last`.
fn Servers.new(k: Int, r: Int, last: Int) -> Servers {
  code = Code(k, r)
  Servers { shards: code.encode(numbers(1, last)), code }
}

fn Servers.fetch(edit self, halves: [Half]) -> List<List<u8>?> {
  @requests.push(copy halves)
  halves.map(half => {
    bytes = read_half(@shards, half)
    some(resize(bytes, @resized.get(half) else bytes.size))
  })
}

fn Servers.repair(edit self, lost: Int, shard_size: Int?) -> Repair {
  code = copy @code
  code.repair([lost], [], halves => @fetch(halves), shard_size)
}

test "a lone helper that was cut short is passed over" {
  var servers = Servers(1, 2, 8)
  servers.shards[1].truncate(4)
  repair = servers.repair(0, 8)
  expect repair.shards == [numbers(1, 8)]
  expect "{repair.savings}" == "8 of 8 bytes fetched, 0.0% saved"
  expect servers.requests == [halves_named("1a 1b"), halves_named("2a 2b")]
}

test "with no size, that isn't noticed" {
  var servers = Servers(1, 2, 8)
  servers.shards[1].truncate(4)
  expect servers.repair(0, none).shards == [numbers(1, 4)]
}

test "helpers that were all cut short alike are too few" {
  var servers = Servers(4, 2, 80)
  for edit shard in servers.shards { shard.truncate(16) }
  expect servers.repair(0, 20) fails :too_few_shards(_)
  expect servers.requests.size == 1
}

test "zero is a size like any other" {
  var servers = Servers(4, 2, 80)
  expect servers.repair(0, 0) fails :too_few_shards(_)
  expect servers.requests.size == 1

  var empty = Servers(4, 2, 0)
  expect empty.repair(0, 0).shards == [[]]
}

test "intact helpers cost what the plan does" {
  var servers = Servers(10, 4, 200)
  repair = servers.repair(4, 20)
  expect repair.shards == [numbers(81, 100)]
  expect "{repair.savings}" == "130 of 200 bytes fetched, 35.0% saved"
}

test "a half of the wrong size is a refusal, and doesn't count as fetched" {
  var servers = Servers(10, 4, 200)
  servers.resized[Half { shard: 12, side: :second }] = each(0, 9, 11)
  repair = servers.repair(4, 20)
  expect repair.shards == [numbers(81, 100)]
  expect "{repair.savings}" == "160 of 200 bytes fetched, 20.0% saved"
  expect servers.requests == [servers.code.plan([4]).halves, halves_named("11b 13b 9a 10a")]
}

test "the fetcher's own failure still ends the repair" {
  var servers = Servers(4, 2, 80)
  servers.shards[2].truncate(17)
  expect servers.repair(0, 20) fails :odd_shard(Measured { shard: 2, size: 17 })
}

test "so does the wrong number of answers, whatever their sizes" {
  expect Code(1, 1).repair([0], [], _ => [some([1]), some([2]), some([])], 2) fails :wrong_count(_)
}
