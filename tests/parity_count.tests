// Retiring a parity server. A stripe only works with the number of parities that encoded it.

import piggyback { Code, Repair }
import ./servers { Servers }
import ./stripes { numbers }

fn repair_shard_4(code: Code, shards: [List<u8>], unavailable: [Int]) -> Repair {
  var servers = Servers { code, shards }
  servers.repair([4], unavailable, 20)
}

test "a code with one parity fewer gives wrong bytes, as README.md warns" {
  shards = Code(10, 4).encode(numbers(1, 200))
  expect repair_shard_4(Code(10, 3), shards[..13], []).shards[0][..3] == [152, 152, 152]
}

test "the retired shard can be named as unavailable" {
  code = Code(10, 4)
  shards = code.encode(numbers(1, 200))
  expect repair_shard_4(code, shards[..13], [13]).shards == [numbers(81, 100)]
}

test "or the parities can be encoded again, with the new shape" {
  before = Code(10, 4).encode(numbers(1, 200))
  code = Code(10, 3)
  after = code.encode(numbers(1, 200))
  expect after[..11] == before[..11] and after[11] != before[11] and after[12] != before[12]

  repair = repair_shard_4(code, after, [])
  expect repair.shards == [numbers(81, 100)]
  expect "{repair.savings}" == "140 of 200 bytes fetched, 30.0% saved"
}
