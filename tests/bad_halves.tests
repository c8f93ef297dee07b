// Repairs in which single halves fail their checksums.

import piggyback { Code, Half, Repair, Savings }
import ./stripes { counting_stripe, halves_named, read_half }

// Servers that refuse some halves, and keep a record of the requests.
type Servers { shards: List<List<u8>>, bad: List<Half>, requests: List<List<Half>> = [] }

fn Servers.fetch(edit self, halves: [Half]) -> List<List<u8>?> {
  @requests.push(copy halves)
  halves.map(half => if @bad.has(half) { none } else { some(read_half(@shards, half)) })
}

fn Servers.repair(edit self, code: Code, lost: [Int], unavailable: [Int] = []) -> Repair {
  code.repair(lost, unavailable, halves => @fetch(halves))
}

test "two helpers with one bad half each don't stop a 4 + 2 repair" {
  code = Code(4, 2)
  var servers = Servers { shards: counting_stripe(code), bad: halves_named("1a 2b") }
  repair = servers.repair(code, [0])
  expect repair.shards == [[1, 2, 3, 4]]
  expect repair.savings == Savings { fetched_bytes: 16, ordinary_bytes: 16 }
  expect servers.requests[0] == halves_named("1b 2b 3b 4b 5b 1a")

  later = servers.requests[1..].flat_map(request => copy request)
  expect later.sorted_by(half => half.shard) == halves_named("2a 3a 4a 5a")
}

test "six helpers with one bad half each don't stop a 10 + 4 repair" {
  code = Code(10, 4)
  var servers = Servers { shards: counting_stripe(code), bad: halves_named("0b 1b 2b 3a 5a 6a") }
  repair = servers.repair(code, [4])
  expect repair.shards == [[17, 18, 19, 20]] and repair.savings.fetched_bytes <= 40
}
