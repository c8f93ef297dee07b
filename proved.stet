// Rules that span several calls, proved of the calls as a user makes them.

import ./piggyback { Code, Half }

// Whatever was encoded, and whichever shards are down, a plan gives back exactly the lost ones.
pub fn plan_gives_back(code: Code, bytes: [u8], lost: [Int], unavailable: [Int]) -> Bool {
  claim succeeds and result

  shards = code.encode(bytes)
  plan = code.plan(lost, unavailable) catch _ { return true }
  halves = plan.halves.map(half => copy half.within(shards[half.shard]))
  prove plan.is_given(halves, shards)
  plan.rebuild(halves) == lost.map(shard => shards[shard])
}

// So does `repair`, whichever halves the servers refuse.
pub fn repair_gives_back(
  code: Code,
  bytes: [u8],
  lost: [Int],
  unavailable: [Int],
  refused: [Half],
) -> Bool {
  claim result

  shards = code.encode(bytes)
  repair = code.repair(lost, unavailable, halves => serve(shards, refused, halves)) catch _ {
    return true
  }

  prove piggyback.is_served_from(shards)
  repair.shards == lost.map(shard => shards[shard])
}

fn serve(shards: [List<u8>], refused: [Half], halves: [Half]) -> List<List<u8>?> {
  claim piggyback.are_from(shards, halves, result)

  halves.map(half => if refused.has(half) {
    none
  } else {
    some(copy half.within(shards[half.shard]))
  })
}

// Whichever shards are missing, what `decode` returns is what was encoded.
pub fn decode_gives_back(code: Code, bytes: [u8], missing: [Int]) -> Bool {
  claim result

  shards = code.encode(bytes)
  left = List.filled_by(shards.size, shard => if missing.has(shard) {
    none
  } else {
    some(shards[shard])
  })

  prove piggyback.are_left_of(left, shards)
  decoded = code.decode(left, bytes.size) catch _ { return true }
  decoded == bytes
}
