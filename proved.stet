// Rules that span several calls, proved of the calls as a user makes them.

import ./piggyback { Code, Half, Problem, Side }

// Whatever was encoded, a plan gives back exactly the lost shards, if `data_count` others are left.
pub fn plan_gives_back(code: Code, bytes: [u8], lost: [Int], unavailable: [Int]) -> Bool
    fails Problem {
  claim if succeeds { result }
  claim if code.can_spare(lost, unavailable) { succeeds }
  claim never panics
  claim terminates

  shards = code.encode(bytes)
  plan = code.plan(lost, unavailable)
  halves = plan.halves.map(half => copy half.within(shards[half.shard]))
  prove plan.is_given(halves, shards)
  plan.rebuild(halves) == lost.map(shard => shards[shard])
}

// So does `repair`, whichever halves the servers refuse, if `data_count` first halves and as
// many second ones can be had.
pub fn repair_gives_back(
  code: Code,
  bytes: [u8],
  lost: [Int],
  unavailable: [Int],
  refused: [Half],
) -> Bool fails Problem {
  claim if succeeds { result }
  claim if code.can_spare(lost, unavailable + shards_of(refused)) { succeeds }
  claim if code.has_shards(lost + unavailable)
      and good_count(code, lost + unavailable, refused, :first) >= code.data_count()
      and good_count(code, lost + unavailable, refused, :second) >= code.data_count() {
    succeeds
  }

  claim never panics
  claim terminates

  shards = code.encode(bytes)
  repair = code.repair(lost, unavailable, halves => serve(shards, refused, halves)) catch problem {
    prove piggyback.is_served_from(shards) and piggyback.only_refuses(shards_of(refused))
    fail problem
  }

  prove piggyback.is_served_from(shards)
  repair.shards == lost.map(shard => shards[shard])
}

spec fn shards_of(halves: [Half]) -> [Int] { halves.map(half => half.shard) }

// How many halves on one side are neither bad nor part of a shard that's down.
spec fn good_count(code: Code, down: [Int], bad: [Half], side: Side) -> Int {
  range_list(0, code.shard_count())
    .count(shard => { not down.has(shard) and not bad.has(Half { shard, side }) })
}

fn serve(shards: [List<u8>], refused: [Half], halves: [Half]) -> List<List<u8>?> fails Problem {
  claim if shards.all(shard => shard.size % 2 == 0) { succeeds }
  claim if succeeds { piggyback.are_from(shards, halves, result) }
  claim if succeeds { piggyback.refuse_only(shards_of(refused), halves, result) }

  halves.map(half => {
    if refused.has(half) { none } else { some(copy half.within(shards[half.shard])) }
  })
}

// `decode` returns what was encoded, from any `data_count` shards.
pub fn decode_gives_back(code: Code, bytes: [u8], missing: [Int]) -> Bool fails Problem {
  claim if succeeds { result }
  claim if left_count(code, missing) >= code.data_count() { succeeds }
  claim never panics
  claim terminates

  shards = code.encode(bytes)
  left = List.filled_by(shards.size, shard => {
    if missing.has(shard) { none } else { some(shards[shard]) }
  })

  prove piggyback.are_left_of(left, shards)
  code.decode(left, bytes.size) == bytes
}

spec fn left_count(code: Code, missing: [Int]) -> Int {
  range_list(0, code.shard_count()).count(shard => not missing.has(shard))
}

// A failing drive can leave any bytes, of any size. A call may refuse them, but it never panics.
pub fn damage_never_panics(
  code: Code,
  shards: [List<u8>],
  lost: [Int],
  unavailable: [Int],
  refused: [Half],
  left: [List<u8>?],
  data_size: Int,
) {
  require shards.size == code.shard_count()
  claim never panics

  _ = rebuild_from(code, shards, lost, unavailable) catch _ {}
  _ = code.repair(lost, unavailable, halves => serve(shards, refused, halves)) catch _ {}
  _ = code.decode(left, data_size) catch _ {}
}

fn rebuild_from(code: Code, shards: [List<u8>], lost: [Int], unavailable: [Int]) -> List<List<u8>>
    fails Problem {
  plan = code.plan(lost, unavailable)
  plan.rebuild(plan.halves.map(half => copy half.within(shards[half.shard])))
}
