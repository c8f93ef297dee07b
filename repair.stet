// Planning a repair, and carrying it out.

part of piggyback

import ./core/planner

// Says what to fetch for one repair, and turns that into the lost shards. A plan holds no data, so
// it serves every stripe that has the same shards down, whatever their size.
pub type Plan { pub readonly halves: List<Half>, ordinary_halves: Size, mixer: Mixer }

// Plans to rebuild the shards in `lost`, without reading those or any in `unavailable`.
pub fn Code.plan(self, lost: [Int], unavailable: [Int] = []) -> Plan fails Problem {
  for shard in lost { @expect_shard(shard) }
  for shard in unavailable { @expect_shard(shard) }

  var helpers = List<Int>()
  for shard in 0..@shard_count() {
    if not lost.has(shard) and not unavailable.has(shard) { helpers.push(shard) }
  }

  solution = planner.cheapest(@layout, lost, helpers) else {
    if helpers.size >= @data_count() { panic("any data_count shards determine the whole stripe") }
    fail :too_few_shards(Mismatch { expected: @data_count(), actual: helpers.size })
  }

  Plan {
    halves: solution.halves,
    // Ordinary decoding reads `data_count` whole shards, however many it has to rebuild.
    ordinary_halves: if lost.is_empty() { 0 } else { 2 * @data_count() },
    mixer: Mixer(solution.halves.size, solution.recipes),
  }
}

fn Code.expect_shard(self, shard: Int) fails Problem {
  if shard < 0 or shard >= @shard_count() { fail :no_such_shard(shard) }
}

// Takes the bytes of each of the plan's `halves`, in that order, and returns the lost shards in the
// order that they were named. It can't tell if the bytes are damaged or in the wrong order.
pub fn Plan.rebuild(self, halves: [List<u8>]) -> List<List<u8>> fails Problem {
  var shards = List<List<u8>>()
  @rebuild_into(halves.map(half => half[..]), edit shards)
  shards
}

// Like `rebuild`, but borrows the halves from anywhere, and reuses the memory in `shards`.
pub fn Plan.rebuild_into(self, halves: [[u8]], edit shards: List<List<u8>>) fails Problem {
  expect_count(@halves.size, halves.size)
  @mixer.run(halves, common_size(halves), edit shards)
}
