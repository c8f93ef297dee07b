// Helpers for the other tests.

import piggyback { Code, Half, Plan, Savings, Side }
import random
import ./model

pub fn random_stripe(code: Code, shard_size: Size, seed: Int = 1) -> List<List<u8>> {
  var rng = random.new(seed)
  code.encode(rng.bytes(code.data_count() * shard_size))
}

// The stripe of the bytes 1, 2, 3 and so on.
pub fn counting_stripe(code: Code, shard_size: Size) -> List<List<u8>> {
  code.encode(numbers(1, code.data_count() * shard_size))
}

pub fn numbers(first: Int, last: Int) -> List<u8> {
  List.filled_by(last + 1 - first, at => u8(first + at))
}

// Cuts the bytes short, or pads them with zeros.
pub fn resize(bytes: [u8], size: Size) -> List<u8> {
  var resized = copy bytes.first_items(size)
  resized.grow_to(size, 0)
  resized
}

// In "1a 2b", 1a is the first half of shard 1, and 2b is the second half of shard 2.
pub fn halves_named(names: Str) -> List<Half> {
  names.words().map(name => Half {
    shard: name[..name.size - 1].to_int() else panic("a shard's number"),
    side: if name.ends_with("a") { :first } else { :second },
  })
}

pub fn read_half(shards: [List<u8>], half: Half) -> List<u8> {
  copy half.within(shards[half.shard])
}

pub fn halves_of(shards: [Int]) -> List<Half> {
  shards.flat_map(shard => Side.all.map(side => Half { shard, side }))
}

pub fn all_shards(code: Code) -> List<Int> { List.filled_by(code.shard_count(), shard => shard) }

pub fn all_halves(code: Code) -> List<Half> { halves_of(all_shards(code)) }

// What `decode` takes.
pub fn shard_entries(shards: [List<u8>], missing: [Int] = []) -> List<List<u8>?> {
  List.filled_by(shards.size, shard => if missing.has(shard) { none } else { some(shards[shard]) })
}

// What `decode_halves` takes.
pub fn half_entries(shards: [List<u8>], missing: [Half] = []) -> List<List<u8>?> {
  halves_of(List.filled_by(shards.size, shard => shard))
    .map(half => if missing.has(half) { none } else { some(read_half(shards, half)) })
}

// Shard sizes that are negative, or over 128 TiB.
pub fn sizes_out_of_range() -> List<Int> {
  [-2, -1, (1 << 47) + 2, Int.min_value(), Int.max_value()]
}

// Says which halves determine which shards, by the README's definition of the code.
pub type Oracle { rows: Map<Half, List<u8>> }

pub fn Oracle.new(code: Code) -> Oracle {
  groups = code.groups()
  rows = Map.of(all_halves(code), half => {
    (half, model.weights(code.data_count(), groups, half.shard, half.side is :second))
  })

  Oracle { rows }
}

pub fn Oracle.determines_shards(self, halves: [Half], shards: [Int]) -> Bool {
  @determines_halves(halves, halves_of(shards))
}

pub fn Oracle.determines_halves(self, halves: [Half], wanted: [Half]) -> Bool {
  model.are_sums_of(wanted.map(half => @rows[half]), halves.map(half => @rows[half]))
}

// Every set of at most `limit` of the numbers below `count`.
pub fn subsets(count: Int, limit: Int) -> List<List<Int>> {
  var sets: List<List<Int>> = [[]]
  for number in 0..count {
    sets.append(sets.filter(set => set.size < limit).map(set => set + [number]))
  }

  sets
}

// Makes a plan and rebuilds by it, and checks the rules that hold for every plan.
pub fn expect_rebuild(
  code: Code,
  shards: [List<u8>],
  lost: [Int],
  unavailable: [Int],
  whole_only: [Int] = [],
) -> Plan {
  plan = code.plan(lost, unavailable, whole_only)
  expect plan.halves.size <= 2 * code.data_count()
  expect plan.halves.all(half => not lost.has(half.shard) and not unavailable.has(half.shard))

  halves = plan.halves.map(half => read_half(shards, half))
  expect plan.rebuild(halves) == lost.map(shard => shards[shard])

  ordinary_shards = if lost.is_empty() { 0 } else { code.data_count() }
  expect plan.savings(shards[0].size) == Savings {
    fetched_bytes: halves.sum(bytes => bytes.size),
    ordinary_bytes: shards[..ordinary_shards].sum(shard => shard.size),
  }

  plan
}
