import piggyback { Code, Half, Side }
import ./ranges { SavingDataCount, SavingParityCount }
import ./stripes { expect_rebuild, random_stripe }

fn shards_of(halves: [Half], side: Side) -> List<Int> {
  halves.filter(half => half.side == side).map(half => half.shard)
}

test "a data shard needs the second stripe, its piggyback and the rest of its group" {
  halves = Code(10, 4).plan([4]).halves
  expect shards_of(halves, :second) == [0, 1, 2, 3, 5, 6, 7, 8, 9, 10, 12]
  expect shards_of(halves, :first) == [3, 5]
}

test "a shard that's in no group needs the first parity and every piggyback" {
  halves = Code(10, 4).plan([9]).halves
  expect shards_of(halves, :second) == [0, 1, 2, 3, 4, 5, 6, 7, 8, 10, 11, 12, 13]
  expect shards_of(halves, :first) == [10]
}

test "with nothing to gain, whole shards are read" {
  halves = Code(10, 4).plan([11]).halves
  expect shards_of(halves, :first) == [0, 1, 2, 3, 4, 5, 6, 7, 8, 9]
  expect shards_of(halves, :second) == shards_of(halves, :first)
}

// The groups are 0 to 2 on shard 11, 3 to 5 on shard 12, and 6 to 8 on shard 13.
fn halves_in_10_4(lost: [Int], unavailable: [Int]) -> Int {
  code = Code(10, 4)
  expect_rebuild(code, random_stripe(code, 4), lost, unavailable).halves.size
}

test halves_in_10_4 {
  [0], []         => 13
  [10], []        => 14
  [0], [12, 13]   => 13  // Neither is needed.
  [0], [11]       => 16  // By the first parity and the other two piggybacks.
  [0], [10]       => 16  // Shard 12 stands in, once its group is taken out.
  [0], [3]        => 16  // Shard 13 does.
  [0], [1]        => 20  // One piggyback can't give two of its members.
  [0, 3], []      => 19
  [0], [3, 6, 10] => 20
}

test "every data shard is cheaper than by ordinary repair" (
  k: SavingDataCount,
  r: SavingParityCount,
) {
  code = Code(k, r)
  for shard in 0..k { expect code.plan([shard]).halves.size < 2 * k }
}
