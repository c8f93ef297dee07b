// Planning for servers that can only send a whole shard.

part of piggyback

// Whether just one of the shard's halves is among these.
pub spec fn splits(halves: [Half], shard: Int) -> Bool {
  halves.has(first_half(shard)) != halves.has(second_half(shard))
}

pub spec fn splits_none(halves: [Half], shards: [Int]) -> Bool {
  every shard in shards { not splits(halves, shard) }
}

// A shard that's named twice counts once.
pub spec fn Code.split_count(self, halves: [Half], shards: [Int]) -> Int {
  range_list(0, @shard_count()).count(shard => shards.has(shard) and splits(halves, shard))
}

// Turns the usual solution into one that has both halves of each shard in `whole_only`, or neither.
fn Code.keep_whole(
  self,
  take usual: Solution,
  lost: [Int],
  unavailable: [Int],
  whole_only: [Int],
) -> Solution {
  proved require is_solved(@layout, usual.recipes, usual.halves, lost), @has_shards(whole_only)
  proved require usual.halves.size <= @ordinary_halves(lost),
    usual.halves.all_distinct(half => half)
  proved require every half in usual.halves { @is_helper(half.shard, lost, unavailable) }
  claim never panics
  claim terminates
  claim is_solved(@layout, result.recipes, result.halves, lost)
  claim result.halves.size <= @ordinary_halves(lost) and result.halves.all_distinct(half => half)
  claim every half in result.halves { @is_helper(half.shard, lost, unavailable) }
  claim splits_none(result.halves, whole_only)
  claim result.halves.size <= (old usual).halves.size + @split_count((old usual).halves, whole_only)
  claim if splits_none((old usual).halves, whole_only) { result.halves == (old usual).halves }

  spare = spare_halves(usual.halves, whole_only)
  proof one_spare_for_each_split(self, usual.halves, whole_only, spare)
  if spare.is_empty() { return usual }
  if usual.halves.size + spare.size < 2 * @data_count() { return usual.with_spare(spare) }

  // Piggybacks draw on more than `data_count` shards, so in full those can cost more than ordinary
  // decoding does. On a tie, it has fewer servers to ask.
  helpers = @helpers(lost, unavailable)
  proof planner.each_shard_has_two_halves(usual.halves + spare, helpers)
  planner.from_whole_shards(@layout, lost, helpers[..@data_count()])
}

// The halves that cross the network along with these, though they aren't among them.
fn spare_halves(halves: [Half], whole_only: [Int]) -> List<Half> {
  claim every half: Half {
    result.has(half)
      == (whole_only.has(half.shard) and splits(halves, half.shard) and not halves.has(half))
  }

  claim if halves.all_distinct(half => half) { result.all_distinct(half => half) }

  other_halves(halves.filter(half => whole_only.has(half.shard)))
}

proof fn one_spare_for_each_split(code: Code, halves: [Half], whole_only: [Int], spare: [Half]) {
  require code.has_shards(whole_only), spare.all_distinct(half => half)
  require every half in spare {
    whole_only.has(half.shard) and splits(halves, half.shard) and not halves.has(half)
  }

  claim spare.size <= code.split_count(halves, whole_only)

  split = range_list(0, code.shard_count())
    .filter(shard => whole_only.has(shard) and splits(halves, shard))
  prove every half in spare { split.has(half.shard) } by {
    prove range_list(0, code.shard_count())[half.shard] == half.shard
  }

  pigeonhole(spare, half => half.shard, split)
}
