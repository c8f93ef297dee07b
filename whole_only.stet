// Planning for servers that can only send a whole shard.

part of piggyback

// Turns the usual solution into one that has both halves of each shard in `whole_only`, or neither.
fn Code.keep_whole(
  self,
  take usual: Solution,
  lost: [Int],
  unavailable: [Int],
  whole_only: [Int],
) -> Solution {
  spare = spare_halves(usual.halves, whole_only)
  if spare.is_empty() { return usual }
  if usual.halves.size + spare.size < 2 * @data_count() { return usual.with_spare(spare) }

  // Piggybacks draw on more than `data_count` shards, so in full those can cost more than ordinary
  // decoding does. On a tie, it has fewer servers to ask.
  planner.from_whole_shards(@layout, lost, @helpers(lost, unavailable)[..@data_count()])
}

// The halves that cross the network along with these, though they aren't among them.
fn spare_halves(halves: [Half], whole_only: [Int]) -> List<Half> {
  other_halves(halves.filter(half => whole_only.has(half.shard)))
}
