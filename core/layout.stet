// The shape of a stripe, and which first halves ride on which parity.
//
// Shards are numbered from 0, with the data first. Each parity carries the sum of a group of
// consecutive data shards' first halves. The first parity's group is always empty, and the data
// shards that come after the last group are in none.

import ./problem { Measured, Problem }

// Each shard needs an element of GF(2^8) for itself.
pub const max_shards = 256

// The largest shard size that a call takes. It's 128 TiB, so that the total for repairing every
// shard of the widest code fits in an Int.
pub const max_shard_size = 1 << 47

// No list in Stet has room for more items, so this bounds a buffer even if no shard size is given.
pub const max_list_size = 1 << 48

pub type Count = Int where 1 <= it < max_shards

pub type Side = first | second

// Where this half starts in its shard.
pub fn Side.offset(self, half_size: Size) -> Size {
  match self {
    :first => 0
    :second => half_size
  }
}

// Names one half of one shard.
pub data Half { shard: Int, side: Side }

// Halves are numbered from 0, in the order that they're stored: 0a, 0b, 1a, 1b and so on.
pub fn nth_half(index: Size) -> Half {
  Half { shard: index / 2, side: if index % 2 == 0 { :first } else { :second } }
}

// The number that `nth_half` takes for this half.
pub fn half_index(half: Half) -> Int {
  2 * half.shard + if half.side is :first { 0 } else { 1 }
}

pub spec fn first_half(shard: Int) -> Half { Half { shard: storable(shard), side: :first } }

pub spec fn second_half(shard: Int) -> Half { Half { shard: storable(shard), side: :second } }

// A proof's numbers have no limit, but a Half's has to fit in an Int.
spec fn storable(shard: Int) -> Int {
  if Int.min_value() <= shard <= Int.max_value() { shard } else { -1 }
}

// Returns this half of a whole shard's bytes. A shard of an odd size is damaged, and has no halves.
pub fn Half.within(self, shard: [u8]) -> [u8] fails Problem {
  from shard

  if shard.size % 2 != 0 {
    fail :odd_shard(Measured { shard: @shard, size: shard.size })
  }

  half_size = shard.size / 2
  shard[@side.offset(half_size)..][..half_size]
}

pub fn half_of(shard_size: Size) -> Size fails Problem {
  if shard_size % 2 != 0 { fail :odd_shard_size(shard_size) }
  shard_size / 2
}

// `group_sizes` has an entry for each parity.
pub data Layout { data_count: Count, group_sizes: List<Size> }
  where 1 <= group_sizes.size <= max_shards - data_count
    and group_sizes[0] == 0
    and group_sizes.sum() <= data_count

// Chooses the groups that fetch the least in total, if each shard fails once and by itself.
// Stored shards depend on this choice, ties included, so it must never change.
pub fn Layout.cheapest(data_count: Count, parity_count: Count) -> Layout {
  require data_count + parity_count <= max_shards

  var best = Split { grouped: 0, groups: 0 }
  for groups in 1..=min(parity_count - 1, data_count) {
    for grouped in groups..=data_count {
      split = Split { grouped, groups }
      if split.cost(data_count) < best.cost(data_count) { best = split }
    }
  }

  // The smallest groups come first, since a repair tries the parities in order.
  empty = parity_count - best.groups
  group_sizes = List.filled_by(parity_count, parity => {
    if parity < empty { 0 } else { best.group_size(parity - empty) }
  })

  Layout { data_count, group_sizes }
}

pub fn Layout.parity_count(self) -> Size { @group_sizes.size }

pub fn Layout.shard_count(self) -> Size { @data_count + @group_sizes.size }

// The data shards whose first halves are added to a parity's second half. Parities count from 0.
pub fn Layout.group(self, parity: Size) -> List<Int> {
  claim every shard: Int { result.has(shard) == @carries(parity, shard) }
  claim every shard in result { 0 <= shard < @data_count }

  start = @group_sizes[..parity].sum()
  List.filled_by(@group_sizes[parity], member => start + member)
}

pub spec fn Layout.carries(self, parity: Int, shard: Int) -> Bool {
  0 <= parity < @group_sizes.size
    and 0 <= shard - @group_sizes[..parity].sum() < @group_sizes[parity]
}

// Deals some of the data shards evenly into groups. A group's cost grows with the square of its
// size, so an uneven split is never cheaper.
data Split { grouped: Size, groups: Size }

fn Split.group_size(self, group: Size) -> Size { (@grouped + group) / @groups }

// Every repair fetches as many second halves as there are data shards. This counts the other
// halves, over a repair of each data shard and of the first parity. No split helps other parities.
fn Split.cost(self, data_count: Count) -> Int {
  // The first parity is the plain sum of the data. So it and each ungrouped shard can be found from
  // the others of them and all the piggybacks.
  ungrouped = data_count - @grouped
  ungrouped_cost = (ungrouped + 1) * (ungrouped + @groups)
  if @groups == 0 { return ungrouped_cost }

  // A member of a group needs the piggyback and the other members.
  size = @grouped / @groups
  larger = @grouped % @groups
  ungrouped_cost + (@groups - larger) * size * size + larger * (size + 1) * (size + 1)
}
