// The shard size that a caller gives.

part of piggyback

// Up to 128 TiB, so that the total for repairing every shard of the widest code fits in an Int.
pub type ShardSize = Int where 0 <= it <= 1 << 47

pub spec fn is_shard_size(size: Int) -> Bool { 0 <= size <= 1 << 47 and size % 2 == 0 }

// Calls take the size as an Int and check it here, since a ShardSize parameter would panic.
fn checked_half_size(shard_size: Int) -> Size fails Problem {
  claim succeeds == is_shard_size(shard_size)
  claim if succeeds { 2 * result == shard_size }

  half_of(ShardSize.of(shard_size) else fail :bad_shard_size(shard_size))
}
