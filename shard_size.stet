// The shard size that a caller gives.

part of piggyback

// Up to 128 TiB, so that the total for repairing every shard of the widest code fits in an Int.
pub type ShardSize = Int where 0 <= it <= 1 << 47

pub spec fn is_shard_size(size: Int) -> Bool { 0 <= size <= 1 << 47 and size % 2 == 0 }

pub spec fn is_absent_or_valid(shard_size: Int?) -> Bool {
  if shard_size is some(size) { is_shard_size(size) } else { true }
}

// Calls take the size as an Int and check it here, since a ShardSize parameter would panic.
fn checked_half_size(shard_size: Int) -> Size fails Problem {
  claim succeeds == is_shard_size(shard_size)
  claim if succeeds { 2 * result == shard_size }

  half_of(ShardSize.of(shard_size) else fail :bad_shard_size(shard_size))
}

// The size that each half must have, if the caller gave a shard size.
fn expected_half_size(shard_size: Int?) -> Size? fails Problem { checked_half_size(try shard_size) }

// An entry of the wrong size counts as missing. If no size is expected, any will do.
fn is_usable(entry: List<u8>?, expected: Int?) -> Bool {
  entry is some(bytes) and (expected is none or expected == bytes.size)
}
