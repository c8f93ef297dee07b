// The shard size that a caller gives.

part of piggyback

// Up to 128 TiB.
pub type ShardSize = Int where 0 <= it <= max_shard_size

pub spec fn is_shard_size(size: Int) -> Bool { 0 <= size <= max_shard_size and size % 2 == 0 }

pub spec fn is_absent_or_valid(shard_size: Int?) -> Bool {
  if shard_size is some(size) { is_shard_size(size) } else { true }
}

// Calls take the size as an Int and check it here, since a ShardSize parameter would panic.
fn checked_half_size(shard_size: Int) -> Size fails Problem {
  claim succeeds == is_shard_size(shard_size)
  claim if succeeds { 2 * result == shard_size }

  half_of(ShardSize.of(shard_size) else fail :bad_shard_size(shard_size))
}

// The size that each half should have, if the caller gave one for the shards.
pub spec fn halved(shard_size: Int?) -> Int? { (try shard_size) / 2 }

// The entries that count. If a size is given, one of any other size is as good as missing.
pub spec fn kept(entries: [[u8]?], size: Int?) -> [[u8]?] {
  claim if size is none { result == entries }

  entries.map(entry => {
    if size is some(right) and entry is some(bytes) and bytes.size != right { none } else { entry }
  })
}

fn is_usable(bytes: [u8], size: Int?) -> Bool { size is none or size == bytes.size }
