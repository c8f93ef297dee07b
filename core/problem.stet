// The ways that a call can fail.

import ./layout { max_shards }

pub data Shape { data_count: Int, parity_count: Int }
pub data Mismatch { expected: Int, actual: Int }

// The size of a shard, or of one of its halves.
pub data Measured { shard: Int, size: Int }

pub data BadRange { offset: Int, length: Int, data_size: Int }

pub type Problem =
  | bad_shape(Shape)
  | no_such_shard(Int)
  | too_few_shards(Mismatch)
  | wrong_count(Mismatch)
  | wrong_size(Mismatch)
  | odd_shard_size(Int)
  | bad_data_size(Int)
  | unequal_halves(Measured, Measured)
  | odd_shard(Measured)
  | bad_shard_size(Int)
  | bad_range(BadRange)

Problem is Shown {
  fn text(self) -> Text {
    match self {
      :bad_shape(shape) => "can't have {shape.data_count} data and {shape.parity_count} parity "
        + "shards: a code needs one or more of each, and at most {max_shards} in all"
      :no_such_shard(shard) => "there's no shard {shard}"
      :too_few_shards(count) => "needs {count.expected} shards, but has only {count.actual}"
      :wrong_count(count) => "expected {count.expected} buffers, but got {count.actual}"
      :wrong_size(size) => "one buffer has {size.expected} bytes, but another has {size.actual}"
      :odd_shard_size(size) => "a shard of {size} bytes can't be cut into equal halves"
      :bad_data_size(size) => "these shards can't hold {size} bytes"
      :unequal_halves(one, other) => "a half of shard {one.shard} has {one.size} bytes, "
        + "but a half of shard {other.shard} has {other.size}"
      :odd_shard(odd) =>
        "shard {odd.shard} has {odd.size} bytes, and can't be cut into equal halves"
      :bad_shard_size(size) =>
        "can't read shards of {size} bytes: the size must be from 0 to 128 TiB"
      :bad_range(range) => "can't read {range.length} bytes from offset {range.offset}: "
        + "the data has {range.data_size}"
    }
  }
}
