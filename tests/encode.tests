import codec
import piggyback { Code, Mismatch }
import random
import sha256
import ./model
import ./ranges { UpTo12 }

type DataSize = Int where 0 <= it <= 2000

test "a parity is Reed-Solomon's plus a piggyback" (
  k: UpTo12,
  r: UpTo12,
  size: DataSize,
  seed: Int,
) {
  var rng = random.new(seed)
  bytes = rng.bytes(size)
  code = Code(k, r)
  shards = code.encode(bytes)
  expect shards.size == k + r

  stored = shards[..k].flat_map(shard => shard)
  expect stored[..size] == bytes and stored[size..].all(byte => byte == 0)
  for parity, group in code.groups() {
    expect shards[k + parity] == model.piggybacked(shards[..k], parity, group)
  }
}

// These were worked out by a separate program. If they change, stored shards become unreadable.
test "the stored format hasn't changed" {
  shards = Code(10, 4).encode("Cheaper Repairs by Piggybacking, 10 + 4.")
  expect shards[10..].map(shard => codec.hex(shard))
    == ["031a5360", "7d01aacf", "5fc04ae4", "4e14c51d"]
}

// No data byte is 0, so every weight and every member of a group shows in the parities.
fn parities_digest(k: Int, r: Int) -> Text {
  shards = Code(k, r).encode(List.filled_by(2 * k, at => u8(1 + (at * at + 7 * at) % 251)))
  codec.hex(sha256.sha256(shards[k..].flat_map(shard => shard))[..8])
}

// The stored format of wide codes. These too were worked out by a separate program.
test parities_digest {
  1, 255   => "bb49bd2ae6bb9c7a"
  3, 253   => "eec1c4ec695a6f98"
  40, 20   => "7c06d017afc72cd8"
  64, 2    => "566b14a357c5007e"
  100, 60  => "6ff2b23445855751"
  128, 128 => "42a2e95b0308a57c"
  200, 56  => "cc20f8d1d4d62420"
  254, 2   => "94d1e9d5864e9c28"
  255, 1   => "ad6e3966213384b2"
}

test "shards are as small as equal halves allow" (k: UpTo12, r: UpTo12, size: DataSize) {
  least = size.ceil_div(k)
  code = Code(k, r)
  expect code.shard_size(size) == least + least % 2
  expect code.encode(List.filled(size, u8(7))).all(shard => shard.size == least + least % 2)
}

test "encode_into gives the same parities, whatever its buffers held" {
  code = Code(3, 2)
  shards = code.encode("eighteen bytes....")
  var parities: List<List<u8>> = [[1], [2, 2, 2, 2, 2, 2, 2, 2], [3]]
  code.encode_into(["eighte", "en byt", "es...."], edit parities)
  expect parities == shards[3..]
}

test "data shards that don't fit together are refused, and nothing is written" {
  code = Code(2, 2)
  var parities: List<List<u8>> = [[1]]
  expect code.encode_into(["ab"], edit parities) fails :wrong_count(Mismatch {
    expected: 2,
    actual: 1,
  })

  expect code.encode_into(["ab", "cdef"], edit parities) fails :wrong_size(Mismatch {
    expected: 2,
    actual: 4,
  })

  expect code.encode_into(["abc", "def"], edit parities) fails :odd_shard_size(3)
  expect parities == [[1]]
}

test "a code has data, parity and at most 256 shards" {
  expect Code(255, 1) succeeds
  expect Code(1, 255) succeeds
  (k, r) = each((0, 1), (1, 0), (-1, 5), (255, 2), (Int.max_value(), 1), (1, Int.min_value()))
  expect Code(k, r) fails :bad_shape(_)
}
