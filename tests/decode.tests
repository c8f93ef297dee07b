import piggyback { Code, Mismatch }
import random
import ./ranges { UpTo20 }
import ./stripes { subsets }

fn without(shards: [List<u8>], missing: [Int]) -> List<List<u8>?> {
  List.filled_by(shards.size, shard => if missing.has(shard) { none } else { some(shards[shard]) })
}

test "the data survives every loss that Reed-Solomon survives, and no more" {
  bytes = "Drive replacements slow every customer.".bytes
  code = Code(each(1..=6), each(1..=4))
  shards = code.encode(bytes)
  for missing in subsets(code.shard_count(), code.parity_count() + 1) {
    if missing.size <= code.parity_count() {
      expect code.decode(without(shards, missing), bytes.size) == bytes
    } else {
      expect code.decode(without(shards, missing), bytes.size) fails :too_few_shards(_)
    }
  }
}

test "any bytes come back from any k shards" (k: UpTo20, r: UpTo20, bytes: List<u8>, seed: Int) {
  var rng = random.new(seed)
  code = Code(k, r)
  missing = rng.sample(List.filled_by(k + r, shard => shard), r)
  expect code.decode(without(code.encode(bytes), missing), bytes.size) == bytes
}

test "shards that can't be one stripe are refused" {
  code = Code(2, 1)
  expect code.decode([some([1, 2]), some([3, 4])], 4) fails :wrong_count(Mismatch {
    expected: 3,
    actual: 2,
  })

  expect code.decode([some([1, 2]), none, some([3, 4, 5, 6])], 4) fails :wrong_size(Mismatch {
    expected: 2,
    actual: 4,
  })

  expect code.decode([some([1]), some([2]), none], 2) fails :odd_shard_size(1)
}

test "a size that the shards can't hold is refused" {
  code = Code(2, 1)
  expect code.decode(
    without(code.encode("abcd"), [0]),
    each(-1, 5, Int.max_value()),
  ) fails :bad_data_size(_)
}
