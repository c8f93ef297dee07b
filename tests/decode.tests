// Decoding from shards, and from halves. decode_sizes.tests has entries of the wrong size.

import piggyback { Code, Half, Mismatch }
import random
import ./ranges { ModelDataCount, ModelParityCount, UpTo20 }
import ./stripes {
  Oracle, all_halves, counting_stripe, half_entries, halves_named, numbers, shard_entries, subsets,
}

test "the data survives every loss that Reed-Solomon survives, and no more" {
  bytes = "Drive replacements slow every customer.".bytes
  code = Code(each(1..=6), each(1..=4))
  shards = code.encode(bytes)
  for missing in subsets(code.shard_count(), code.parity_count() + 1) {
    if missing.size <= code.parity_count() {
      expect code.decode(shard_entries(shards, missing), bytes.size) == bytes
    } else {
      expect code.decode(shard_entries(shards, missing), bytes.size) fails :too_few_shards(_)
    }
  }
}

test "any bytes come back from any k shards" (k: UpTo20, r: UpTo20, bytes: List<u8>, seed: Int) {
  var rng = random.new(seed)
  code = Code(k, r)
  missing = rng.sample(List.filled_by(k + r, shard => shard), r)
  expect code.decode(shard_entries(code.encode(bytes), missing), bytes.size) == bytes
}

test "a size that the shards can't hold is refused" {
  code = Code(2, 1)
  expect code.decode(
    shard_entries(code.encode("abcd"), [0]),
    each(-1, 5, Int.max_value()),
  ) fails :bad_data_size(_)
}

fn decode_4_2(missing: Str, size: Int = 16) -> List<u8> {
  code = Code(4, 2)
  code.decode_halves(half_entries(counting_stripe(code, 4), halves_named(missing)), size)
}

test "four bad halves on four servers leave a 4 + 2 stripe readable" {
  expect decode_4_2("0a 1b 2a 3b") == numbers(1, 16)
}

test "a piggyback can stand in for a first half" { expect decode_4_2("0a 2a 3a") == numbers(1, 16) }

test "halves that don't determine the data are refused" {
  expect decode_4_2(each("0b 1b 2b", "2a 3a 4a")) fails :too_few_shards(Mismatch {
    expected: 4,
    actual: 3,
  })
}

test "that's so however few bytes are wanted" {
  code = Code(4, 2)
  halves = half_entries(counting_stripe(code, 20), halves_named("1b 2b 3b"))
  expect code.decode_halves(halves, each(80, 5, 0)) fails :too_few_shards(Mismatch {
    expected: 4,
    actual: 3,
  })
}

fn expect_as_modeled(code: Code, oracle: Oracle, bytes: [u8], missing: [Half]) {
  halves = half_entries(code.encode(bytes), missing)
  given = all_halves(code).filter(half => not missing.has(half))
  if oracle.determines_shards(given, List.filled_by(code.data_count(), shard => shard)) {
    expect code.decode_halves(halves, bytes.size) == bytes
  } else {
    expect code.decode_halves(halves, bytes.size) fails :too_few_shards(_)
  }
}

test "a small code is read from just those halves that determine its data" {
  set_time_limit(120s)
  (k, r) = each((1, 3), (2, 3), (3, 2), (4, 2))
  code = Code(k, r)
  oracle = Oracle(code)
  all = all_halves(code)
  for picks in subsets(all.size, all.size) {
    expect_as_modeled(
      code,
      oracle,
      "Drive replacements slow every customer.",
      picks.map(at => all[at]),
    )
  }
}

test "so are any bytes in a larger one" (
  k: ModelDataCount,
  r: ModelParityCount,
  bytes: List<u8>,
  seed: Int,
) {
  set_time_limit(120s)
  var rng = random.new(seed)
  code = Code(k, r)
  oracle = Oracle(code)
  for count in 0..=2 * r + 1 {
    expect_as_modeled(code, oracle, bytes, rng.sample(all_halves(code), count))
  }
}

test "a size that the halves can't hold is refused" {
  expect decode_4_2("0a", each(-1, 17, Int.max_value())) fails :bad_data_size(_)
}
