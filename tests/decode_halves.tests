import piggyback { Code, Half, Mismatch }
import random
import ./ranges { ModelDataCount, ModelParityCount }
import ./stripes { Oracle, all_halves, counting_stripe, halves_named, read_half, subsets }

fn without(code: Code, shards: [List<u8>], missing: [Half]) -> List<List<u8>?> {
  all_halves(code).map(half => if missing.has(half) { none } else { some(read_half(shards, half)) })
}

fn read_4_2(missing: Str, size: Int = 16) -> List<u8> {
  code = Code(4, 2)
  code.decode_halves(without(code, counting_stripe(code), halves_named(missing)), size)
}

test "four bad halves on four servers leave a 4 + 2 stripe readable" {
  expect read_4_2("0a 1b 2a 3b") == List.filled_by(16, at => u8(at + 1))
}

test "a piggyback can stand in for a first half" {
  expect read_4_2("0a 2a 3a") == List.filled_by(16, at => u8(at + 1))
}

test "halves that don't determine the data are refused" {
  expect read_4_2(each("0b 1b 2b", "2a 3a 4a")) fails :too_few_shards(Mismatch {
    expected: 4,
    actual: 3,
  })
}

fn expect_read(code: Code, oracle: Oracle, bytes: [u8], missing: [Half]) {
  halves = without(code, code.encode(bytes), missing)
  given = all_halves(code).filter(half => not missing.has(half))
  if oracle.determine(given, List.filled_by(code.data_count(), shard => shard)) {
    expect code.decode_halves(halves, bytes.size) == bytes
  } else {
    expect code.decode_halves(halves, bytes.size) fails :too_few_shards(_)
  }
}

test "a small code is read from just those halves that determine its data" {
  set_time_limit(120s)
  (k, r) = each((1, 3), (2, 3), (3, 2), (4, 2))
  code = Code(k, r)
  oracle = Oracle(code)
  all = all_halves(code)
  for picks in subsets(all.size, all.size) {
    expect_read(code, oracle, "Drive replacements slow every customer.", picks.map(at => all[at]))
  }
}

test "so are any bytes in a larger one" (
  k: ModelDataCount,
  r: ModelParityCount,
  bytes: List<u8>,
  seed: Int,
) {
  set_time_limit(120s)
  var rng = random.new(seed)
  code = Code(k, r)
  oracle = Oracle(code)
  for count in 0..=2 * r + 1 {
    expect_read(code, oracle, bytes, rng.sample(all_halves(code), count))
  }
}

test "halves that can't be one stripe are refused" {
  code = Code(1, 1)
  expect code.decode_halves([some([1]), some([2])], 2) fails :wrong_count(Mismatch {
    expected: 4,
    actual: 2,
  })

  // The last half isn't needed, but nothing says that the others are the right size.
  expect code.decode_halves([some([1]), some([2]), none, some([2, 0])], 2) fails :wrong_size(
    Mismatch { expected: 1, actual: 2 }
  )
}

test "a size that the halves can't hold is refused" {
  expect read_4_2("0a", each(-1, 17, Int.max_value())) fails :bad_data_size(_)
}
