// Decoding entries of the wrong size, with the shard size and without it.

import piggyback { Code, Mismatch, Problem }
import random
import ./ranges { UpTo6 }
import ./stripes {
  all_halves, counting_stripe, half_entries, halves_named, numbers, resize, shard_entries,
  sizes_out_of_range,
}

// The 4 + 2 stripe of the bytes 1 to 80, with its shards of 20 bytes cut or padded to these sizes.
fn shards_with(sizes: [Size]) -> List<List<u8>> {
  shards = counting_stripe(Code(4, 2), 20)
  List.filled_by(6, shard => resize(shards[shard], sizes[shard]))
}

// That stripe's halves, with the named ones cut or padded to this size.
fn halves_with(names: Str, size: Size) -> List<List<u8>?> {
  var entries = half_entries(shards_with([20; 6]))
  for at, half in all_halves(Code(4, 2)) {
    if halves_named(names).has(half) { entries[at] = entries[at].map(bytes => resize(bytes, size)) }
  }

  entries
}

test "shards that were all padded alike are too few" {
  code = Code(4, 2)
  padded = shards_with([32; 6])
  expect code.decode(shard_entries(padded), 80, 20) fails :too_few_shards(Mismatch {
    expected: 4,
    actual: 0,
  })

  expect code.decode_halves(half_entries(padded), 80, 20) fails :too_few_shards(Mismatch {
    expected: 4,
    actual: 0,
  })
}

test "with no size, that isn't noticed" {
  code = Code(4, 2)
  padded = shards_with([32; 6])
  wrong = resize(numbers(1, 20), 32) + numbers(21, 28)
  expect code.decode(shard_entries(padded), 40) == wrong
  expect code.decode_halves(half_entries(padded), 40) == wrong
}

test "intact shards give as many bytes as they hold, and no more" {
  code = Code(4, 2)
  intact = shards_with([20; 6])
  expect code.decode(shard_entries(intact), 30, 20) == numbers(1, 30)
  expect code.decode_halves(half_entries(intact), 30, 20) == numbers(1, 30)
  expect code.decode(shard_entries(intact), 81, 20) fails :bad_data_size(81)
  expect code.decode_halves(half_entries(intact), 81, 20) fails :bad_data_size(81)
}

test "zero is a size like any other" {
  code = Code(4, 2)
  intact = shards_with([20; 6])
  expect code.decode(shard_entries(intact), 0, 0) fails :too_few_shards(_)
  expect code.decode_halves(half_entries(intact), 0, 0) fails :too_few_shards(_)
  expect code.decode(shard_entries(code.encode([])), 0, 0) == []
  expect code.decode_halves(half_entries(code.encode([])), 0, 0) == []
}

test "a shard that was cut short costs only itself" {
  code = Code(4, 2)
  expect code.decode(shard_entries(shards_with([20, 20, 20, 20, 20, 18])), 80, 20) == numbers(1, 80)

  var shards = shard_entries(shards_with([17, 20, 20, 20, 20, 18]))
  expect code.decode(shards, 80, 20) == numbers(1, 80)
  shards[1] = none
  expect code.decode(shards, 80, 20) fails :too_few_shards(Mismatch { expected: 4, actual: 3 })
}

test "with no size, it fails the call, even if it isn't needed" {
  shards = shard_entries(shards_with([20, 20, 20, 20, 20, 18]))
  expect Code(4, 2).decode(shards, 80) fails :wrong_size(Mismatch { expected: 20, actual: 18 })
}

fn failure_of(decode: fn() -> List<u8> fails Problem) -> Text {
  _ = decode() catch problem { return "{problem}" }
  panic("it didn't fail")
}

// The shards hold 80 bytes, so each of these calls also asks for one too many.
test "with no size, too few shards are reported first, and then sizes that differ or are odd" {
  code = Code(4, 2)
  cut = shards_with([20, 20, 20, 20, 20, 18])
  expect failure_of(() => code.decode(shard_entries(cut, [0, 1, 2]), 81))
    == "needs 4 shards, but has only 3"
  expect failure_of(() => code.decode(shard_entries(cut), 81))
    == "one buffer has 20 bytes, but another has 18"
  expect failure_of(() => code.decode(shard_entries(shards_with([17; 6])), 81))
    == "a shard of 17 bytes can't be cut into equal halves"

  var halves = halves_with("5b", 9)
  expect failure_of(() => code.decode_halves(halves, 81))
    == "one buffer has 10 bytes, but another has 9"
  for at in 0..6 { halves[at] = none }
  expect failure_of(() => code.decode_halves(halves, 81)) == "needs 4 shards, but has only 3"
}

test "a half of the wrong size costs only itself" {
  code = Code(4, 2)
  expect code.decode_halves(halves_with("0a 1b 2a 3b", 9), 80, 20) == numbers(1, 80)
  expect code.decode_halves(halves_with("0b 1b 2b", 11), 80, 20) fails :too_few_shards(_)
}

type Outcome = decoded(List<u8>) | failed(Problem)

fn outcome(decode: fn() -> List<u8> fails Problem) -> Outcome {
  :decoded(decode() catch problem { return :failed(problem) })
}

// Random bytes of this size, or of some other, or nothing.
fn random_entry(edit rng: random.Rng, size: Size) -> List<u8>? {
  match rng.below(8) {
    0 => none
    1 | 2 => rng.bytes(rng.below(2 * size + 3))
    else => rng.bytes(size)
  }
}

fn emptied_unless(entries: [List<u8>?], size: Size) -> List<List<u8>?> {
  entries.map(entry => if entry?.size == size { copy entry } else { none })
}

type HalfSize = Int where 0 <= it <= 4

// The entries are no stripe, so the bytes show just which of them were used.
test "an entry of the wrong size is as good as empty, whatever the others hold" (
  k: UpTo6,
  r: UpTo6,
  half_size: HalfSize,
  seed: Int,
) {
  var rng = random.new(seed)
  code = Code(k, r)
  shard_size = 2 * half_size
  size = rng.below(k * shard_size + 3) - 1

  shards = List.filled_by(k + r, _ => random_entry(edit rng, shard_size))
  expect outcome(() => code.decode(shards, size, shard_size))
    == outcome(() => code.decode(emptied_unless(shards, shard_size), size))

  halves = List.filled_by(2 * (k + r), _ => random_entry(edit rng, half_size))
  expect outcome(() => code.decode_halves(halves, size, shard_size))
    == outcome(() => code.decode_halves(emptied_unless(halves, half_size), size))
}

test "shards that can't be one stripe are refused" {
  code = Code(2, 1)
  expect code.decode([some([1, 2]), some([3, 4])], 4) fails :wrong_count(Mismatch {
    expected: 3,
    actual: 2,
  })

  expect code.decode([some([1, 2]), none, some([3, 4, 5, 6])], 4) fails :wrong_size(Mismatch {
    expected: 2,
    actual: 4,
  })

  expect code.decode([some([1]), some([2]), none], 2) fails :odd_shard_size(1)
}

test "halves that can't be one stripe are refused" {
  code = Code(1, 1)
  expect code.decode_halves([some([1]), some([2])], 2) fails :wrong_count(Mismatch {
    expected: 4,
    actual: 2,
  })

  // The last half isn't needed, but nothing says that the others are the right size.
  expect code.decode_halves([some([1]), some([2]), none, some([2, 0])], 2) fails :wrong_size(
    Mismatch { expected: 1, actual: 2 }
  )
}

test "decoding fails on a bad shard size, before any other check" {
  code = Code(4, 2)
  size = each(sizes_out_of_range())
  entries = List.filled(each(0, 6, 12), some(List.filled(20, u8(0))))
  data_size = each(80, -1)
  expect code.decode(entries, data_size, size) fails :bad_shard_size(size)
  expect code.decode(entries, data_size, 21) fails :odd_shard_size(21)
  expect code.decode_halves(entries, data_size, size) fails :bad_shard_size(size)
  expect code.decode_halves(entries, data_size, 21) fails :odd_shard_size(21)
}
