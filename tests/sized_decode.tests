// Decoding that's told the shard size. 1a is the first half of shard 1, and 2b the second of 2.

import piggyback { Code, Mismatch, Problem }
import random
import ./ranges { UpTo6 }
import ./stripes { all_halves, halves_named, numbers, read_half, resize }

// The 4 + 2 stripe of the bytes 1 to 80, with its shards of 20 bytes cut or padded to these sizes.
fn shards_with(sizes: [Size]) -> List<List<u8>> {
  shards = Code(4, 2).encode(numbers(1, 80))
  List.filled_by(6, shard => resize(shards[shard], sizes[shard]))
}

fn as_shards(shards: [List<u8>]) -> List<List<u8>?> { shards.map(shard => some(copy shard)) }

fn as_halves(shards: [List<u8>]) -> List<List<u8>?> {
  all_halves(Code(4, 2)).map(half => some(read_half(shards, half)))
}

// That stripe's halves, with the named ones cut or padded to this size.
fn halves_with(names: Str, size: Size) -> List<List<u8>?> {
  shards = shards_with([20; 6])
  resized = halves_named(names)
  all_halves(Code(4, 2)).map(half => {
    some(resize(read_half(shards, half), if resized.has(half) { size } else { 10 }))
  })
}

test "shards that were all padded alike are too few" {
  code = Code(4, 2)
  padded = shards_with([32; 6])
  expect code.decode(as_shards(padded), 80, 20) fails :too_few_shards(Mismatch {
    expected: 4,
    actual: 0,
  })

  expect code.decode_halves(as_halves(padded), 80, 20) fails :too_few_shards(Mismatch {
    expected: 4,
    actual: 0,
  })
}

test "with no size, that isn't noticed" {
  code = Code(4, 2)
  padded = shards_with([32; 6])
  wrong = resize(numbers(1, 20), 32) + numbers(21, 28)
  expect code.decode(as_shards(padded), 40) == wrong
  expect code.decode_halves(as_halves(padded), 40) == wrong
}

test "intact shards give as many bytes as they hold, and no more" {
  code = Code(4, 2)
  intact = shards_with([20; 6])
  expect code.decode(as_shards(intact), 30, 20) == numbers(1, 30)
  expect code.decode_halves(as_halves(intact), 30, 20) == numbers(1, 30)
  expect code.decode(as_shards(intact), 81, 20) fails :bad_data_size(81)
  expect code.decode_halves(as_halves(intact), 81, 20) fails :bad_data_size(81)
}

test "zero is a size like any other" {
  code = Code(4, 2)
  intact = shards_with([20; 6])
  expect code.decode(as_shards(intact), 0, 0) fails :too_few_shards(_)
  expect code.decode_halves(as_halves(intact), 0, 0) fails :too_few_shards(_)
  expect code.decode(as_shards(code.encode([])), 0, 0) == []
  expect code.decode_halves(as_halves(code.encode([])), 0, 0) == []
}

test "a shard that was cut short costs only itself" {
  code = Code(4, 2)
  expect code.decode(as_shards(shards_with([20, 20, 20, 20, 20, 18])), 80, 20) == numbers(1, 80)

  var shards = as_shards(shards_with([17, 20, 20, 20, 20, 18]))
  expect code.decode(shards, 80, 20) == numbers(1, 80)
  shards[1] = none
  expect code.decode(shards, 80, 20) fails :too_few_shards(Mismatch { expected: 4, actual: 3 })
}

test "with no size, it fails the call, even if it isn't needed" {
  shards = as_shards(shards_with([20, 20, 20, 20, 20, 18]))
  expect Code(4, 2).decode(shards, 80) fails :wrong_size(Mismatch { expected: 20, actual: 18 })
}

test "a half of the wrong size costs only itself" {
  code = Code(4, 2)
  expect code.decode_halves(halves_with("0a 1b 2a 3b", 9), 80, 20) == numbers(1, 80)
  expect code.decode_halves(halves_with("0b 1b 2b", 11), 80, 20) fails :too_few_shards(_)
}

type Outcome = decoded(List<u8>) | failed(Problem)

fn outcome(decode: fn() -> List<u8> fails Problem) -> Outcome {
  :decoded(decode() catch problem { return :failed(problem) })
}

// Random bytes of this size, or of some other, or nothing.
fn random_entry(edit rng: random.Rng, size: Size) -> List<u8>? {
  match rng.below(8) {
    0 => none
    1 | 2 => rng.bytes(rng.below(2 * size + 3))
    else => rng.bytes(size)
  }
}

fn emptied_unless(entries: [List<u8>?], size: Size) -> List<List<u8>?> {
  entries.map(entry => if entry?.size == size { copy entry } else { none })
}

type HalfSize = Int where 0 <= it <= 4

// The entries are no stripe, so the bytes show just which of them were used.
test "an entry of the wrong size is as good as empty, whatever the others hold" (
  k: UpTo6,
  r: UpTo6,
  half_size: HalfSize,
  seed: Int,
) {
  var rng = random.new(seed)
  code = Code(k, r)
  shard_size = 2 * half_size
  size = rng.below(k * shard_size + 3) - 1

  shards = List.filled_by(k + r, _ => random_entry(edit rng, shard_size))
  expect outcome(() => code.decode(shards, size, shard_size))
    == outcome(() => code.decode(emptied_unless(shards, shard_size), size))

  halves = List.filled_by(2 * (k + r), _ => random_entry(edit rng, half_size))
  expect outcome(() => code.decode_halves(halves, size, shard_size))
    == outcome(() => code.decode_halves(emptied_unless(halves, half_size), size))
}
