// Reading the data from a stripe in which single halves are missing.

part of piggyback

// Like `decode`, but takes an entry for every half: shard 0's first and second, then shard 1's, and
// so on. Any `data_count` first halves with as many second ones are enough, and sometimes fewer.
pub fn Code.decode_halves(self, halves: [List<u8>?], data_size: Int) -> List<u8> fails Problem {
  claim every stored: List<List<u8>> {
    if succeeds and @is_stripe(stored) and are_halves_left_of(halves, stored) {
      result.size == data_size and result.is_prefix_of(@data_in(stored))
    }
  }

  // It succeeds if the halves that it's given determine the data shards.
  claim every stored: List<List<u8>> {
    every good: List<Half> {
      if @is_stripe(stored)
          and are_halves_left_of(halves, stored)
          and 0 <= data_size <= @data_in(stored).size
          and are_given(halves, good)
          and @determines_data(good) {
        succeeds
      }
    }
  }

  expect_count(2 * @shard_count(), halves.size)
  given = given_halves(halves)
  lost = List.filled_by(@data_count(), shard => shard).filter(shard => not is_whole(halves, shard))
  solution = planner.solve(@layout, lost, [], given) else {
    whole = List.filled_by(@shard_count(), shard => shard).count(shard => is_whole(halves, shard))
    fail :too_few_shards(Mismatch { expected: @data_count(), actual: whole })
  }

  half_size = common_size(given.map(half => bytes_at(halves, half)))
  if data_size < 0 or data_size > 2 * half_size * @data_count() { fail :bad_data_size(data_size) }

  var rebuilt = List<List<u8>>()
  inputs = solution.halves.map(half => bytes_at(halves, half))
  Mixer(inputs.size, solution.recipes).run(inputs, half_size, edit rebuilt)

  var pieces = List<[u8]>()
  for shard in 0..@data_count() {
    if lost.find(shard) is some(index) {
      pieces.push(rebuilt[index])
    } else {
      pieces.push(bytes_at(halves, Half { shard, side: :first }))
      pieces.push(bytes_at(halves, Half { shard, side: :second }))
    }
  }

  first_bytes(pieces, data_size)
}

// Each half that isn't missing is as it was stored.
pub spec fn are_halves_left_of(halves: [List<u8>?], stored: [[u8]]) -> Bool {
  halves.size == 2 * stored.size and every shard in 0..stored.size {
    (halves[2 * shard] is none or halves[2 * shard] == stripe.bytes_of(stored, first_half(shard)))
      and (halves[2 * shard + 1] is none
        or halves[2 * shard + 1] == stripe.bytes_of(stored, second_half(shard)))
  }
}

pub spec fn are_given(halves: [List<u8>?], good: [Half]) -> Bool {
  every half in good { is_given(halves, half) }
}

pub spec fn is_given(halves: [List<u8>?], half: Half) -> Bool {
  at = 2 * half.shard + if half.side is :first { 0 } else { 1 }
  0 <= at < halves.size and halves[at] is not none
}

pub spec fn Code.determines_data(self, halves: [Half]) -> Bool {
  @determines(halves, range_list(0, @data_count()))
}

fn given_halves(halves: [List<u8>?]) -> List<Half> {
  claim every half: Half { result.has(half) == is_given(halves, half) }

  var given = List<Half>()
  for at, entry in halves {
    if entry is none { continue }
    given.push(Half { shard: at / 2, side: if at % 2 == 0 { :first } else { :second } })
  }

  given
}

fn is_whole(halves: [List<u8>?], shard: Int) -> Bool {
  halves[2 * shard] is not none and halves[2 * shard + 1] is not none
}

fn bytes_at(halves: [List<u8>?], half: Half) -> [u8] {
  from halves

  halves[2 * half.shard + half.side.offset(1)] else panic("the half was given")
}
