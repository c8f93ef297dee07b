// The words that the claims about decoding use, and its proofs' lemmas. None of this runs.

part of piggyback

// Each shard that isn't missing is as it was stored.
pub spec fn are_left_of(shards: [[u8]?], stored: [[u8]]) -> Bool {
  shards.size == stored.size
    and every index, shard in shards { shard is none or shard == stored[index] }
}

// Each half that isn't missing is as it was stored.
pub spec fn are_halves_left_of(halves: [[u8]?], stored: [[u8]]) -> Bool {
  halves.size == 2 * stored.size and every shard in 0..stored.size {
    (halves[2 * shard] is none or halves[2 * shard] == stripe.bytes_of(stored, first_half(shard)))
      and (halves[2 * shard + 1] is none
        or halves[2 * shard + 1] == stripe.bytes_of(stored, second_half(shard)))
  }
}

pub spec fn has_entries(halves: [[u8]?], good: [Half]) -> Bool {
  every half in good { has_entry(halves, half) }
}

pub spec fn has_entry(halves: [[u8]?], half: Half) -> Bool {
  at = 2 * half.shard + if half.side is :first { 0 } else { 1 }
  0 <= at < halves.size and halves[at] is not none
}

spec fn has_both_halves(halves: [[u8]?], shard: Int) -> Bool {
  has_entry(halves, first_half(shard)) and has_entry(halves, second_half(shard))
}

pub spec fn Code.determines_data(self, halves: [Half]) -> Bool {
  @determines_shards(halves, range_list(0, @data_count()))
}

spec fn all_have_size(entries: [[u8]?], size: Int) -> Bool {
  every entry in entries {
    if entry is some(bytes) { bytes.size == size }
  }
}

spec fn is_cut_into(shard: [u8]?, first: [u8]?, second: [u8]?) -> Bool {
  bytes = shard else return first is none and second is none
  first == bytes[..bytes.size / 2] and second == bytes[bytes.size / 2..]
}

proof fn helpers_are_the_shards_left(code: Code, shards: [[u8]?], lost: [Int], missing: [Int]) {
  require shards.size == code.shard_count(), every shard in lost { missing.has(shard) }
  require every index, shard in shards { missing.has(index) == (shard is none) }
  claim code.helper_count(lost, missing) == shards.count(shard => shard is not none)
}
