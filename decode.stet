// Getting all the data back, from what is left of the shards or of their halves.

part of piggyback

// Returns the `data_size` bytes that were encoded. It takes an entry for every shard, with none for
// those that are missing, and any `data_count` of them are enough.
//
// Give `shard_size` if you know it. A shard of any other size then counts as missing. Without it,
// shards that were all cut or padded alike give wrong bytes.
pub fn Code.decode(self, shards: [List<u8>?], data_size: Int, shard_size: Int? = none) -> List<u8>
    fails Problem {
  spec left = kept(shards, shard_size)

  claim every stored: List<List<u8>> {
    if succeeds and @is_stripe(stored) and are_left_of(left, stored) {
      result.size == data_size and result.is_prefix_of(@data_in(stored))
    }
  }

  claim every stored: List<List<u8>> {
    if @is_stripe(stored)
        and are_left_of(left, stored)
        and 0 <= data_size <= @data_in(stored).size
        and left.count(shard => shard is not none) >= @data_count()
        and is_absent_or_valid(shard_size) {
      succeeds
    }
  }

  _ = shard_size.map(checked_half_size)
  expect_count(@shard_count(), shards.size)
  usable = usable_of(shards, shard_size)
  halves = cut_in_halves(usable)
  missing = broken_shards(halves)
  lost = missing.filter(shard => shard < @data_count())
  proof helpers_are_the_shards_left(self, usable, lost, missing)
  plan = @plan(lost, missing)

  // The shards are compared whole, so that a failure gives the sizes that the caller has.
  half_size = half_of(common_entry_size(usable))
  @data_from(halves, half_size, lost, plan, data_size)
}

// Like `decode`, but takes an entry for every half: shard 0's first and second, then shard 1's, and
// so on. Any `data_count` first halves with as many second ones are enough, and sometimes fewer.
// If you give `shard_size`, an entry that isn't half that size counts as missing.
pub fn Code.decode_halves(
  self,
  halves: [List<u8>?],
  data_size: Int,
  shard_size: Int? = none,
) -> List<u8> fails Problem {
  spec left = kept(halves, halved(shard_size))

  claim every stored: List<List<u8>> {
    if succeeds and @is_stripe(stored) and are_halves_left_of(left, stored) {
      result.size == data_size and result.is_prefix_of(@data_in(stored))
    }
  }

  // It succeeds if the halves that it's given determine the data shards.
  claim every stored: List<List<u8>> {
    every good: List<Half> {
      if @is_stripe(stored)
          and are_halves_left_of(left, stored)
          and 0 <= data_size <= @data_in(stored).size
          and has_entries(left, good)
          and @determines_data(good)
          and is_absent_or_valid(shard_size) {
        succeeds
      }
    }
  }

  claim never panics
  claim terminates

  right_size = shard_size.map(checked_half_size)
  expect_count(2 * @shard_count(), halves.size)
  usable = usable_of(halves, right_size)
  broken = broken_shards(usable)
  lost = broken.filter(shard => shard < @data_count())
  plan = @plan_from(given_halves(usable), lost) else fail :too_few_shards(Mismatch {
    expected: @data_count(),
    actual: @shard_count() - broken.size,
  })

  prove every stored: List<List<u8>> {
    if @is_stripe(stored) and are_halves_left_of(usable, stored) {
      all_have_size(usable, stripe.half_size(stored))
    }
  }

  @data_from(usable, common_entry_size(usable), lost, plan, data_size)
}

// Rebuilds the lost data shards by the plan, and returns the first `data_size` bytes of the data.
// `halves` has an entry for every half, as `decode_halves` takes them.
fn Code.data_from(
  self,
  halves: [[u8]?],
  half_size: Size,
  lost: [Int],
  plan: Plan,
  data_size: Int,
) -> List<u8> fails Problem {
  proved require half_size <= max_list_size, all_have_size(halves, half_size)
  proved require plan.is_for(self, lost), has_entries(halves, plan.halves)
  proved require every shard in 0..@data_count() {
    lost.has(shard) or has_both_halves(halves, shard)
  }

  claim every stored: List<List<u8>> {
    if @is_stripe(stored) and are_halves_left_of(halves, stored) {
      succeeds == (0 <= data_size <= @data_in(stored).size)
        and if succeeds {
          result.size == data_size and result.is_prefix_of(@data_in(stored))
        }
    }
  }

  claim never panics
  claim terminates

  // Some half has an entry, so `half_size` is that of the stripe.
  spec sample = plan.halves.first() else first_half(0)
  proof if lost.size > 0 {
    generator.no_half_comes_from_nothing(@layout, first_half(lost[0]))
  }

  prove has_entry(halves, sample)
  prove every stored: List<List<u8>> {
    if @is_stripe(stored) and are_halves_left_of(halves, stored) {
      @data_in(stored).size == 2 * half_size * @data_count()
    }
  } by {
    stripe.size_when_joined(stored.first_items(@data_count()), 2 * stripe.half_size(stored))
  }

  if data_size < 0 or data_size > 2 * half_size * @data_count() { fail :bad_data_size(data_size) }

  var rebuilt = List<List<u8>>()
  inputs = entries_for(halves, plan.halves)
  prove every stored: List<List<u8>> {
    if @is_stripe(stored) and are_halves_left_of(halves, stored) { plan.is_given(inputs, stored) }
  }

  plan.rebuild_into(inputs, edit rebuilt)
  var bytes = List<u8>()
  bytes.reserve(data_size)
  for shard in 0..@data_count() {
    invariant every stored: List<List<u8>> {
      if @is_stripe(stored) and are_halves_left_of(halves, stored) {
        bytes == stripe.joined(stored[..shard]).first_items(data_size)
      }
    }

    if lost.find(shard) is some(index) {
      extend_up_to(edit bytes, rebuilt[index], data_size)
    } else {
      extend_up_to(edit bytes, entry_for(halves, Half { shard, side: :first }), data_size)
      extend_up_to(edit bytes, entry_for(halves, Half { shard, side: :second }), data_size)
    }
  }

  bytes
}

// Plans to rebuild some data shards from these halves, which may include one of their own.
fn Code.plan_from(self, given: [Half], lost: [Int]) -> Plan? {
  proved require every half in given { 0 <= half.shard < @shard_count() }
  proved require every shard in lost { 0 <= shard < @data_count() }
  claim never panics
  claim terminates
  claim if result is some(plan) {
    plan.is_for(self, lost) and every half in plan.halves { given.has(half) }
  }

  claim every good: List<Half> {
    if @determines_data(good) and every half in good { given.has(half) } { result is not none }
  }

  prove planner.are_new(@layout, [])
  prove every good: List<Half> {
    if @determines_data(good) and every half in good { given.has(half) } {
      @determines_shards([] + given, lost)
    }
  } by {
    prove every shard in lost { range_list(0, @data_count())[shard] == shard }
    planner.fewer_lost_need_no_more(@layout, good, range_list(0, @data_count()), lost)
    planner.more_determine_shards(@layout, good, [] + given, lost)
  }

  solution = try planner.solve(@layout, lost, [], given)
  prove [] + solution.halves == solution.halves
  @plan_of(solution, lost)
}

// Borrows the usable entries, and leaves the others empty.
fn usable_of(entries: [List<u8>?], size: Int?) -> List<[u8]?> {
  from entries
  claim result == kept(entries, size)

  entries.map(entry => {
    if entry is some(bytes) and is_usable(bytes, size) { some(bytes[..]) } else { none }
  })
}

// Turns an entry for each shard into one for each half.
fn cut_in_halves(shards: [[u8]?]) -> List<[u8]?> {
  from shards
  proved require shards.size <= max_shards
  claim result.size == 2 * shards.size
  claim every index, shard in shards {
    is_cut_into(shard, result[2 * index], result[2 * index + 1])
  }

  claim never panics

  var halves = List<[u8]?>()
  halves.reserve(2 * shards.size)
  for shard in shards {
    halves.push(shard.map(bytes => bytes[..bytes.size / 2]))
    halves.push(shard.map(bytes => bytes[bytes.size / 2..]))
  }

  halves
}

// Like `common_size`, for the entries that aren't missing.
fn common_entry_size(entries: [[u8]?]) -> Size fails Problem {
  claim every size: Int {
    if all_have_size(entries, size) { succeeds }
  }

  claim if succeeds { result <= max_list_size and all_have_size(entries, result) }
  claim if succeeds {
    result == 0 or any entry in entries { entry?.size == result }
  }

  some(some(first)) = entries.first_where(entry => entry is not none) else return 0
  for entry in entries {
    if entry is some(bytes) and bytes.size != first.size {
      fail :wrong_size(Mismatch { expected: first.size, actual: bytes.size })
    }
  }

  first.size
}

fn given_halves(halves: [[u8]?]) -> List<Half> {
  claim every half: Half { result.has(half) == has_entry(halves, half) }

  var given = List<Half>()
  given.reserve(halves.size)
  for at, entry in halves {
    if entry is not none { given.push(nth_half(at)) }
  }

  given
}

// The shards that lack one half, or both.
fn broken_shards(halves: [[u8]?]) -> List<Int> {
  claim every shard in result { 0 <= shard < halves.size / 2 }
  claim every shard in 0..halves.size / 2 {
    result.has(shard) == not has_both_halves(halves, shard)
  }

  var broken = List<Int>()
  for shard in 0..halves.size / 2 {
    first = halves[half_index(Half { shard, side: :first })]
    second = halves[half_index(Half { shard, side: :second })]
    if first is none or second is none { broken.push(shard) }
  }

  broken
}

fn entries_for(halves: [[u8]?], wanted: [Half]) -> List<[u8]> {
  from halves
  proved require has_entries(halves, wanted)
  claim result.size == wanted.size
  claim every stored: List<List<u8>> {
    if are_halves_left_of(halves, stored) {
      result == wanted.map(half => stripe.bytes_of(stored, half))
    }
  }

  claim never panics

  wanted.map(half => entry_for(halves, half))
}

fn entry_for(halves: [[u8]?], half: Half) -> [u8] {
  from halves
  proved require has_entry(halves, half)
  claim never panics

  halves[half_index(half)] else panic("the half was given")
}

fn extend_up_to(edit bytes: List<u8>, more: [u8], limit: Int) {
  proved require bytes.size <= limit
  claim bytes == (old bytes + more).first_items(limit)

  bytes.extend(more.first_items(limit - bytes.size))
}
