// Getting all the data back, from what is left of the shards or of their halves.

part of piggyback

// Returns the `data_size` bytes that were encoded. It takes an entry for every shard, with none for
// those that are missing, and any `data_count` of them are enough.
//
// Give `shard_size` if you know it. A shard of any other size then counts as missing. Without it,
// shards that were all cut or padded alike give wrong bytes.
pub fn Code.decode(self, shards: [List<u8>?], data_size: Int, shard_size: Int? = none) -> List<u8>
    fails Problem {
  spec left = kept(shards, shard_size)

  claim every stored: List<List<u8>> {
    if succeeds and @is_stripe(stored) and are_left_of(left, stored) {
      result.size == data_size and result.is_prefix_of(@data_in(stored))
    }
  }

  claim every stored: List<List<u8>> {
    if @is_stripe(stored)
        and are_left_of(left, stored)
        and 0 <= data_size <= @data_in(stored).size
        and left.count(shard => shard is not none) >= @data_count()
        and is_absent_or_valid(shard_size) {
      succeeds
    }
  }

  _ = shard_size.map(checked_half_size)
  expect_count(@shard_count(), shards.size)
  usable = usable_of(shards, shard_size)
  var views = List<[u8]>(), present = List<[u8]>(), missing = List<Int>()
  for index, shard in usable {
    invariant views.size == index
      and every done in 0..index { views[done] == (usable[done] else []) }
    invariant every done in 0..index { missing.has(done) == (usable[done] is none) }
    invariant present.size == usable[..index].count(other => other is not none)
    invariant every done in missing { 0 <= done < index }
    invariant every bytes in present {
      any done in 0..index { usable[done] == bytes }
    }

    if shard is some(bytes) {
      views.push(bytes)
      present.push(bytes)
    } else {
      views.push([])
      missing.push(index)
    }
  }

  lost = missing.filter(shard => shard < @data_count())
  prove @helper_count(lost, missing) == usable.count(shard => shard is not none)
  prove every stored: List<List<u8>> {
    if @is_stripe(stored) {
      @data_in(stored).size == 2 * stripe.half_size(stored) * @data_count()
    }
  } by {
    stripe.size_when_joined(stored.first_items(@data_count()), 2 * stripe.half_size(stored))
  }

  plan = @plan(lost, missing)
  capacity = 2 * half_of(common_size(present)) * @data_count()
  if data_size < 0 or data_size > capacity { fail :bad_data_size(data_size) }
  prove every stored: List<List<u8>> {
    if @is_stripe(stored) and are_left_of(usable, stored) { capacity <= @data_in(stored).size }
  } by {
    prove if present.size > 0 { present[0].size == 2 * stripe.half_size(stored) }
    prove capacity == 0 or capacity == 2 * stripe.half_size(stored) * @data_count()
  }

  var rebuilt = List<List<u8>>()
  halves = plan.halves.map(half => half.within(views[half.shard]))
  prove every stored: List<List<u8>> {
    if @is_stripe(stored) and are_left_of(usable, stored) { plan.is_given(halves, stored) }
  } by {
    prove every half in plan.halves { views[half.shard] == stored[half.shard] }
  }

  plan.rebuild_into(halves, edit rebuilt)
  for index, shard in lost {
    invariant views.size == usable.size
    invariant every stored: List<List<u8>> {
      if @is_stripe(stored) and are_left_of(usable, stored) {
        every other in 0..@data_count() {
          views[other] == stored[other] or lost[index..].has(other)
        }
      }
    }

    views[shard] = rebuilt[index]
  }

  prove every stored: List<List<u8>> {
    if @is_stripe(stored) and are_left_of(usable, stored) {
      @data_in(stored) == stripe.joined(views[..@data_count()])
    }
  } by {
    prove views[..@data_count()] == stored.first_items(@data_count())
  }

  first_bytes(views[..@data_count()], data_size)
}

// Like `decode`, but takes an entry for every half: shard 0's first and second, then shard 1's, and
// so on. Any `data_count` first halves with as many second ones are enough, and sometimes fewer.
// If you give `shard_size`, an entry that isn't half that size counts as missing.
pub fn Code.decode_halves(
  self,
  halves: [List<u8>?],
  data_size: Int,
  shard_size: Int? = none,
) -> List<u8> fails Problem {
  spec left = kept(halves, halved(shard_size))

  claim every stored: List<List<u8>> {
    if succeeds and @is_stripe(stored) and are_halves_left_of(left, stored) {
      result.size == data_size and result.is_prefix_of(@data_in(stored))
    }
  }

  // It succeeds if the halves that it's given determine the data shards.
  claim every stored: List<List<u8>> {
    every good: List<Half> {
      if @is_stripe(stored)
          and are_halves_left_of(left, stored)
          and 0 <= data_size <= @data_in(stored).size
          and has_entries(left, good)
          and @determines_data(good)
          and is_absent_or_valid(shard_size) {
        succeeds
      }
    }
  }

  claim never panics
  claim terminates

  right_size = shard_size.map(checked_half_size)
  expect_count(2 * @shard_count(), halves.size)
  usable = usable_of(halves, right_size)
  given = given_halves(usable)
  broken = broken_shards(usable)
  lost = broken.filter(shard => shard < @data_count())
  prove every shard in 0..@data_count() { lost.has(shard) or has_both_halves(usable, shard) }
  plan = @plan_from(given, lost) else fail :too_few_shards(Mismatch {
    expected: @data_count(),
    actual: @shard_count() - broken.size,
  })

  prove if lost.is_empty() { has_both_halves(usable, 0) and given.has(first_half(0)) }
  present = entries_for(usable, given)
  prove every stored: List<List<u8>> {
    if @is_stripe(stored) and are_halves_left_of(usable, stored) {
      present[0].size == stripe.half_size(stored)
        and every bytes in present { bytes.size == present[0].size }
    }
  }

  half_size = common_size(present)
  prove every stored: List<List<u8>> {
    if @is_stripe(stored) and are_halves_left_of(usable, stored) {
      @data_in(stored).size == 2 * half_size * @data_count()
    }
  } by {
    stripe.size_when_joined(stored.first_items(@data_count()), 2 * stripe.half_size(stored))
  }

  if data_size < 0 or data_size > 2 * half_size * @data_count() { fail :bad_data_size(data_size) }

  var rebuilt = List<List<u8>>()
  inputs = entries_for(usable, plan.halves)
  prove every stored: List<List<u8>> {
    if @is_stripe(stored) and are_halves_left_of(usable, stored) { plan.is_given(inputs, stored) }
  }

  plan.rebuild_into(inputs, edit rebuilt)
  var pieces = List<[u8]>()
  for shard in 0..@data_count() {
    invariant every stored: List<List<u8>> {
      if @is_stripe(stored) and are_halves_left_of(usable, stored) {
        stripe.joined(pieces) == stripe.joined(stored[..shard])
      }
    }

    if lost.find(shard) is some(index) {
      pieces.push(rebuilt[index])
    } else {
      prove has_both_halves(usable, shard)
      pieces.push(entry_for(usable, Half { shard, side: :first }))
      pieces.push(entry_for(usable, Half { shard, side: :second }))
    }
  }

  first_bytes(pieces, data_size)
}

// Plans to rebuild some data shards from these halves, which may include one of their own.
fn Code.plan_from(self, given: [Half], lost: [Int]) -> Plan? {
  proved require every half in given { 0 <= half.shard < @shard_count() }
  proved require every shard in lost { 0 <= shard < @data_count() }
  claim never panics
  claim terminates
  claim if result is some(plan) {
    plan.is_for(self, lost) and every half in plan.halves { given.has(half) }
  }

  claim if result is not none { lost.is_empty() or not given.is_empty() }
  claim every good: List<Half> {
    if @determines_data(good) and every half in good { given.has(half) } { result is not none }
  }

  prove planner.are_new(@layout, [])
  prove every good: List<Half> {
    if @determines_data(good) and every half in good { given.has(half) } {
      @determines_shards([] + given, lost)
    }
  } by {
    prove every shard in lost { range_list(0, @data_count())[shard] == shard }
    planner.fewer_lost_need_no_more(@layout, good, range_list(0, @data_count()), lost)
    planner.more_determine_shards(@layout, good, [] + given, lost)
  }

  solution = try planner.solve(@layout, lost, [], given)
  proof if lost.size > 0 {
    generator.no_half_comes_from_nothing(@layout, first_half(lost[0]))
  }

  prove [] + solution.halves == solution.halves
  @plan_of(solution, lost)
}

fn given_halves(halves: [[u8]?]) -> List<Half> {
  claim every half: Half { result.has(half) == has_entry(halves, half) }

  var given = List<Half>()
  for at, entry in halves {
    if entry is none { continue }
    given.push(Half { shard: at / 2, side: if at % 2 == 0 { :first } else { :second } })
  }

  given
}

// The shards that lack one half, or both.
fn broken_shards(halves: [[u8]?]) -> List<Int> {
  claim every shard in result { 0 <= shard < halves.size / 2 }
  claim every shard in 0..halves.size / 2 {
    result.has(shard) == not has_both_halves(halves, shard)
  }

  var broken = List<Int>()
  for shard in 0..halves.size / 2 {
    if halves[2 * shard] is none or halves[2 * shard + 1] is none { broken.push(shard) }
  }

  broken
}

fn entries_for(halves: [[u8]?], wanted: [Half]) -> List<[u8]> {
  from halves
  proved require has_entries(halves, wanted)
  claim result.size == wanted.size
  claim every stored: List<List<u8>> {
    if are_halves_left_of(halves, stored) {
      result == wanted.map(half => stripe.bytes_of(stored, half))
    }
  }

  claim never panics

  wanted.map(half => entry_for(halves, half))
}

fn entry_for(halves: [[u8]?], half: Half) -> [u8] {
  from halves
  proved require has_entry(halves, half)
  claim never panics

  halves[2 * half.shard + half.side.offset(1)] else panic("the half was given")
}

// Borrows the usable entries, and leaves the others empty.
fn usable_of(entries: [List<u8>?], size: Int?) -> List<[u8]?> {
  from entries
  claim result == kept(entries, size)

  entries.map(entry => {
    if entry is some(bytes) and is_usable(bytes, size) { some(bytes[..]) } else { none }
  })
}

fn first_bytes(shards: [[u8]], count: Int) -> List<u8> {
  require count >= 0
  claim result == stripe.joined(shards).first_items(count)

  var bytes = List<u8>()
  bytes.reserve(count)
  for shard in shards { bytes.extend(shard.first_items(count - bytes.size)) }

  bytes
}
