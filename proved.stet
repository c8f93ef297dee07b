// Rules that span several calls, proved of the calls as a user makes them.

import ./core/layout { max_shard_size }
import ./piggyback { Code, Half, Piece, Plan, Problem, Side }

// Whatever was encoded, a plan gives back exactly the lost shards, if `data_count` others are left.
pub fn plan_gives_back(
  code: Code,
  bytes: [u8],
  lost: [Int],
  unavailable: [Int],
  whole_only: [Int],
) -> Bool fails Problem {
  claim if succeeds { result }
  claim if code.can_spare(lost, unavailable) and code.has_shards(whole_only) { succeeds }
  claim never panics
  claim terminates

  shards = code.encode(bytes)
  plan = code.plan(lost, unavailable, whole_only)
  halves = plan.halves.map(half => copy half.within(shards[half.shard]))
  prove plan.is_given(halves, shards)
  plan.rebuild(halves) == lost.map(shard => shards[shard])
}

// Naming shards that only come whole never costs a plan, and costs at most a half for each of them
// that the usual plan splits. If it splits none, nothing changes.
pub proof fn whole_shards_cost_little(
  code: Code,
  lost: [Int],
  unavailable: [Int],
  whole_only: [Int],
) {
  require code.has_shards(whole_only)
  claim if code.plan(lost, unavailable) returns usual {
    code.plan(lost, unavailable, whole_only) returns plan
      and plan.halves.size <= usual.halves.size + code.split_count(usual.halves, whole_only)
      and if piggyback.splits_none(usual.halves, whole_only) { plan.halves == usual.halves }
  }
}

// `repair` gives back the lost shards, whichever halves are refused. Any good halves that determine
// them will do, such as `data_count` on each side, or those of `data_count` whole shards.
pub fn repair_gives_back(
  code: Code,
  bytes: [u8],
  lost: [Int],
  unavailable: [Int],
  refused: [Half],
) -> Bool fails Problem {
  spec good = good_halves(code, lost + unavailable, refused)

  claim if succeeds { result }
  claim if can_do_without(code, lost, unavailable, refused) { succeeds }
  claim never panics
  claim terminates

  shards = code.encode(bytes)
  repair = code.repair(
    lost,
    unavailable,
    halves => serve(shards, refused, [], halves),
  ) catch problem {
    prove piggyback.is_served_from(shards) and piggyback.never_refuses(good)
    fail problem
  }

  prove piggyback.is_served_from(shards)

  // A repair only succeeds if the lost shards exist.
  prove every shard in lost { 0 <= shard < shards.size }
  repair.shards == lost.map(shard => shards[shard])
}

// If it's told the shard size, the bad halves can instead arrive as any bytes of another size.
pub fn repair_survives_wrong_sizes(
  code: Code,
  bytes: [u8],
  lost: [Int],
  unavailable: [Int],
  bad: [Half],
  instead: [List<u8>?],
) -> Bool fails Problem {
  spec good = good_halves(code, lost + unavailable, bad)

  require code.shard_size(bytes.size) <= max_shard_size
  require instead.size == bad.size, none_has_size(instead, code.shard_size(bytes.size) / 2)
  claim if succeeds { result }
  claim if can_do_without(code, lost, unavailable, bad) { succeeds }

  shards = code.encode(bytes)
  shard_size = code.shard_size(bytes.size)
  repair = code.repair(
    lost,
    unavailable,
    halves => serve(shards, bad, instead, halves),
    shard_size,
  ) catch problem {
    prove piggyback.is_served_from(shards) and piggyback.never_refuses(good)
    fail problem
  }

  prove piggyback.is_served_from(shards)
  repair.shards == lost.map(shard => shards[shard])
}

fn none_has_size(entries: [List<u8>?], size: Int) -> Bool {
  entries.all(entry => not (entry is some(bytes) and bytes.size == size))
}

// Answers for each bad half with its entry in `instead`, or refuses it if it has none.
fn serve(shards: [List<u8>], bad: [Half], instead: [List<u8>?], halves: [Half]) -> List<List<u8>?>
    fails Problem {
  spec half_size = (shards.first() else []).size / 2

  claim if shards.all(shard => shard.size % 2 == 0) { succeeds }

  // These describe the answers that count, with no shard size and with the true one.
  claim if succeeds and instead.is_empty() { serves(shards, bad, halves, result) }
  claim if succeeds
      and none_has_size(instead, half_size)
      and shards.all(shard => shard.size == 2 * half_size) {
    serves(shards, bad, halves, piggyback.kept(result, half_size))
  }

  halves.map(half => {
    if bad.find(half) is some(index) { return copy try instead.get(index) }
    some(copy half.within(shards[half.shard]))
  })
}

// The answers are as they were stored, and only bad halves are refused.
spec fn serves(shards: [[u8]], bad: [Half], halves: [Half], answers: [[u8]?]) -> Bool {
  piggyback.are_from(shards, halves, answers) and every good: List<Half> {
    if every half in good { not bad.has(half) } { piggyback.refuse_none(good, halves, answers) }
  }
}

// The shards exist, and the halves that are neither down nor bad determine the lost ones, or
// include `data_count` on each side.
spec fn can_do_without(code: Code, lost: [Int], unavailable: [Int], bad: [Half]) -> Bool {
  opaque

  claim if result {
    code.can_repair_from(good_halves(code, lost + unavailable, bad), lost, unavailable)
  } by {
    enough_are_good(code, lost + unavailable, bad, lost)
  }

  down = lost + unavailable
  code.has_shards(down)
    and (code.determines_shards(good_halves(code, down, bad), lost)
      or has_k_of_each_side(code, down, bad))
}

spec fn has_k_of_each_side(code: Code, down: [Int], bad: [Half]) -> Bool {
  good_count(code, down, bad, :first) >= code.data_count()
    and good_count(code, down, bad, :second) >= code.data_count()
}

// How many halves on one side are neither bad nor part of a shard that's down.
spec fn good_count(code: Code, down: [Int], bad: [Half], side: Side) -> Int {
  range_list(0, code.shard_count())
    .count(shard => { not down.has(shard) and not bad.has(Half { shard, side }) })
}

spec fn good_halves(code: Code, down: [Int], bad: [Half]) -> [Half] {
  claim every half: Half {
    result.has(half)
      == (0 <= half.shard < code.shard_count() and not down.has(half.shard) and not bad.has(half))
  }

  shards = range_list(0, code.shard_count())
  firsts = shards.map(shard => Half { shard, side: :first })
  seconds = shards.map(shard => Half { shard, side: :second })
  prove every half: Half {
    if 0 <= half.shard < code.shard_count() {
      firsts[half.shard] == half or seconds[half.shard] == half
    }
  } by {
    cases half.side
  }

  (firsts + seconds).filter(half => not down.has(half.shard) and not bad.has(half))
}

proof fn enough_are_good(code: Code, down: [Int], bad: [Half], shards: [Int]) {
  claim if has_k_of_each_side(code, down, bad) {
    code.determines_shards(good_halves(code, down, bad), shards)
  }

  good = good_halves(code, down, bad)
  piggyback.k_of_each_side_determine(code, good, shards)
}

// `decode` returns what was encoded, from any `data_count` shards.
pub fn decode_gives_back(code: Code, bytes: [u8], missing: [Int]) -> Bool fails Problem {
  claim if succeeds { result }
  claim if left_count(code, missing) >= code.data_count() { succeeds }
  claim never panics
  claim terminates

  shards = code.encode(bytes)
  left = List.filled_by(shards.size, shard => {
    if missing.has(shard) { none } else { some(shards[shard]) }
  })

  prove piggyback.are_left_of(left, shards)
  code.decode(left, bytes.size) == bytes
}

// If it's told the shard size, the other shards can be any bytes of another size.
pub fn decode_survives_wrong_sizes(
  code: Code,
  bytes: [u8],
  bad: [Int],
  instead: [List<u8>?],
) -> Bool fails Problem {
  require code.shard_size(bytes.size) <= max_shard_size
  require instead.size == bad.size, none_has_size(instead, code.shard_size(bytes.size))
  claim if succeeds { result }
  claim if left_count(code, bad) >= code.data_count() { succeeds }

  shards = code.encode(bytes)
  left = List.filled_by(shards.size, shard => {
    if bad.find(shard) is some(index) { copy instead[index] } else { some(shards[shard]) }
  })

  code.decode(left, bytes.size, code.shard_size(bytes.size)) == bytes
}

spec fn left_count(code: Code, missing: [Int]) -> Int {
  range_list(0, code.shard_count()).count(shard => not missing.has(shard))
}

// `decode_halves` returns it from any halves that determine it, such as `data_count` on each side.
pub fn decode_halves_gives_back(code: Code, bytes: [u8], missing: [Half]) -> Bool fails Problem {
  claim if succeeds { result }
  claim if code.determines_data(good_halves(code, [], missing)) { succeeds }
  claim if has_k_of_each_side(code, [], missing) { succeeds }
  claim never panics
  claim terminates

  shards = code.encode(bytes)
  left = List.filled_by(2 * shards.size, at => {
    half = Half { shard: at / 2, side: if at % 2 == 0 { :first } else { :second } }
    if missing.has(half) { none } else { some(copy half.within(shards[half.shard])) }
  })

  prove piggyback.are_halves_left_of(left, shards)
  prove piggyback.has_entries(left, good_halves(code, [], missing))
  proof enough_are_good(code, [], missing, range_list(0, code.data_count()))
  code.decode_halves(left, bytes.size) == bytes
}

// If it's told the shard size, the other halves can be any bytes of another size.
pub fn decode_halves_survives_wrong_sizes(
  code: Code,
  bytes: [u8],
  bad: [Half],
  instead: [List<u8>?],
) -> Bool fails Problem {
  require code.shard_size(bytes.size) <= max_shard_size
  require instead.size == bad.size, none_has_size(instead, code.shard_size(bytes.size) / 2)
  claim if succeeds { result }
  claim if code.determines_data(good_halves(code, [], bad)) { succeeds }
  claim if has_k_of_each_side(code, [], bad) { succeeds }

  shards = code.encode(bytes)
  halves = List.filled_by(2 * shards.size, at => {
    Half { shard: at / 2, side: if at % 2 == 0 { :first } else { :second } }
  })

  left = serve(shards, bad, instead, halves)
  spec counted = piggyback.kept(left, code.shard_size(bytes.size) / 2)
  prove piggyback.refuse_none(good_halves(code, [], bad), halves, counted)
  prove every shard in 0..shards.size {
    halves[2 * shard] == Half { shard, side: :first }
      and halves[2 * shard + 1] == Half { shard, side: :second }
  }

  prove piggyback.are_halves_left_of(counted, shards)
  prove piggyback.has_entries(counted, good_halves(code, [], bad))
  proof enough_are_good(code, [], bad, range_list(0, code.data_count()))
  code.decode_halves(left, bytes.size, code.shard_size(bytes.size)) == bytes
}

// `read` returns exactly its range of what was encoded, whichever halves the servers refuse.
pub fn read_gives_back(
  code: Code,
  bytes: [u8],
  offset: Size,
  length: Size,
  unavailable: [Int],
  refused: [Half],
) -> Bool fails Problem {
  require offset + length <= bytes.size
  claim if succeeds { result }

  shards = code.encode(bytes)
  shard_size = code.shard_size(bytes.size)
  prove code.is_stripe_of(shards, shard_size)
  reading = code.read(shard_size, offset, length, unavailable, pieces => {
    serve_pieces(shards, shard_size, refused, pieces)
  })

  prove piggyback.is_read_from(shards)
  prove reading.bytes.size == length and code.has_at(shards, offset, reading.bytes)
  reading.bytes == bytes[offset..offset + length]
}

// It succeeds for any range, if `data_count` halves can be had on each side.
pub fn read_survives_bad_halves(
  code: Code,
  bytes: [u8],
  offset: Size,
  length: Size,
  unavailable: [Int],
  refused: [Half],
) fails Problem {
  spec good = good_halves(code, unavailable, refused)

  require code.shard_size(bytes.size) <= max_shard_size
  require offset + length <= code.data_count() * code.shard_size(bytes.size)
  claim if code.has_shards(unavailable) and has_k_of_each_side(code, unavailable, refused) {
    succeeds
  }

  shards = code.encode(bytes)
  shard_size = code.shard_size(bytes.size)
  prove are_intact(good, shards, shard_size, refused)
  _ = code.read(shard_size, offset, length, unavailable, pieces => {
    serve_pieces(shards, shard_size, refused, pieces)
  }) catch problem {
    prove piggyback.always_delivers(good, shard_size)
    prove not code.can_read_from(good, shard_size, offset, length, unavailable)
    proof enough_are_good(code, unavailable, refused, range_list(0, code.data_count()))
    proof piggyback.data_determines_any_range(code, good, shard_size, offset, length)
    fail problem
  }
}

// Gives what the shards have of each piece, which is less than all of it if one was cut short.
fn serve_pieces(
  shards: [List<u8>],
  shard_size: Int,
  refused: [Half],
  pieces: [Piece],
) -> List<List<u8>?> {
  claim piggyback.pieces_are_from(shards, pieces, result)
  claim every good: List<Half> {
    if are_intact(good, shards, shard_size, refused) {
      piggyback.deliver_all(good, shard_size, pieces, result)
    }
  }

  claim never panics

  pieces.map(piece => {
    half = Half {
      shard: piece.shard,
      side: if piece.offset < shard_size / 2 { :first } else { :second },
    }

    if refused.has(half) { return none }
    shard = try shards.get(piece.shard)
    some(copy (try shard.slice(piece.offset, shard.size)).first_items(try Size.of(piece.length)))
  })
}

spec fn are_intact(halves: [Half], shards: [[u8]], shard_size: Int, refused: [Half]) -> Bool {
  opaque

  every half in halves {
    not refused.has(half) and (shards.get(half.shard) else []).size == shard_size
  }
}

// A failing drive can leave any bytes, of any size. A call may refuse them, but it never panics,
// whatever it's told of the shard size.
pub fn damage_never_panics(
  code: Code,
  shards: [List<u8>],
  lost: [Int],
  unavailable: [Int],
  whole_only: [Int],
  refused: [Half],
  left: [List<u8>?],
  data_size: Int,
  shard_size: Int?,
) {
  require shards.size == code.shard_count()
  claim never panics

  _ = rebuild_from(code, shards, lost, unavailable, whole_only) catch _ {}
  _ = code.repair(
    lost,
    unavailable,
    halves => serve(shards, refused, [], halves),
    shard_size,
  ) catch _ {}
  _ = code.decode(left, data_size, shard_size) catch _ {}
  _ = code.decode_halves(left, data_size, shard_size) catch _ {}
}

fn rebuild_from(
  code: Code,
  shards: [List<u8>],
  lost: [Int],
  unavailable: [Int],
  whole_only: [Int],
) -> List<List<u8>> fails Problem {
  plan = code.plan(lost, unavailable, whole_only)
  plan.rebuild(plan.halves.map(half => copy half.within(shards[half.shard])))
}

// Nor does a read panic or hang, whatever its numbers are, and whatever is left of the shards.
pub fn no_read_panics(
  code: Code,
  shards: [List<u8>],
  shard_size: Int,
  offset: Int,
  length: Int,
  unavailable: [Int],
  refused: [Half],
) {
  claim never panics
  claim terminates

  _ = code.read(shard_size, offset, length, unavailable, pieces => {
    serve_pieces(shards, shard_size, refused, pieces)
  }) catch _ {}
}

// Nor does a report, whatever number it's given for the shard size.
pub fn no_report_panics(code: Code, plan: Plan, shard_size: Int) {
  claim never panics

  _ = plan.savings(shard_size) catch _ {}
  _ = code.savings(shard_size) catch _ {}
}
