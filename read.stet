// Reading a range of the data, even while servers are down.
//
// Each position is a stripe of its own, with one byte of every half. A read plans for each band of
// positions by itself, and asks for what all the bands need in one request.

part of piggyback

import ./core/coverage { are_lean, are_complete_before, fit }
import ./core/extent as extents { Extent }
import ./core/gathered { Gathered, is_stored }
import ./core/stretch as stretches { Stretch, found_at, halves_at, total_size }

pub type Piece = stretches.Piece

// `refused` has each half that `fetch` refused a piece of, by shard, with first halves first.
pub data Reading { bytes: List<u8>, fetched_bytes: Int, refused: List<Half> }

// Returns `length` bytes from `offset` in the data, which is the data shards end to end. It never
// asks a shard in `unavailable`, and rebuilds just the wanted bytes that it can't fetch.
//
// `fetch` is given a list of pieces, which it may read in parallel. Each lies within one half. It
// returns the bytes of each, in that order, or none for one that it couldn't get. An answer of the
// wrong length counts as none. It's then called with what's needed in place of those halves.
pub fn Code.read<E>(
  self,
  shard_size: Int,
  offset: Int,
  length: Int,
  unavailable: [Int],
  fetch: fn([Piece]) -> List<List<u8>?> fails Problem | E,
) -> Reading fails Problem | E {
  // If all that `fetch` delivered came from one stripe, the result is that range of its data.
  claim if succeeds {
    every stored: List<List<u8>> {
      if @is_stripe_of(stored, shard_size) and is_read_from(stored) {
        result.bytes.size == length and @has_at(stored, offset, result.bytes)
      }
    }
  }

  claim before ask_for_pieces(pieces, _) {
    every piece in pieces {
      @is_helper(piece.shard, [], unavailable) and is_in_one_half(piece, shard_size)
    }
  }

  // Even if all of a request arrives, the total is no more than ordinary decoding's.
  claim before ask_for_pieces(pieces, _) {
    bytes_read() + pieces.sum(piece => piece.length) <= @ordinary_read(shard_size, length)
  }

  claim if succeeds { result.fetched_bytes == bytes_read() }

  // It succeeds if the available halves that are never refused determine the wanted bytes.
  claim every good: List<Half> {
    if @can_read_from(good, shard_size, offset, length, unavailable)
        and always_delivers(good, shard_size) {
      succeeds
    }
  }

  claim if not @is_valid_read(shard_size, offset, length, unavailable) {
    fails and ask_for_pieces never called
  }

  half_size = checked_half_size(shard_size)
  @expect_shards(unavailable)
  data_size = 2 * @data_count() * half_size
  if offset < 0 or length < 0 or offset > data_size - length {
    fail :bad_range(BadRange { offset, length, data_size })
  }

  prove every stored: List<List<u8>> {
    if @is_stripe_of(stored, shard_size) { @data_in(stored).size == data_size }
  } by {
    stripe.size_when_joined(stored.first_items(@data_count()), shard_size)
  }

  if length == 0 { return Reading { bytes: [], fetched_bytes: 0, refused: [] } }

  extent = Extent { data_count: @layout.data_count, half_size, start: offset, end: offset + length }
  prove every good: List<Half> {
    if @determines_range(good, shard_size, offset, length) { @determines_extent(good, extent) }
  } by {
    range_is_its_positions(self, good, extent)
  }

  var reader = Reader {}, fetched_bytes = 0
  loop {
    decreases @unrefused_count(reader.refused)
    invariant every good: List<Half> {
      if always_delivers(good, shard_size) {
        every half in good { not reader.refused.has(half) }
      }
    }

    invariant fit(@layout, extent, reader.arrived.stretches)
    invariant are_lean(@layout, extent, reader.arrived.stretches)
    invariant fetched_bytes == total_size(reader.arrived.stretches) == bytes_read()
    invariant every half in reader.refused { @is_helper(half.shard, [], unavailable) }
    invariant every stored: List<List<u8>> {
      if @is_stripe_of(stored, shard_size) and is_read_from(stored) {
        reader.arrived.is_from(stored)
      }
    }

    request = @next_request(extent, unavailable, reader.arrived.stretches, reader.refused)
    refusal_count = reader.refused.size
    spec refused_before = reader.refused
    pieces = request.map(stretch => stretch.piece(extent.half_size))
    proof coverage.lean_is_cheap(@layout, extent, reader.arrived.stretches + request)
    prove pieces.sum(piece => piece.length) == total_size(request)

    // A read fetches at most `data_count` whole shards, so its count of bytes can't overflow.
    prove bytes_read() + total_size(request)
      <= @ordinary_read(shard_size, length)
      <= max_shards * max_shard_size
    answers = ask_for_pieces(pieces, fetch)
    expect_count(request.size, answers.size)
    prove every stored: List<List<u8>> {
      if @is_stripe_of(stored, shard_size) and pieces_are_from(stored, pieces, answers) {
        are_stored(stored, request, answers)
      }
    }

    prove every good: List<Half> {
      if deliver_all(good, shard_size, pieces, answers) {
        every half in good { not is_missed(half, request, answers) }
      }
    } by {
      good_are_not_missed(good, extent, request, pieces, answers)
    }

    proof delivered_was_asked_for(request, answers)
    proof coverage.fewer_are_lean(
      @layout,
      extent,
      reader.arrived.stretches,
      delivered(request, answers),
      request,
    )
    fetched_bytes += reader.record(request, answers)
    if reader.refused.size == refusal_count { break }
    proof a_missed_stretch_leaves_fewer(self, refused_before, request, reader.refused)
  }

  var refused = reader.refused.sorted_by(half => (half.shard, Int(half.side)))
  refused.dedup()
  bytes = (take reader.arrived).into_data(@layout, extent) else panic("the last request was enough")
  Reading { bytes, fetched_bytes, refused }
}

// A claim can't name the calls of a closure, so they all go through here.
fn ask_for_pieces<E>(
  pieces: [Piece],
  fetch: fn([Piece]) -> List<List<u8>?> fails Problem | E,
) -> List<List<u8>?> fails Problem | E {
  fetch(pieces)
}

// What a read has learned so far. `refused` has the half of each piece that didn't arrive.
type Reader { arrived: Gathered = Gathered(), refused: List<Half> = [] }

// Returns how many bytes arrived.
fn Reader.record(edit self, request: [Stretch], take answers: List<List<u8>?>) -> Int {
  proved require answers.size == request.size, total_size(request) <= Int.max_value()
  claim never panics
  claim result == total_size(delivered(request, answers)) and 0 <= result <= total_size(request)
  claim @arrived.stretches == old @arrived.stretches + delivered(request, answers)
  claim if @refused.size == old @refused.size {
    delivered(request, answers) == request
  } else {
    any stretch in request { @refused.has(stretch.half) }
  }

  claim every stored: List<List<u8>> {
    if (old @arrived).is_from(stored) and are_stored(stored, request, answers) {
      @arrived.is_from(stored)
    }
  }

  claim every half: Half {
    @refused.has(half) == ((old @refused).has(half) or is_missed(half, request, answers))
  }

  var size = 0
  for index, answer in take answers {
    invariant size == total_size(delivered(request, (old answers)[..index]))
    invariant 0 <= size <= total_size(request[..index])
    invariant @refused.size == old @refused.size
      or any stretch in request { @refused.has(stretch.half) }
    invariant if @refused.size == old @refused.size {
      delivered(request, (old answers)[..index]) == request[..index]
    }

    stretch = request[index]
    match take answer {
      some(bytes) if bytes.size == stretch.band.size() => {
        size += bytes.size
        @arrived.add(stretch, bytes)
      }
      else => @refused.push(stretch.half)
    }
  }

  size
}

// Returns what would finish the read, if all of it arrived.
fn Code.next_request(
  self,
  extent: Extent,
  unavailable: [Int],
  arrived: [Stretch],
  refused: [Half],
) -> List<Stretch> fails Problem {
  proved require every half in refused { @is_helper(half.shard, [], unavailable) }
  proved require extent.data_count == @data_count()
  proved require fit(@layout, extent, arrived), are_lean(@layout, extent, arrived)
  claim if succeeds {
    every stretch in result {
      @is_helper(stretch.half.shard, [], unavailable) and not refused.has(stretch.half)
    }
  }

  claim if succeeds {
    fit(@layout, extent, result) and are_lean(@layout, extent, arrived + result)
  }

  claim if succeeds {
    are_complete_before(@layout, extent, arrived + result, extent.half_size)
  }

  claim every good: List<Half> {
    if @determines_extent(good, extent) and every half in good {
      @is_helper(half.shard, [], unavailable) and not refused.has(half)
    } {
      succeeds
    }
  }

  claim never panics
  claim terminates

  helpers = @helpers([], unavailable + shards_of(refused))
  last_resort = other_halves(refused)
  var needed = List<Stretch>()
  bands = extent.bands()
  for index, band in bands {
    invariant fit(@layout, extent, needed) and are_lean(@layout, extent, arrived + needed)
    invariant are_complete_before(@layout, extent, arrived + needed, extents.end_of(bands[..index]))
    invariant every stretch in needed {
      @is_helper(stretch.half.shard, [], unavailable)
        and not refused.has(stretch.half)
        and stretch.band.end <= extents.end_of(bands[..index])
    }

    wanted = extent.wanted_at(band.start)
    halves = @halves_to_fetch(wanted, halves_at(arrived, band.start), helpers, last_resort)
      else fail :too_few_shards(Mismatch { expected: @data_count(), actual: helpers.size })
    added = halves.map(half => Stretch { half, band })
    proof stretches.earlier_ones_add_nothing(arrived, needed, band.start)
    proof coverage.one_more_band(@layout, extent, arrived + needed, band, halves, added)
    prove arrived + (needed + added) == (arrived + needed) + added
    needed.append(added)
  }

  request = stretches.merged(needed)
  proof coverage.fewer_are_lean(@layout, extent, arrived, request, needed)
  proof coverage.more_are_complete(@layout, extent, arrived, needed, request)
  request
}

// Chooses the halves that one band needs, beyond those in hand. `helpers` have refused nothing.
fn Code.halves_to_fetch(
  self,
  wanted: [Half],
  in_hand: [Half],
  helpers: [Int],
  last_resort: [Half],
) -> List<Half>? {
  proved require are_new(@layout, in_hand), in_hand.size <= 2 * @data_count(), @has_shards(helpers)
  proved require every half in wanted + in_hand + last_resort { 0 <= half.shard < @shard_count() }
  claim if result is some(halves) {
    are_new(@layout, in_hand + halves)
      and planner.determines_halves(@layout, in_hand + halves, wanted)
  }

  claim if result is some(halves) {
    in_hand.size + halves.size <= 2 * @data_count() and if wanted.is_empty() { halves.is_empty() }
  }

  claim if result is some(halves) {
    every half in halves { helpers.has(half.shard) or last_resort.has(half) }
  }

  claim every good: List<Half> {
    if planner.determines_halves(@layout, good, wanted)
        and every half in good { helpers.has(half.shard) or last_resort.has(half) } {
      result is not none
    }
  }

  claim never panics
  claim terminates

  // The wanted halves come first, so that none is rebuilt if it can be fetched. If they all can,
  // leaving out the others saves most of the time that planning takes.
  var candidates = wanted.filter(half => helpers.has(half.shard))
  lacking = wanted.filter(half => not helpers.has(half.shard) and not in_hand.has(half))
  if not lacking.is_empty() { candidates += order_for(lacking, helpers) + last_resort }

  prove every good: List<Half> {
    if planner.determines_halves(@layout, good, wanted)
        and every half in good { helpers.has(half.shard) or last_resort.has(half) } {
      planner.determines_halves(@layout, in_hand + candidates, wanted)
    }
  } by {
    planner.halves_determine_themselves(@layout, wanted)
    planner.more_determine_halves(
      @layout,
      if lacking.is_empty() { wanted } else { good },
      in_hand + candidates,
      wanted,
    )
  }

  sums = try planner.solve_halves(@layout, wanted, in_hand, candidates)
  proof planner.what_is_made_is_determined(@layout, sums.weights, in_hand + sums.halves, wanted)
  sums.halves
}

// The first halves are a plain Reed-Solomon stripe, so piggybacks are only worth peeling where a
// second half has to be rebuilt anyway.
fn order_for(lacking: [Half], helpers: [Int]) -> List<Half> {
  claim every half: Half { result.has(half) == helpers.has(half.shard) }

  if lacking.any(half => half.side is :second) { return planner.second_halves_first(helpers) }
  firsts = helpers.map(shard => Half { shard, side: :first })
  firsts + helpers.map(shard => Half { shard, side: :second })
}
