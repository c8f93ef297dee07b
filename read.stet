// Reading a range of the data, even while servers are down.
//
// Each position is a stripe of its own, with one byte of every half. A read plans for each band of
// positions by itself, and asks for what all the bands need in one request.

part of piggyback

import ./core/coverage { are_lean, finish, fit }
import ./core/extent as extents { Extent }
import ./core/gathered { Gathered, is_stored }
import ./core/stretch as stretches { Stretch, found_at, halves_at, total_size }

pub type Piece = stretches.Piece

// `refused` has each half that `fetch` refused a piece of, by shard, with first halves first.
pub data Reading { bytes: List<u8>, fetched_bytes: Int, refused: List<Half> }

// Returns `length` bytes from `offset` in the data, which is the data shards end to end. It never
// asks a shard in `unavailable`, and rebuilds just the wanted bytes that it can't fetch.
//
// `fetch` is given a list of pieces, which it may read in parallel. Each lies within one half. It
// returns the bytes of each, in that order, or none for one that it couldn't get. An answer of the
// wrong length counts as none. After a refusal, it's called with what's needed in that half's
// place.
pub fn Code.read<E>(
  self,
  shard_size: Int,
  offset: Int,
  length: Int,
  unavailable: [Int],
  fetch: fn([Piece]) -> List<List<u8>?> fails Problem | E,
) -> Reading fails Problem | E {
  // If all that `fetch` delivered came from one stripe, the result is that range of its data.
  claim every stored: List<List<u8>> {
    if succeeds and @is_stripe_of(stored, shard_size) and is_read_from(stored) {
      result.bytes.size == length and appears_at(@data_in(stored), result.bytes, offset)
    }
  }

  claim before ask_for_pieces(pieces, _) {
    every piece in pieces {
      @is_helper(piece.shard, [], unavailable) and is_in_one_half(piece, shard_size)
    }
  }

  // Even if all of a request arrives, the total is no more than ordinary decoding's.
  claim before ask_for_pieces(pieces, _) {
    bytes_read() + pieces.sum(piece => piece.length) <= @ordinary_read(shard_size, length)
  }

  claim if succeeds { result.fetched_bytes == bytes_read() }

  half_size = half_of(ShardSize.of(shard_size) else fail :bad_shard_size(shard_size))
  @expect_shards(unavailable)
  data_size = 2 * @data_count() * half_size
  if offset < 0 or length < 0 or offset > data_size - length {
    fail :bad_range(BadRange { offset, length, data_size })
  }

  prove every stored: List<List<u8>> {
    if @is_stripe_of(stored, shard_size) { @data_in(stored).size == data_size }
  } by {
    stripe.size_when_joined(stored.first_items(@data_count()), shard_size)
  }

  if length == 0 { return Reading { bytes: [], fetched_bytes: 0, refused: [] } }

  extent = Extent { data_count: @layout.data_count, half_size, start: offset, end: offset + length }
  var reader = Reader {}, fetched_bytes = 0
  loop {
    invariant fit(@layout, extent, reader.arrived.stretches)
    invariant are_lean(@layout, extent, reader.arrived.stretches)
    invariant fetched_bytes == total_size(reader.arrived.stretches) == bytes_read()
    invariant every half in reader.refused { @is_helper(half.shard, [], unavailable) }
    invariant every stored: List<List<u8>> {
      if @is_stripe_of(stored, shard_size) and is_read_from(stored) {
        reader.arrived.is_from(stored)
      }
    }

    request = @next_request(extent, unavailable, reader.arrived.stretches, reader.refused)
    refusals = reader.refused.size
    pieces = request.map(stretch => stretch.piece(half_size))
    proof coverage.lean_is_cheap(@layout, extent, reader.arrived.stretches + request)
    prove pieces.sum(piece => piece.length) == total_size(request)
    prove bytes_read() + total_size(request) <= @ordinary_read(shard_size, length)
    answers = ask_for_pieces(pieces, fetch)
    expect_count(request.size, answers.size)
    prove every stored: List<List<u8>> {
      if @is_stripe_of(stored, shard_size) and pieces_are_from(stored, pieces, answers) {
        are_stored(stored, request, answers)
      }
    }

    proof delivered_was_asked_for(request, answers)
    proof coverage.fewer_are_lean(
      @layout,
      extent,
      reader.arrived.stretches,
      delivered(request, answers),
      request,
    )
    fetched_bytes += reader.record(request, answers)
    if reader.refused.size == refusals { break }
  }

  var refused = reader.refused.sorted_by(half => (half.shard, Int(half.side)))
  refused.dedup()
  Reading { bytes: (take reader.arrived).into_data(@layout, extent), fetched_bytes, refused }
}

// A claim can't name the calls of a closure, so they all go through here.
fn ask_for_pieces<E>(
  pieces: [Piece],
  fetch: fn([Piece]) -> List<List<u8>?> fails Problem | E,
) -> List<List<u8>?> fails Problem | E {
  fetch(pieces)
}

// What a read has learned so far. `refused` has the half of each piece that didn't arrive.
type Reader { arrived: Gathered = Gathered(), refused: List<Half> = [] }

// Returns how many bytes arrived.
fn Reader.record(edit self, request: [Stretch], take answers: List<List<u8>?>) -> Int {
  proved require answers.size == request.size
  claim result == total_size(delivered(request, answers))
  claim @arrived.stretches == old @arrived.stretches + delivered(request, answers)
  claim if @refused.size == old @refused.size { delivered(request, answers) == request }
  claim every stored: List<List<u8>> {
    if (old @arrived).is_from(stored) and are_stored(stored, request, answers) {
      @arrived.is_from(stored)
    }
  }

  claim every half: Half {
    @refused.has(half) == ((old @refused).has(half) or is_missed(half, request, answers))
  }

  var size = 0
  for index, answer in take answers {
    invariant size == total_size(delivered(request, (old answers)[..index]))
    invariant 0 <= size <= total_size(request[..index])
    invariant @arrived.stretches
      == old @arrived.stretches + delivered(request, (old answers)[..index])
    invariant @refused.size >= old @refused.size
    invariant if @refused.size == old @refused.size {
      delivered(request, (old answers)[..index]) == request[..index]
    }

    invariant every stored: List<List<u8>> {
      if (old @arrived).is_from(stored) and are_stored(stored, request, old answers) {
        @arrived.is_from(stored)
      }
    }

    invariant every half: Half {
      @refused.has(half)
        == ((old @refused).has(half) or is_missed(half, request, (old answers)[..index]))
    }

    stretch = request[index]
    match take answer {
      some(bytes) if bytes.size == stretch.band.size() => {
        size += bytes.size
        @arrived.add(stretch, bytes)
      }
      else => @refused.push(stretch.half)
    }
  }

  size
}

// Returns what would finish the read, if all of it arrived.
fn Code.next_request(
  self,
  extent: Extent,
  unavailable: [Int],
  arrived: [Stretch],
  refused: [Half],
) -> List<Stretch> fails Problem {
  proved require every half in refused { @is_helper(half.shard, [], unavailable) }
  proved require extent.data_count == @data_count()
  proved require fit(@layout, extent, arrived), are_lean(@layout, extent, arrived)
  claim if succeeds {
    every stretch in result {
      @is_helper(stretch.half.shard, [], unavailable) and not refused.has(stretch.half)
    }
  }

  claim if succeeds {
    fit(@layout, extent, result) and are_lean(@layout, extent, arrived + result)
  }

  claim if succeeds { finish(@layout, extent, arrived + result, extent.half_size) }

  helpers = @helpers([], unavailable + shards_of(refused))
  last_resort = other_halves(refused)
  var needed = List<Stretch>()
  bands = extent.bands()
  for index, band in bands {
    invariant fit(@layout, extent, needed) and are_lean(@layout, extent, arrived + needed)
    invariant finish(@layout, extent, arrived + needed, extents.end_of(bands[..index]))
    invariant every stretch in needed {
      @is_helper(stretch.half.shard, [], unavailable)
        and not refused.has(stretch.half)
        and stretch.band.end <= extents.end_of(bands[..index])
    }

    wanted = extent.wanted_at(band.start)
    halves = @halves_to_fetch(wanted, halves_at(arrived, band.start), helpers, last_resort)
      else fail :too_few_shards(Mismatch { expected: @data_count(), actual: helpers.size })
    added = halves.map(half => Stretch { half, band })
    proof stretches.earlier_ones_add_nothing(arrived, needed, band.start)
    proof coverage.one_more_band(@layout, extent, arrived + needed, band, halves, added)
    prove arrived + (needed + added) == (arrived + needed) + added
    needed.append(added)
  }

  request = stretches.joined(needed)
  proof coverage.fewer_are_lean(@layout, extent, arrived, request, needed)
  proof coverage.more_finish(@layout, extent, arrived, needed, request)
  request
}

// Chooses the halves that one band needs, beyond those in hand. `helpers` have refused nothing.
fn Code.halves_to_fetch(
  self,
  wanted: [Half],
  in_hand: [Half],
  helpers: [Int],
  last_resort: [Half],
) -> List<Half>? {
  claim if result is some(halves) {
    are_new(@layout, in_hand + halves) and planner.determine_all(@layout, in_hand + halves, wanted)
  }

  claim if result is some(halves) {
    in_hand.size + halves.size <= 2 * @data_count() and if wanted.is_empty() { halves.is_empty() }
  }

  claim if result is some(halves) {
    every half in halves { helpers.has(half.shard) or last_resort.has(half) }
  }

  // The wanted halves come first, so that none is rebuilt if it can be fetched.
  var candidates = wanted.filter(half => helpers.has(half.shard))
  lacking = wanted.filter(half => not helpers.has(half.shard) and not in_hand.has(half))
  if not lacking.is_empty() { candidates += order_for(lacking, helpers) + last_resort }

  sums = try planner.solve_halves(@layout, wanted, in_hand, candidates)
  proof planner.what_is_made_is_determined(@layout, sums.weights, in_hand + sums.halves, wanted)
  sums.halves
}

// The first halves are a plain Reed-Solomon stripe, so piggybacks are only worth peeling where a
// second half has to be rebuilt anyway.
fn order_for(lacking: [Half], helpers: [Int]) -> List<Half> {
  claim every half: Half { result.has(half) == helpers.has(half.shard) }

  if lacking.any(half => half.side is :second) { return planner.second_halves_first(helpers) }
  firsts = helpers.map(shard => Half { shard, side: :first })
  firsts + helpers.map(shard => Half { shard, side: :second })
}
