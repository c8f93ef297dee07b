// Reading a range of the data, even while servers are down.
//
// Each position is a stripe of its own, with one byte of every half. A read plans for each band of
// positions by itself, and asks for what all the bands need in one request.

part of piggyback

import ./core/extent as extents { Extent }
import ./core/gathered { Gathered, is_stored }
import ./core/stretch as stretches { Stretch, halves_at }

pub type Piece = stretches.Piece

// `refused` has each half that `fetch` refused a piece of, by shard, with first halves first.
pub data Reading { bytes: List<u8>, fetched_bytes: Int, refused: List<Half> }

// Returns `length` bytes from `offset` in the data, which is the data shards end to end. It never
// asks a shard in `unavailable`, and rebuilds just the wanted bytes that it can't fetch.
//
// `fetch` is given a list of pieces, which it may read in parallel. Each lies within one half. It
// returns the bytes of each, in that order, or none for one that it couldn't get. An answer of the
// wrong length counts as none. After a refusal, it's called with what's needed in that half's
// place.
pub fn Code.read<E>(
  self,
  shard_size: Int,
  offset: Int,
  length: Int,
  unavailable: [Int],
  fetch: fn([Piece]) -> List<List<u8>?> fails Problem | E,
) -> Reading fails Problem | E {
  // If all that `fetch` delivered came from one stripe, the result is that range of its data.
  claim every stored: List<List<u8>> {
    if succeeds and @is_stripe_of(stored, shard_size) and is_read_from(stored) {
      result.bytes.size == length and appears_at(@data_in(stored), result.bytes, offset)
    }
  }

  claim before ask_for_pieces(pieces, _) {
    every piece in pieces {
      @is_helper(piece.shard, [], unavailable) and is_in_one_half(piece, shard_size)
    }
  }

  half_size = half_of(ShardSize.of(shard_size) else fail :bad_shard_size(shard_size))
  @expect_shards(unavailable)
  data_size = 2 * @data_count() * half_size
  if offset < 0 or length < 0 or offset > data_size - length {
    fail :bad_range(BadRange { offset, length, data_size })
  }

  prove every stored: List<List<u8>> {
    if @is_stripe_of(stored, shard_size) { @data_in(stored).size == data_size }
  } by {
    stripe.size_when_joined(stored.first_items(@data_count()), shard_size)
  }

  if length == 0 { return Reading { bytes: [], fetched_bytes: 0, refused: [] } }

  extent = Extent { data_count: @layout.data_count, half_size, start: offset, end: offset + length }
  var reader = Reader {}
  loop {
    invariant every half in reader.refused { @is_helper(half.shard, [], unavailable) }
    invariant every stored: List<List<u8>> {
      if @is_stripe_of(stored, shard_size) and is_read_from(stored) {
        reader.arrived.is_from(stored)
      }
    }

    request = @next_request(extent, unavailable, reader.arrived.stretches, reader.refused)
    refusals = reader.refused.size
    pieces = request.map(stretch => stretch.piece(half_size))
    answers = ask_for_pieces(pieces, fetch)
    expect_count(request.size, answers.size)
    prove every stored: List<List<u8>> {
      if @is_stripe_of(stored, shard_size) and pieces_are_from(stored, pieces, answers) {
        are_stored(stored, request, answers)
      }
    }

    reader.record(request, answers)
    if reader.refused.size == refusals { break }
  }

  fetched_bytes = reader.arrived.stretches.sum(stretch => stretch.band.size())
  var refused = reader.refused.sorted_by(half => (half.shard, Int(half.side)))
  refused.dedup()
  Reading { bytes: (take reader.arrived).into_data(@layout, extent), fetched_bytes, refused }
}

// A claim can't name the calls of a closure, so they all go through here.
fn ask_for_pieces<E>(
  pieces: [Piece],
  fetch: fn([Piece]) -> List<List<u8>?> fails Problem | E,
) -> List<List<u8>?> fails Problem | E {
  fetch(pieces)
}

// What a read has learned so far. `refused` has the half of each piece that didn't arrive.
type Reader { arrived: Gathered = Gathered(), refused: List<Half> = [] }

fn Reader.record(edit self, request: [Stretch], take answers: List<List<u8>?>) {
  proved require answers.size == request.size
  claim every stored: List<List<u8>> {
    if (old @arrived).is_from(stored) and are_stored(stored, request, answers) {
      @arrived.is_from(stored)
    }
  }

  claim every half: Half {
    @refused.has(half) == ((old @refused).has(half) or is_missed(half, request, answers))
  }

  for index, answer in take answers {
    invariant every stored: List<List<u8>> {
      if (old @arrived).is_from(stored) and are_stored(stored, request, old answers) {
        @arrived.is_from(stored)
      }
    }

    invariant every half: Half {
      @refused.has(half)
        == ((old @refused).has(half) or is_missed(half, request, (old answers)[..index]))
    }

    stretch = request[index]
    match take answer {
      some(bytes) if bytes.size == stretch.band.size() => @arrived.add(stretch, bytes)
      else => @refused.push(stretch.half)
    }
  }
}

// Returns what would finish the read, if all of it arrived.
fn Code.next_request(
  self,
  extent: Extent,
  unavailable: [Int],
  arrived: [Stretch],
  refused: [Half],
) -> List<Stretch> fails Problem {
  proved require every half in refused { @is_helper(half.shard, [], unavailable) }
  claim if succeeds {
    every stretch in result {
      @is_helper(stretch.half.shard, [], unavailable)
        and not refused.has(stretch.half)
        and stretch.band.end <= extent.half_size
    }
  }

  helpers = @helpers([], unavailable + shards_of(refused))
  last_resort = other_halves(refused)
  var needed = List<Stretch>()
  for band in extent.bands() {
    invariant every stretch in needed {
      @is_helper(stretch.half.shard, [], unavailable)
        and not refused.has(stretch.half)
        and stretch.band.end <= extent.half_size
    }

    wanted = extent.wanted_at(band.start)
    halves = @halves_to_fetch(wanted, halves_at(arrived, band.start), helpers, last_resort)
      else fail :too_few_shards(Mismatch { expected: @data_count(), actual: helpers.size })
    needed.append(halves.map(half => Stretch { half, band }))
  }

  stretches.joined(needed)
}

// Chooses the halves that one band needs, beyond those in hand. `helpers` have refused nothing.
fn Code.halves_to_fetch(
  self,
  wanted: [Half],
  in_hand: [Half],
  helpers: [Int],
  last_resort: [Half],
) -> List<Half>? {
  claim if result is some(halves) {
    every half in halves { helpers.has(half.shard) or last_resort.has(half) }
  }

  // The wanted halves come first, so that none is rebuilt if it can be fetched.
  var candidates = wanted.filter(half => helpers.has(half.shard))
  lacking = wanted.filter(half => not helpers.has(half.shard) and not in_hand.has(half))
  if not lacking.is_empty() { candidates += order_for(lacking, helpers) + last_resort }

  (try planner.solve_halves(@layout, wanted, in_hand, candidates)).halves
}

// The first halves are a plain Reed-Solomon stripe, so piggybacks are only worth peeling where a
// second half has to be rebuilt anyway.
fn order_for(lacking: [Half], helpers: [Int]) -> List<Half> {
  claim every half: Half { result.has(half) == helpers.has(half.shard) }

  if lacking.any(half => half.side is :second) { return planner.second_halves_first(helpers) }
  firsts = helpers.map(shard => Half { shard, side: :first })
  firsts + helpers.map(shard => Half { shard, side: :second })
}
