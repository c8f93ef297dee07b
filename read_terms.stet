// The words that the claims about a read use, and the lemmas that its proofs do. None of this runs.

part of piggyback

pub spec fn Code.is_stripe_of(self, shards: [[u8]], shard_size: Int) -> Bool {
  @is_stripe(shards) and 2 * stripe.half_size(shards) == shard_size
}

// The data in these shards has these bytes at this offset.
pub spec fn Code.has_at(self, shards: [[u8]], offset: Int, bytes: [u8]) -> Bool {
  opaque

  appears_at(@data_in(shards), bytes, offset)
}

pub spec fn Code.is_valid_read(
  self,
  shard_size: Int,
  offset: Int,
  length: Int,
  unavailable: [Int],
) -> Bool {
  is_shard_size(shard_size)
    and 0 <= offset <= offset + length <= @data_count() * shard_size
    and @has_shards(unavailable)
}

// The read is valid, and these halves of the available shards determine its bytes.
pub spec fn Code.can_read_from(
  self,
  halves: [Half],
  shard_size: Int,
  offset: Int,
  length: Int,
  unavailable: [Int],
) -> Bool {
  @is_valid_read(shard_size, offset, length, unavailable)
    and @determines_range(halves, shard_size, offset, length)
    and every half in halves { @is_helper(half.shard, [], unavailable) }
}

// These halves determine each one that has a byte in the range.
pub spec fn Code.determines_range(
  self,
  halves: [Half],
  shard_size: Int,
  offset: Int,
  length: Int,
) -> Bool {
  opaque

  every half: Half {
    if 0 <= half.shard < @data_count() and is_in_range(half, shard_size / 2, offset, length) {
      planner.determines_half(@layout, halves, half)
    }
  }
}

spec fn is_in_range(half: Half, half_size: Int, offset: Int, length: Int) -> Bool {
  start = extents.number_of(half) * half_size
  max(start, offset) < min(start + half_size, offset + length)
}

// Halves that determine the data shards determine any range of them.
pub proof fn data_determines_any_range(
  code: Code,
  halves: [Half],
  shard_size: Int,
  offset: Int,
  length: Int,
) {
  claim if code.determines_data(halves) {
    code.determines_range(halves, shard_size, offset, length)
  }

  prove every half: Half {
    if code.determines_data(halves) and 0 <= half.shard < code.data_count() {
      planner.determines_half(code.layout, halves, half)
    }
  } by {
    prove range_list(0, code.data_count())[half.shard] == half.shard
  }
}

// Every call of `fetch` so far has answered for each piece, and has refused none in these halves.
pub spec fn always_delivers(good: [Half], shard_size: Int) -> Bool {
  ask_for_pieces never failed and every ask_for_pieces(pieces, _) returned answers {
    deliver_all(good, shard_size, pieces, answers)
  }
}

pub spec fn deliver_all(
  good: [Half],
  shard_size: Int,
  pieces: [Piece],
  answers: [List<u8>?],
) -> Bool {
  opaque

  answers.size == pieces.size and every index, piece in pieces {
    if is_in_one_half(piece, shard_size) and good.has(half_with(piece, shard_size)) {
      has_length(answers[index], piece.length)
    }
  }
}

pub spec fn half_with(piece: Piece, shard_size: Int) -> Half {
  Half { shard: piece.shard, side: if piece.offset < shard_size / 2 { :first } else { :second } }
}

// The piece isn't empty, and lies within one half.
pub spec fn is_in_one_half(piece: Piece, shard_size: Int) -> Bool {
  end = piece.offset + piece.length
  0 <= piece.offset < end <= shard_size
    and (2 * end <= shard_size or 2 * piece.offset >= shard_size)
}

// Every piece that `fetch` has delivered so far is that piece of these shards.
pub spec fn is_read_from(stored: [[u8]]) -> Bool {
  every ask_for_pieces(pieces, _) returned answers { pieces_are_from(stored, pieces, answers) }
}

// An answer of the wrong length may hold anything.
pub spec fn pieces_are_from(stored: [[u8]], pieces: [Piece], answers: [List<u8>?]) -> Bool {
  opaque

  every index in 0..min(pieces.size, answers.size) {
    if answers[index] is some(bytes) and bytes.size == pieces[index].length {
      appears_at(stored.get(pieces[index].shard) else [], bytes, pieces[index].offset)
    }
  }
}

spec fn are_stored(stored: [[u8]], request: [Stretch], answers: [List<u8>?]) -> Bool {
  every index in 0..min(request.size, answers.size) {
    if answers[index] is some(bytes) and bytes.size == request[index].band.size() {
      is_stored(stored, request[index], bytes)
    }
  }
}

pub spec fn has_length(answer: List<u8>?, length: Int) -> Bool {
  answer is some(bytes) and bytes.size == length
}

// Some stretch of this half didn't arrive.
spec fn is_missed(half: Half, request: [Stretch], answers: [List<u8>?]) -> Bool {
  any index in 0..min(request.size, answers.size) {
    request[index].half == half and not has_length(answers[index], request[index].band.size())
  }
}

// Ordinary decoding fetches both halves of `data_count` shards, at each position that's wanted.
pub spec fn Code.ordinary_read(self, shard_size: Int, length: Int) -> Int {
  2 * @data_count() * min(length, shard_size / 2)
}

// The size of all the pieces that `fetch` has delivered so far.
pub spec fn bytes_read() -> Int { Reader.record.calls.sum(call => call.result else 0) }

// The stretches that these answers deliver.
spec fn delivered(request: [Stretch], answers: [List<u8>?]) -> [Stretch] {
  claim every stretch in result { request.has(stretch) }

  last = answers.size - 1
  stretch = request.get(last) else return []
  earlier = delivered(request, answers[..last])
  if has_length(answers[last], stretch.band.size()) { earlier + [stretch] } else { earlier }
}

proof fn delivered_was_asked_for(request: [Stretch], answers: [List<u8>?]) {
  require answers.size <= request.size
  claim stretches.are_within(delivered(request, answers), request[..answers.size])

  if answers.size > 0 {
    delivered_was_asked_for(request, answers[..answers.size - 1])
  }
}

spec fn Code.determines_extent(self, halves: [Half], extent: Extent) -> Bool {
  opaque

  every position in 0..extent.half_size {
    planner.determines_halves(@layout, halves, extent.wanted(position))
  }
}

proof fn range_is_its_positions(code: Code, halves: [Half], extent: Extent) {
  spec length = extent.end - extent.start

  require extent.data_count == code.data_count()
  require code.determines_range(halves, 2 * extent.half_size, extent.start, length)

  claim code.determines_extent(halves, extent)

  prove every position in 0..extent.half_size {
    every half in extent.wanted(position) {
      0 <= half.shard < code.data_count()
        and is_in_range(half, extent.half_size, extent.start, length)
    }
  }
}

proof fn good_are_not_missed(
  good: [Half],
  extent: Extent,
  request: [Stretch],
  pieces: [Piece],
  answers: [List<u8>?],
) {
  require every stretch in request { extent.is_aligned(stretch.band) }
  require pieces == request.map(stretch => stretch.piece(extent.half_size))
  require deliver_all(good, 2 * extent.half_size, pieces, answers)
  claim every half in good { not is_missed(half, request, answers) }
}

proof fn a_missed_stretch_leaves_fewer(
  code: Code,
  before: [Half],
  request: [Stretch],
  after: [Half],
) {
  require every half in before { after.has(half) }
  require every stretch in request {
    0 <= stretch.half.shard < code.shard_count() and not before.has(stretch.half)
  }

  require any stretch in request { after.has(stretch.half) }
  claim code.unrefused_count(after) < code.unrefused_count(before)

  if request.first_where(stretch => after.has(stretch.half)) is some(missed) {
    a_refusal_leaves_fewer(code, before, [missed.half], after)
  }
}
