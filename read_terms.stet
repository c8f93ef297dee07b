// The words that the claims about a read use. None of this runs.

part of piggyback

pub spec fn Code.is_stripe_of(self, shards: [[u8]], shard_size: Int) -> Bool {
  @is_stripe(shards) and 2 * stripe.half_size(shards) == shard_size
}

// The piece isn't empty, and lies within one half.
pub spec fn is_in_one_half(piece: Piece, shard_size: Int) -> Bool {
  end = piece.offset + piece.length
  0 <= piece.offset < end <= shard_size
    and (2 * end <= shard_size or 2 * piece.offset >= shard_size)
}

// Every piece that `fetch` has delivered so far is that piece of these shards.
pub spec fn is_read_from(stored: [[u8]]) -> Bool {
  every ask_for_pieces(pieces, _) returned answers { pieces_are_from(stored, pieces, answers) }
}

// An answer of the wrong length may hold anything.
pub spec fn pieces_are_from(stored: [[u8]], pieces: [Piece], answers: [List<u8>?]) -> Bool {
  every index in 0..min(pieces.size, answers.size) {
    if answers[index] is some(bytes) and bytes.size == pieces[index].length {
      appears_at(stored.get(pieces[index].shard) else [], bytes, pieces[index].offset)
    }
  }
}

spec fn are_stored(stored: [[u8]], request: [Stretch], answers: [List<u8>?]) -> Bool {
  every index in 0..min(request.size, answers.size) {
    if answers[index] is some(bytes) and bytes.size == request[index].band.size() {
      is_stored(stored, request[index], bytes)
    }
  }
}

pub spec fn has_length(answer: List<u8>?, length: Int) -> Bool {
  answer is some(bytes) and bytes.size == length
}

// Some stretch of this half didn't arrive.
spec fn is_missed(half: Half, request: [Stretch], answers: [List<u8>?]) -> Bool {
  any index in 0..min(request.size, answers.size) {
    request[index].half == half and not has_length(answers[index], request[index].band.size())
  }
}

// Ordinary decoding fetches both halves of `data_count` shards, at each position that's wanted.
pub spec fn Code.ordinary_read(self, shard_size: Int, length: Int) -> Int {
  2 * @data_count() * min(length, shard_size / 2)
}

// The size of all the pieces that `fetch` has delivered so far.
pub spec fn bytes_read() -> Int { Reader.record.calls.sum(call => call.result else 0) }

// The stretches that these answers deliver.
spec fn delivered(request: [Stretch], answers: [List<u8>?]) -> [Stretch] {
  claim every stretch in result { request.has(stretch) }

  last = answers.size - 1
  stretch = request.get(last) else return []
  earlier = delivered(request, answers[..last])
  if has_length(answers[last], stretch.band.size()) { earlier + [stretch] } else { earlier }
}

proof fn delivered_was_asked_for(request: [Stretch], answers: [List<u8>?]) {
  require answers.size <= request.size
  claim stretches.are_within(delivered(request, answers), request[..answers.size])

  if answers.size > 0 {
    delivered_was_asked_for(request, answers[..answers.size - 1])
  }
}
