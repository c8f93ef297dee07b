// The words that the claims about a read use. None of this runs.

part of piggyback

pub spec fn Code.is_stripe_of(self, shards: [[u8]], shard_size: Int) -> Bool {
  @is_stripe(shards) and 2 * stripe.half_size(shards) == shard_size
}

// The piece isn't empty, and lies within one half.
pub spec fn is_in_one_half(piece: Piece, shard_size: Int) -> Bool {
  end = piece.offset + piece.length
  0 <= piece.offset < end <= shard_size
    and (2 * end <= shard_size or 2 * piece.offset >= shard_size)
}

// Every piece that `fetch` has delivered so far is that piece of these shards.
pub spec fn is_read_from(stored: [[u8]]) -> Bool {
  every ask_for_pieces(pieces, _) returned answers { pieces_are_from(stored, pieces, answers) }
}

// An answer of the wrong length may hold anything.
pub spec fn pieces_are_from(stored: [[u8]], pieces: [Piece], answers: [List<u8>?]) -> Bool {
  every index in 0..min(pieces.size, answers.size) {
    if answers[index] is some(bytes) and bytes.size == pieces[index].length {
      appears_at(stored.get(pieces[index].shard) else [], bytes, pieces[index].offset)
    }
  }
}

spec fn are_stored(stored: [[u8]], request: [Stretch], answers: [List<u8>?]) -> Bool {
  every index in 0..min(request.size, answers.size) {
    if answers[index] is some(bytes) and bytes.size == request[index].band.size() {
      is_stored(stored, request[index], bytes)
    }
  }
}

pub spec fn has_length(answer: List<u8>?, length: Int) -> Bool {
  answer is some(bytes) and bytes.size == length
}

// Some stretch of this half didn't arrive.
spec fn is_missed(half: Half, request: [Stretch], answers: [List<u8>?]) -> Bool {
  any index in 0..min(request.size, answers.size) {
    request[index].half == half and not has_length(answers[index], request[index].band.size())
  }
}
