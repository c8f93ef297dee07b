// Reading a range. 1a is the first half of shard 1, and 2b is the second half of shard 2.

import piggyback { BadRange, Code, Mismatch, Piece, Reading }
import ./servers { Servers }
import ./stripes { counting_stripe, halves_named, numbers }

fn reading(first: Int, last: Int, fetched: Int, refused: Str = "") -> Reading {
  Reading { bytes: numbers(first, last), fetched_bytes: fetched, refused: halves_named(refused) }
}

fn zeros(pieces: [Piece]) -> List<List<u8>?> {
  pieces.map(piece => some(List.filled(piece.length, u8(0))))
}

fn no_request(_pieces: [Piece]) -> List<List<u8>?> { panic("nothing should be asked for") }

test "a range on servers that are up costs just its own bytes" {
  var servers = Servers.counting(4, 2, 20)
  outages: List<List<Int>> = [[], [2, 3, 4]]
  expect servers.read(15, 10, each(outages)) == reading(16, 25, fetched: 10)
  expect servers.log.piece_requests
    == [[Piece { shard: 0, offset: 15, length: 5 }, Piece { shard: 1, offset: 0, length: 5 }]]
}

test "a byte of a server that's down costs k, on either side" {
  var servers = Servers.counting(4, 2, 20)
  expect servers.read(2, 3, [0]) == reading(3, 5, fetched: 12)
  expect servers.read(12, 3, [0]) == reading(13, 15, fetched: 12)
}

test "piggybacks are used at just the positions that lack both bytes" {
  var servers = Servers.counting(4, 2, 20)
  expect servers.read(4, 13, [0]) == reading(5, 17, fetched: 46)
  expect servers.log.piece_requests.size == 1

  request = servers.log.piece_requests[0]
  costs =
    List.filled_by(10, at => request.count(piece => 0 <= at - piece.offset % 10 < piece.length))
  expect costs == [4, 4, 4, 4, 6, 6, 6, 4, 4, 4]
  expect request.filter(piece => piece.shard == 2 and piece.offset >= 10)
    == [Piece { shard: 2, offset: 10, length: 7 }]
}

test "the wanted bytes of other shards also serve to rebuild" {
  var servers = Servers.counting(10, 4, 20)
  expect servers.read(80, 20, [4]) == reading(81, 100, fetched: 130)
  expect servers.read(60, 60, [4]) == reading(61, 120, fetched: 130)
  expect servers.read(0, 200, [9]) == reading(1, 200, fetched: 200)
}

test "without the plain parity, a second half also costs its piggyback" {
  var servers = Servers.counting(4, 2, 20)
  expect servers.read(50, 2, [2, 4]) == reading(51, 52, fetched: 12)
  pieces = halves_named("0a 0b 1a 1b 3b 5b")
    .map(half => Piece { shard: half.shard, offset: half.side.offset(10), length: 2 })
  expect servers.log.piece_requests == [pieces]
}

test "a read goes back to helpers that have refused, when it can't do without" {
  var servers = Servers.counting(4, 2, 20)
  servers.bad = halves_named("1a 2b")
  expect servers.read(0, 20, [0]) == reading(1, 20, fetched: 80, refused: "1a 2b")
  expect servers.log.piece_requests.size == 2
}

test "first halves can be read when the second ones are beyond saving" {
  var servers = Servers.counting(4, 2, 20)
  servers.bad = halves_named("1b 2b")
  expect servers.read(2, 3, [0]) == reading(3, 5, fetched: 12)
  expect servers.read(12, 3, [0]) fails :too_few_shards(Mismatch { expected: 4, actual: 3 })
  expect servers.log.piece_requests.size == 1
}

test "bad halves that a read doesn't need aren't noticed, though they'd fail a decode" {
  var servers = Servers.counting(4, 2, 20)
  servers.bad = halves_named("1b 2b 3b")
  expect servers.read(0, 5) == reading(1, 5, fetched: 5)
}

// Refuses any piece that covers offset 11 of shard 0, offset 14 of shard 1 or offset 17 of shard 2.
fn around_bad_sectors(shards: [List<u8>], pieces: [Piece]) -> List<List<u8>?> {
  pieces.map(piece => {
    if [11, 14, 17].get(piece.shard) is some(bad) and 0 <= bad - piece.offset < piece.length {
      return none
    }

    some(copy shards[piece.shard][piece.offset..][..piece.length])
  })
}

test "a refused piece costs its whole half, so smaller ranges can succeed where one read fails" {
  code = Code(4, 2)
  shards = counting_stripe(code, 20)
  var requests = 0
  expect code.read(20, 10, 10, [], pieces => {
    requests += 1
    around_bad_sectors(shards, pieces)
  }) fails :too_few_shards(Mismatch { expected: 4, actual: 3 })

  expect requests == 2
  for offset in 0..80 {
    expect code.read(20, offset, 1, [], pieces => around_bad_sectors(shards, pieces)).bytes
      == [u8(offset + 1)]
  }
}

test "a short answer is a refusal" {
  var servers = Servers.counting(4, 2, 20)
  servers.shards[1].truncate(13)
  expect servers.read(30, 5) == reading(31, 35, fetched: 20, refused: "1b")
  expect servers.log.piece_requests.size == 2
  expect servers.log.piece_requests[0] == [Piece { shard: 1, offset: 10, length: 5 }]
  expect servers.log.piece_requests[1].all(piece => piece.shard != 1)
}

test "a half is listed once, though two pieces of it are refused" {
  var servers = Servers.counting(10, 4, 20)
  servers.bad = halves_named("10b")
  expect servers.read(17, 16, [0, 1]).refused == halves_named("10b")
  expect servers.log.piece_requests[0].count(piece => piece.shard == 10 and piece.offset >= 10) == 2
}

test "an empty range makes no request, whatever is down" {
  nothing = Reading { bytes: [], fetched_bytes: 0, refused: [] }
  outages: List<List<Int>> = [[], [0, 1, 2, 3, 4, 5]]
  expect Code(4, 2).read(20, each(0, 35, 80), 0, each(outages), no_request) == nothing
  expect Code(4, 2).read(0, 0, 0, [], no_request) == nothing
}

test "a bad range fails with its numbers, before any request" {
  most = Int.max_value()
  least = Int.min_value()
  (offset, length) =
    each((75, 6), (81, 0), (-1, 2), (5, -1), (most, most), (least, least), (1, most), (0, least))
  expect Code(4, 2).read(20, offset, length, [], no_request) fails :bad_range(BadRange {
    offset,
    length,
    data_size: 80,
  })
}

test "so does a bad shard size, an unknown shard or a hopeless read" {
  code = Code(4, 2)
  size = each(-2, -1, Int.min_value(), (1 << 47) + 2, Int.max_value() - 1)
  expect code.read(size, 0, 0, [], no_request) fails :bad_shard_size(size)
  expect code.read(21, 0, 0, [], no_request) fails :odd_shard_size(21)
  expect code.read(20, 0, 0, [6], no_request) fails :no_such_shard(6)
  expect code.read(20, 0, 1, [-1], no_request) fails :no_such_shard(-1)
  expect code.read(20, 55, 10, [0, 1, 2], no_request) fails :too_few_shards(_)
}

fn failure_from_before_the_start(shard_size: Int, unavailable: [Int]) -> Text {
  _ = Code(4, 2).read(shard_size, -1, 5, unavailable, no_request) catch problem {
    return "{problem}"
  }

  panic("it didn't fail")
}

// The shard size is checked first, then the unavailable shards, and then the range.
test failure_from_before_the_start {
  21, [6] => "a shard of 21 bytes can't be cut into equal halves"
  20, [6] => "there's no shard 6"
  20, []  => "can't read 5 bytes from offset -1: the data has 80"
}

test "a small read of huge shards is small" {
  shard_size = each(1 << 40, 1 << 47)
  var piece_counts = List<Int>()
  read = Code(10, 4).read(shard_size, 4 * shard_size + 5, 4096, [4], pieces => {
    piece_counts.push(pieces.size)
    zeros(pieces)
  })

  expect read == Reading { bytes: List.filled(4096, 0), fetched_bytes: 40_960, refused: [] }
  expect piece_counts == [10]
}

test "no memory is taken for bytes that never arrive" {
  expect Code(255, 1)
    .read(1 << 47, 0, 255 << 47, [], pieces => pieces.map(_ => none)) fails :too_few_shards(_)
}

data Offline { request: Int }

test "the fetcher's own error ends the read, unchanged" {
  var requests = 0
  expect Code(4, 2).read(20, 0, 5, [], pieces => {
    requests += 1
    if requests == 2 { fail Offline { request: requests } }
    pieces.map(_ => none)
  }) fails Offline { request: 2 }

  expect requests == 2
}

test "the fetcher has to answer for each piece" {
  expect Code(4, 2).read(20, 15, 10, [], pieces => zeros(pieces[1..])) fails :wrong_count(Mismatch {
    expected: 2,
    actual: 1,
  })
}
