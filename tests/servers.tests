// The fake cluster that the tests of repairs and reads fetch from.

import piggyback { Code, Half, Piece, Reading, Repair, Savings, Side }
import ./stripes { counting_stripe, random_stripe, read_half, resize }

// Each server holds a shard. A test may damage those, or set any of the faults.
pub data Servers {
  code: Code,
  shards: List<List<u8>>,

  // They refuse these halves.
  bad: List<Half> = [],

  // They cut or pad these halves of a repair to another size.
  resized: Map<Half, Size> = Map(),

  // Each of these goes down once it has sent so many halves of a repair.
  answers_left: Map<Int, Int> = Map(),

  // This is about the latest repair or read.
  log: Log = Log {},
}

pub data Log {
  requests: List<List<Half>> = [],
  piece_requests: List<List<Piece>> = [],
  sent: List<Half> = [],
  refusing_shards: List<Int> = [],
  went_back_to_one: Bool = false,
}

// They hold the bytes 1, 2, 3 and so on.
pub fn Servers.counting(k: Int, r: Int, shard_size: Size) -> Servers {
  code = Code(k, r)
  Servers { shards: counting_stripe(code, shard_size), code }
}

// They hold random shards of 6 bytes.
pub fn Servers.random(code: Code) -> Servers { Servers { shards: random_stripe(code, 6), code } }

pub fn Servers.repair(
  edit self,
  lost: [Int],
  unavailable: [Int] = [],
  shard_size: Int? = none,
) -> Repair {
  @log = Log {}
  code = copy @code
  code.repair(lost, unavailable, halves => @fetch(halves), shard_size)
}

// Cuts whatever is left of a shard into two equal halves.
pub fn Servers.fetch(edit self, halves: [Half]) -> List<List<u8>?> {
  expect halves.all(half => not @log.sent.has(half))
  if halves.any(half => @log.refusing_shards.has(half.shard)) { @log.went_back_to_one = true }
  @log.requests.push(copy halves)
  halves.map(half => @answer(half))
}

fn Servers.answer(edit self, half: Half) -> List<u8>? {
  if @bad.has(half) or @answers_left.get(half.shard) == 0 {
    @log.refusing_shards.push(half.shard)
    return none
  }

  if edit @answers_left.get(half.shard) is some(left) { left -= 1 }
  @log.sent.push(half)
  bytes = read_half(@shards, half)
  resize(bytes, @resized.get(half) else bytes.size)
}

// Repairs the shards, and checks the rules that hold for every repair that succeeds.
pub fn Servers.expect_repair(edit self, lost: [Int], unavailable: [Int] = []) {
  k = @code.data_count()
  shard_size = @shards[lost[0]].size
  repair = @repair(lost, unavailable)
  expect repair.shards == lost.map(shard => @shards[shard])
  expect @log.sent.size <= 2 * k
  if @log.went_back_to_one {
    expect Set.of(lost + unavailable + @log.refusing_shards).size > @code.parity_count()
  }

  expect @log.sent.all(half => not lost.has(half.shard) and not unavailable.has(half.shard))
  expect repair.savings
    == Savings { fetched_bytes: shard_size / 2 * @log.sent.size, ordinary_bytes: shard_size * k }
}

// The servers give what they have of each piece. The last shard has to be intact, for its size.
pub fn Servers.read(edit self, offset: Int, length: Int, unavailable: [Int] = []) -> Reading {
  @log = Log {}
  code = copy @code
  shard_size = @shards[@shards.size - 1].size
  code.read(shard_size, offset, length, unavailable, pieces => {
    @log.piece_requests.push(copy pieces)
    pieces.map(piece => {
      side: Side = if piece.offset < shard_size / 2 { :first } else { :second }
      if @bad.has(Half { shard: piece.shard, side }) { return none }
      some(copy @shards[piece.shard][piece.offset..].first_items(piece.length))
    })
  })
}
