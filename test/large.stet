// Runs large stripes through a built program. The shard size is no multiple of a vector or a block.

import piggyback { Code, Half, Piece, Side }
import random

const shard_size = 16_000_006

data WrongBytes { step: Text }

fn main() {
  code = Code(10, 4)
  var rng = random.new(1)
  bytes = rng.bytes(10 * shard_size - 7)
  shards = code.encode(bytes)

  // No shard, a few or all of them only come whole.
  for whole_count in [0, 3, 14] {
    for lost in 0..code.shard_count() {
      plan = code.plan([lost], whole_only: List.filled_by(whole_count, shard => shard))
      var rebuilt = List<List<u8>>()
      plan.rebuild_into(plan.halves.map(half => half.within(shards[half.shard])), edit rebuilt)
      if rebuilt != [shards[lost]] { fail WrongBytes { step: "rebuilding shard {lost}" } }
    }
  }

  survivors = List.filled_by(14, shard => if shard < 4 { none } else { some(shards[shard]) })
  if code.decode(survivors, bytes.size) != bytes { fail WrongBytes { step: "decoding" } }

  // Seven shards have each lost a half.
  halves = List.filled_by(28, at => {
    half = Half { shard: at / 2, side: Side.all[at % 2] }
    is_bad = half.shard < 7 and half.side == Side.all[half.shard % 2]
    if is_bad { none } else { some(copy half.within(shards[half.shard])) }
  })

  if code.decode_halves(halves, bytes.size) != bytes { fail WrongBytes { step: "decoding halves" } }

  repair = code.repair([0], [], wanted => {
    wanted.map(half => copy halves[2 * half.shard + Int(half.side)])
  })

  if repair.shards != [shards[0]] { fail WrongBytes { step: "repairing around bad halves" } }

  // Given the shard size, a padded shard and a half that was cut short count as missing.
  var padded = copy survivors
  padded[0] = shards[0] + [0, 0]
  if code.decode(padded, bytes.size, shard_size) != bytes {
    fail WrongBytes { step: "decoding around a padded shard" }
  }

  var cut = copy halves
  cut[3] = copy shards[1][shard_size / 2 + 1..]
  if code.decode_halves(cut, bytes.size, shard_size) != bytes {
    fail WrongBytes { step: "decoding around a short half" }
  }

  sized = code.repair(
    [0],
    [],
    wanted => wanted.map(half => copy cut[2 * half.shard + Int(half.side)]),
    shard_size,
  )
  if sized.shards != [shards[0]] { fail WrongBytes { step: "repairing around a short half" } }

  // Shard 4 is down and shard 7 refuses. The ranges start and end at different positions.
  for (offset, length) in [(5, bytes.size - 5), (4 * shard_size + 1001, shard_size - 3_000_000)] {
    reading = code.read(shard_size, offset, length, [4], pieces => serve(shards, 7, pieces))
    if reading.bytes != bytes[offset..][..length] {
      fail WrongBytes { step: "reading at {offset}" }
    }
  }
}

fn serve(shards: [List<u8>], refusing: Int, pieces: [Piece]) -> List<List<u8>?> {
  pieces.map(piece => {
    if piece.shard == refusing { return none }
    some(copy shards[piece.shard][piece.offset..][..piece.length])
  })
}
