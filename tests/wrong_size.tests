// Repairs that meet a helper whose shard is the wrong size, and aren't told the right one.

import piggyback { Code, Half, Measured, Problem, Side }
import random
import ./ranges { SeveralData, SeveralParities, WrongSize }
import ./stripes { counting_stripe, random_stripe, read_half }

fn stripe_with_shard_2_cut(size: Size) -> List<List<u8>> {
  var shards = counting_stripe(Code(4, 2), 4)
  shards[2].truncate(size)
  shards
}

fn problem_when_cut(size: Size) -> Problem {
  shards = stripe_with_shard_2_cut(size)
  _ = Code(4, 2)
      .repair([0], [], halves => halves.map(half => some(read_half(shards, half)))) catch problem {
    return problem
  }

  panic("the repair didn't notice")
}

test problem_when_cut {
  2 => :unequal_halves(Measured { shard: 1, size: 2 }, Measured { shard: 2, size: 1 })
  3 => :odd_shard(Measured { shard: 2, size: 3 })
}

fn message_when_cut(size: Size) -> Text { "{problem_when_cut(size)}" }

test message_when_cut {
  2 => "a half of shard 1 has 2 bytes, but a half of shard 2 has 1"
  3 => "shard 2 has 3 bytes, and can't be cut into equal halves"
}

fn fetch(shards: [List<u8>], shard_size: Int, wanted: [Half]) -> List<List<u8>?> {
  wanted.map(half => {
    shard = shards[half.shard]
    if shard.size == shard_size { some(copy half.within(shard)) } else { none }
  })
}

test "a fetch that knows the shard size gets around a helper that was cut short" {
  shards = stripe_with_shard_2_cut(each(2, 3))
  expect Code(4, 2).repair([0], [], wanted => fetch(shards, 4, wanted)).shards == [[1, 2, 3, 4]]
}

// One half may be wrong by itself, as when a file that was cut short is read by ranges.
test "whichever half is the wrong size, the failure names its shard and another" (
  k: SeveralData,
  r: SeveralParities,
  size: WrongSize,
  seed: Int,
) {
  var rng = random.new(seed)
  code = Code(k, r)
  shards = random_stripe(code, 6)
  lost = rng.below(k + r)

  // A refusal makes the order of the halves that arrive differ from any plan's.
  bad = rng.sample(code.plan([lost]).halves, rng.below(2))
  var arrived = List<Half>()
  _ = code.repair([lost], [], halves => {
    arrived.append(halves.filter(half => not bad.has(half)))
    halves.map(half => if bad.has(half) { none } else { some(read_half(shards, half)) })
  })

  for wrong in arrived {
    _ = code.repair([lost], [], halves => halves.map(half => {
      if bad.has(half) { return none }
      some(List.filled(if half == wrong { size } else { 3 }, u8(0)))
    })) catch problem {
      text = "{problem}"
      expect text.contains("shard {wrong.shard} has {size}")
      expect arrived.any(
        half => half.shard != wrong.shard and text.contains("shard {half.shard} has 3")
      )
      continue
    }

    panic("the repair didn't notice")
  }
}

test "whichever shard's size is odd, the failure names it" (shard: u8, half_size: u8, side: Side) {
  size = 2 * Int(half_size) + 1
  _ = Half { shard, side }.within(List.filled(size, u8(0))) catch problem {
    expect "{problem}".contains("shard {shard} has {size}")
    return
  }

  panic("it has no halves")
}
