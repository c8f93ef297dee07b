// Repairs that meet a helper whose shard is the wrong size, and aren't told the right one.

import piggyback { Code, Half, Measured, Problem, Side }
import random
import ./ranges { SeveralData, SeveralParities, WrongSize }
import ./servers { Servers }
import ./stripes { read_half }

fn with_shard_2_cut(size: Size) -> Servers {
  var servers = Servers.counting(4, 2, 4)
  servers.shards[2].truncate(size)
  servers
}

fn problem_when_cut(size: Size) -> Problem {
  var servers = with_shard_2_cut(size)
  _ = servers.repair([0]) catch problem { return problem }
  panic("the repair didn't notice")
}

test problem_when_cut {
  2 => :unequal_halves(Measured { shard: 1, size: 2 }, Measured { shard: 2, size: 1 })
  3 => :odd_shard(Measured { shard: 2, size: 3 })
}

fn message_when_cut(size: Size) -> Text { "{problem_when_cut(size)}" }

test message_when_cut {
  2 => "a half of shard 1 has 2 bytes, but a half of shard 2 has 1"
  3 => "shard 2 has 3 bytes, and can't be cut into equal halves"
}

test "a fetch that knows the shard size gets around a helper that was cut short" {
  shards = with_shard_2_cut(each(2, 3)).shards
  repair = Code(4, 2).repair([0], [], wanted => wanted.map(half => {
    if shards[half.shard].size == 4 { some(read_half(shards, half)) } else { none }
  }))

  expect repair.shards == [[1, 2, 3, 4]]
}

// One half may be wrong by itself, as when a file that was cut short is read by ranges.
test "whichever half is the wrong size, the failure names its shard and another" (
  k: SeveralData,
  r: SeveralParities,
  size: WrongSize,
  seed: Int,
) {
  var rng = random.new(seed)
  code = Code(k, r)
  var servers = Servers.random(code)
  lost = rng.below(k + r)

  // A refusal makes the order of the halves that arrive differ from any plan's.
  servers.bad = rng.sample(code.plan([lost]).halves, rng.below(2))
  _ = servers.repair([lost])
  arrived = copy servers.log.sent

  for wrong in arrived {
    servers.resized = Map.of([wrong], half => (half, Size(size)))
    _ = servers.repair([lost]) catch problem {
      text = "{problem}"
      expect text.contains("shard {wrong.shard} has {size}")
      expect arrived.any(
        half => half.shard != wrong.shard and text.contains("shard {half.shard} has 3")
      )
      continue
    }

    panic("the repair didn't notice")
  }
}

test "whichever shard's size is odd, the failure names it" (shard: u8, half_size: u8, side: Side) {
  size = 2 * Int(half_size) + 1
  _ = Half { shard, side }.within(List.filled(size, u8(0))) catch problem {
    expect "{problem}".contains("shard {shard} has {size}")
    return
  }

  panic("it has no halves")
}
