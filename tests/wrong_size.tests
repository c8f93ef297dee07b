// Repairs that meet a helper whose shard is the wrong size.

import piggyback { Code }
import ./stripes { counting_stripe, read_half }

// What repairing shard 0 of a 4 + 2 stripe says, if shard 2 was cut from 4 bytes to this size.
fn message_when_cut(size: Size) -> Text {
  code = Code(4, 2)
  var shards = counting_stripe(code)
  shards[2].truncate(size)
  _ = code.repair(
    [0],
    [],
    halves => halves.map(half => some(read_half(shards, half))),
  ) catch problem {
    return "{problem}"
  }

  "repaired"
}

test message_when_cut {
  2 => "a half of shard 1 has 2 bytes, but a half of shard 2 has 1"
  3 => "shard 2 has 3 bytes, and can't be cut into equal halves"
}
