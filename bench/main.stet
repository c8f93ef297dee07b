// Times encoding, planning and repair on one core, and checks each shard that it rebuilds.

import piggyback { Code }
import random

// Each measurement repeats its work until it has covered about this much data.
const bytes_per_measurement = 4 << 30

data WrongShard { shard: Int }

fn rate(bytes: Int, start: MonotonicTime) -> Text {
  "{(F64(bytes) / (Clock.monotonic() - start).float_seconds() / 1e9).to_fixed(1)} GB/s"
}

fn measure(data_count: Int, parity_count: Int, shard_size: Int) {
  code = Code(data_count, parity_count)
  var rng = random.new(1)
  shards = code.encode(rng.bytes(data_count * shard_size))
  rounds = max(1, bytes_per_measurement / (data_count * shard_size * parity_count.ceil_div(4)))
  Console.print("{data_count} + {parity_count}, shards of {shard_size.with_commas()} bytes")

  data_shards = shards[..data_count].map(shard => shard[..])
  var buffers = copy shards[data_count..]
  var start = Clock.monotonic()
  for _ in 0..rounds { code.encode_into(data_shards, edit buffers) }
  Console.print("  encode: {rate(rounds * data_count * shard_size, start)} of data")

  // The first takes a piggyback, and the second takes ordinary decoding.
  for lost in [0, code.shard_count() - 1] {
    start = Clock.monotonic()
    plan = code.plan([lost])
    planning = Clock.monotonic() - start

    halves = plan.halves.map(half => half.within(shards[half.shard]))
    start = Clock.monotonic()
    for _ in 0..rounds { plan.rebuild_into(halves, edit buffers) }
    speed = rate(rounds * plan.savings(shard_size).fetched_bytes, start)
    if buffers != [shards[lost]] { fail WrongShard { shard: lost } }
    Console.print("  rebuild shard {lost}: {speed} of fetched halves, planned in {planning}")
  }

  start = Clock.monotonic()
  percent = code.savings(shard_size).percent()
  Console.print("  saves {percent.to_fixed(1)}%, reported in {Clock.monotonic() - start}")
}

fn main() {
  for shard_size in [4 << 10, 1 << 20, 256 << 20] { measure(10, 4, shard_size) }
  measure(6, 3, 1 << 20)
  measure(250, 6, 1 << 20)
  measure(128, 128, 1 << 20)
}
