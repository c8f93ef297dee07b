// Stores a file on 14 servers, and replaces one of them while more and more of the others are down.

import piggyback { Code, Half }
import random

const file_size = 1_000_000
const failed_server = 4

// In a real cluster, this would send each server a request for a range of its shard.
fn download(servers: [List<u8>], down: [Int], halves: [Half]) -> List<List<u8>?> {
  Console.print("  asks for {halves.map(label).join(" ")}")
  halves.map(half => {
    if down.has(half.shard) { none } else { some(copy half.within(servers[half.shard])) }
  })
}

fn label(half: Half) -> Text {
  match half.side {
    :first => "{half.shard}a"
    :second => "{half.shard}b"
  }
}

fn main() {
  code = Code(10, 4)
  var rng = random.new(1)
  servers = code.encode(rng.bytes(file_size))
  Console.print("{servers.size} servers each hold two halves, a and b.")
  for parity, group in code.groups() {
    if group.is_empty() { continue }
    Console.print("Half {code.data_count() + parity}b also carries the a halves of {group}.")
  }

  outages: List<List<Int>> = [[], [12], [0, 5, 12]]
  for down in outages {
    Console.print("\nReplacing server {failed_server}, with these others down: {down}")
    repair = code.repair([failed_server], [], halves => download(servers, down, halves))
    verdict = if repair.shards == [servers[failed_server]] { "identical" } else { "DIFFERENT" }
    Console.print("  {verdict}: {repair.savings}")
  }

  Console.print("\nIf every server is replaced once:")
  for (data_count, parity_count) in [(4, 2), (6, 3), (10, 4), (17, 3), (20, 8)] {
    savings = Code(data_count, parity_count).savings(100_000)
    Console.print("  {data_count} + {parity_count}: {savings}")
  }
}
