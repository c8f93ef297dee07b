// Rules that span several calls, proved of the calls as a user makes them.

import ./piggyback { Code, Problem }

// Whatever was encoded, and whichever shards are down, a plan gives back exactly the lost ones.
pub fn plan_gives_back(code: Code, bytes: [u8], lost: [Int], unavailable: [Int]) -> Bool {
  claim succeeds and result

  shards = code.encode(bytes)
  plan = code.plan(lost, unavailable) catch _ { return true }
  halves = plan.halves.map(half => copy half.within(shards[half.shard]))
  prove plan.is_given(halves, shards)
  plan.rebuild(halves) == lost.map(shard => shards[shard])
}
