// Shard sizes that no stripe can have, which every call refuses as a read does.

import piggyback { Code, Half }
import ./stripes { sizes_out_of_range }

test "a plan's report fails on a bad shard size" {
  plan = Code(4, 2).plan([0])
  size = each(sizes_out_of_range())
  expect plan.savings(size) fails :bad_shard_size(size)
  expect plan.savings(21) fails :odd_shard_size(21)
}

test "a code's total fails on a bad shard size" {
  size = each(sizes_out_of_range())
  expect Code(4, 2).savings(size) fails :bad_shard_size(size)
  expect Code(4, 2).savings(21) fails :odd_shard_size(21)
}

test "shards of exactly 128 TiB have a total" {
  expect "{Code(4, 2).savings(1 << 47)}"
    == "2,885,118,511,284,224 of 3,377,699,720,527,872 bytes fetched, 14.6% saved"
}

fn no_request(_halves: [Half]) -> List<List<u8>?> { panic("nothing should be asked for") }

test "a repair fails on a bad shard size, before any other check or any request" {
  code = Code(4, 2)
  size = each(sizes_out_of_range())
  losses: List<List<Int>> = [[0], [], [6], [0, 1, 2]]
  lost = each(losses)
  expect code.repair(lost, [], no_request, size) fails :bad_shard_size(size)
  expect code.repair(lost, [], no_request, 21) fails :odd_shard_size(21)
}
