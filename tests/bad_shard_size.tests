// Shard sizes that no stripe can have, which every call refuses as a read does.

import piggyback { Code, Half }
import ./stripes { sizes_out_of_range }

fn no_request(_halves: [Half]) -> List<List<u8>?> { panic("nothing should be asked for") }

test "a repair fails on a bad shard size, before any other check or any request" {
  code = Code(4, 2)
  size = each(sizes_out_of_range())
  losses: List<List<Int>> = [[0], [], [6], [0, 1, 2]]
  lost = each(losses)
  expect code.repair(lost, [], no_request, size) fails :bad_shard_size(size)
  expect code.repair(lost, [], no_request, 21) fails :odd_shard_size(21)
}
