fn sizes(data_count: Count, parity_count: Count) -> List<Size> {
  Layout.cheapest(data_count, parity_count).group_sizes
}

// Stored shards depend on these answers.
test sizes {
  1, 1   => [0]
  5, 1   => [0]
  4, 2   => [0, 2]
  6, 3   => [0, 2, 3]
  10, 4  => [0, 3, 3, 3]
  17, 3  => [0, 6, 6]
  2, 5   => [0, 0, 0, 1, 1]
  254, 2 => [0, 127]
  40, 20 => [0, 2, 2, 2, 2, 2, 2, 2, 2, 2, 2, 2, 2, 2, 2, 2, 2, 2, 3, 3]
}

test "groups are runs of data shards" {
  layout = Layout.cheapest(6, 3)
  expect layout.group(0) == [] and layout.group(1) == [0, 1] and layout.group(2) == [2, 3, 4]
}

test "groups grow, share no shard and spare the first parity" (data_count: Count, wanted: Count) {
  parity_count = min(wanted, max_shards - data_count)
  layout = Layout.cheapest(data_count, parity_count)
  expect layout.shard_count() == data_count + parity_count
  expect layout.group_sizes[0] == 0 and layout.group_sizes.is_sorted()

  var members = List<Int>()
  for parity in 0..parity_count { members.append(layout.group(parity)) }
  expect members == List.filled_by(members.size, shard => shard) and members.size <= data_count
}

// The fingerprint was worked out by a separate program.
test "the choice of groups hasn't changed for any shape" {
  set_time_limit(120s)
  var fingerprint = 0
  for data_count in 1..max_shards {
    for parity_count in 1..=max_shards - data_count {
      for size in sizes(data_count, parity_count) {
        fingerprint = (fingerprint * 257 + size) % 1_000_000_007
      }
    }
  }

  expect fingerprint == 870_852_485
}
