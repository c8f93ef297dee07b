// Every way to give `count` parities a group each, from at most `shards` data shards.
fn groupings(count: Int, shards: Int) -> List<List<Size>> {
  if count == 0 { return [[]] }

  var all = List<List<Size>>()
  for size in 0..=shards {
    for rest in groupings(count - 1, shards - size) { all.push([size] + rest) }
  }

  all
}

fn total_halves(code: Code) -> Int {
  var total = 0
  for shard in 0..code.shard_count() { total += code.plan([shard]).halves.size }
  total
}

// The choice is made by a formula, and this holds it to what real plans fetch.
test "no other grouping fetches less" {
  set_time_limit(120s)
  data_count = each(1..=10)
  parity_count = each(1..=4)
  chosen = total_halves(Code(data_count, parity_count))
  for sizes in groupings(parity_count - 1, data_count) {
    other = Code.with_layout(Layout { data_count, group_sizes: [0] + sizes })
    expect chosen <= total_halves(other)
  }
}

fn message(problem: Problem) -> Text { "{problem}" }

test message {
  :no_such_shard(14)                                    => "there's no shard 14"
  :too_few_shards(Mismatch { expected: 10, actual: 9 }) => "needs 10 shards, but has only 9"
  :wrong_count(Mismatch { expected: 13, actual: 12 })   => "expected 13 buffers, but got 12"
  :wrong_size(Mismatch { expected: 8, actual: 7 })      => "one buffer has 8 bytes, but another has 7"
  :odd_shard_size(7)                                    => "a shard of 7 bytes can't be cut into equal halves"
  :bad_data_size(-1)                                    => "these shards can't hold -1 bytes"
  :bad_shard_size(-2)                                   => "can't read shards of -2 bytes: the size must be from 0 to 128 TiB"
}

test "a bad range's message gives its numbers" {
  expect message(:bad_range(BadRange { offset: 75, length: 6, data_size: 80 }))
    == "can't read 6 bytes from offset 75: the data has 80"
}

test "a bad shape's message gives the limits" {
  expect message(:bad_shape(Shape { data_count: 250, parity_count: 7 }))
    == "can't have 250 data and 7 parity shards: a code needs one or more of each, and at most 256 in all"
}
