// Every way to give `count` parities a group each, from at most `shards` data shards.
fn groupings(count: Int, shards: Int) -> List<List<Size>> {
  if count == 0 { return [[]] }

  var all = List<List<Size>>()
  for size in 0..=shards {
    for rest in groupings(count - 1, shards - size) { all.push([size] + rest) }
  }

  all
}

fn total_halves(code: Code) -> Int {
  var total = 0
  for shard in 0..code.shard_count() { total += code.plan([shard]).halves.size }
  total
}

// The choice is made by a formula, and this holds it to what real plans fetch.
test "no other grouping fetches less" {
  set_time_limit(120s)
  data_count = each(1..=10)
  parity_count = each(1..=4)
  chosen = total_halves(Code(data_count, parity_count))
  for sizes in groupings(parity_count - 1, data_count) {
    other = Code.with_layout(Layout { data_count, group_sizes: [0] + sizes })
    expect chosen <= total_halves(other)
  }
}
