import piggyback { Code, Savings }
import ./ranges { UpTo12 }
import ./stripes { random_stripe, read_half, sizes_out_of_range }

test "the reports count the bytes that repairs really read" (k: UpTo12, r: UpTo12, half_size: u8) {
  code = Code(k, r)
  shard_size = 2 * Int(half_size)
  shards = random_stripe(code, shard_size)
  ordinary_bytes = shards[..k].sum(shard => shard.size)

  var total = 0
  for shard in 0..k + r {
    plan = code.plan([shard])
    fetched_bytes = plan.halves.map(half => read_half(shards, half)).sum(bytes => bytes.size)
    expect plan.savings(shard_size) == Savings { fetched_bytes, ordinary_bytes }
    total += fetched_bytes
  }

  expect code.savings(shard_size)
    == Savings { fetched_bytes: total, ordinary_bytes: (k + r) * ordinary_bytes }
}

test "a report reads as a sentence" {
  savings = Code(10, 4).plan([0]).savings(1000)
  expect savings.saved_bytes() == 3500
  expect "{savings}" == "6,500 of 10,000 bytes fetched, 35.0% saved"
}

test "ordinary repair counts once, however many shards are lost" {
  code = Code(10, 4)
  expect code.plan([0, 3]).savings(2) == Savings { fetched_bytes: 19, ordinary_bytes: 20 }
  expect code.plan([0, 0]).savings(2) == Savings { fetched_bytes: 13, ordinary_bytes: 20 }
}

test "losing nothing saves nothing" {
  savings = Code(10, 4).plan([]).savings(1000)
  expect savings == Savings { fetched_bytes: 0, ordinary_bytes: 0 } and savings.percent() == 0.0
}

test "an odd size is refused" {
  expect Code(10, 4).plan([0]).savings(7) fails :odd_shard_size(7)
  expect Code(10, 4).savings(7) fails :odd_shard_size(7)
}

test "the largest total fits" {
  set_time_limit(120s)
  expect Code(255, 1).savings(1 << 47).ordinary_bytes == (255 * 256) << 47
}

test "a plan's report fails on a bad shard size" {
  plan = Code(4, 2).plan([0])
  size = each(sizes_out_of_range())
  expect plan.savings(size) fails :bad_shard_size(size)
  expect plan.savings(21) fails :odd_shard_size(21)
}

test "a code's total fails on a bad shard size" {
  size = each(sizes_out_of_range())
  expect Code(4, 2).savings(size) fails :bad_shard_size(size)
  expect Code(4, 2).savings(21) fails :odd_shard_size(21)
}

test "shards of exactly 128 TiB have a total" {
  expect "{Code(4, 2).savings(1 << 47)}"
    == "2,885,118,511,284,224 of 3,377,699,720,527,872 bytes fetched, 14.6% saved"
}
