// Holds every request of a read to the rules, one position at a time, by the slow model.

import piggyback { Code, Half, Piece, Side }
import random
import ./ranges { ModelDataCount, ModelParityCount }
import ./stripes { Oracle, all_halves, random_stripe, subsets }

type Stripe { code: Code, oracle: Oracle, half_size: Size, shards: List<List<u8>> }

fn Stripe.new(k: Int, r: Int, half_size: Size) -> Stripe {
  code = Code(k, r)
  Stripe { oracle: Oracle(code), shards: random_stripe(code, 2 * half_size), code, half_size }
}

// The servers refuse each piece of a bad half, and this percentage of the other pieces.
data Faults { unavailable: List<Int> = [], bad: List<Half> = [], flaky: Int = 0, seed: Int = 0 }

// A piece that was asked for, by its positions.
data Asked { half: Half, start: Int, end: Int, arrived: Bool }

fn halves_at(pieces: [Asked], position: Int) -> List<Half> {
  pieces.filter(piece => piece.start <= position < piece.end).map(piece => piece.half)
}

fn arrived_at(pieces: [Asked], position: Int) -> List<Half> {
  halves_at(pieces.filter(piece => piece.arrived), position)
}

fn refused_in(pieces: [Asked]) -> List<Half> {
  pieces.filter(piece => not piece.arrived).map(piece => piece.half)
}

// A refusal is no answer, a short one or a long one.
fn Stripe.serve(
  self,
  piece: Piece,
  faults: Faults,
  edit rng: random.Rng,
  edit log: List<Asked>,
) -> List<u8>? {
  half = Half { shard: piece.shard, side: Side.all[piece.offset / @half_size] }
  start = piece.offset % @half_size
  expect piece.offset >= 0 and 0 < piece.length <= @half_size - start

  arrived = not faults.bad.has(half) and rng.below(100) >= faults.flaky
  log.push(Asked { half, start, end: start + piece.length, arrived })
  if arrived {
    return copy @shards[piece.shard][piece.offset..][..piece.length]
  }

  match rng.below(3) {
    0 => none
    1 => rng.bytes(piece.length - 1)
    else => rng.bytes(piece.length + 1)
  }
}

// Runs a read, and checks its outcome and its requests.
fn Stripe.expect_rules(self, offset: Int, length: Int, faults: Faults) {
  var rng = random.new(faults.seed), requests = List<List<Asked>>()
  outcome = some(@code.read(2 * @half_size, offset, length, faults.unavailable, pieces => {
    var log = List<Asked>()
    answers = pieces.map(piece => @serve(piece, faults, edit rng, edit log))
    requests.push(log)
    answers
  })) catch :too_few_shards(_) {
    none
  }

  halves = all_halves(@code)
  available = halves.filter(half => not faults.unavailable.has(half.shard))
  var wanted = List.filled(@half_size, List<Half>())
  for at in offset..offset + length { wanted[at % @half_size].push(halves[at / @half_size]) }

  var past = List<Asked>()
  for request in requests {
    expect not request.is_empty()
    expect request.all(
      one => request.all(other => one.half != other.half or one.end != other.start)
    )
    for position in 0..@half_size {
      @expect_request(position, wanted[position], available, past, halves_at(request, position))
    }

    past.extend(request)
  }

  refused = refused_in(past)
  left = available.filter(half => not refused.has(half))
  var is_possible = true
  for position in 0..@half_size {
    if not @oracle.determines_halves(arrived_at(past, position) + left, wanted[position]) {
      is_possible = false
    }
  }

  expect (outcome is not none) == is_possible
  reading = outcome else return
  expect reading.bytes == @shards.flat_map(shard => copy shard)[offset..offset + length]
  expect reading.fetched_bytes == past.sum(piece => Int(piece.arrived) * (piece.end - piece.start))
  expect reading.refused == halves.filter(half => refused.has(half))

  [down] = Set.of(faults.unavailable + refused.map(half => half.shard)).keys() else return
  first = requests.first() else return
  for position in 0..@half_size {
    lacking = wanted[position].filter(half => not arrived_at(first, position).has(half))
    expect arrived_at(past, position).size <= @cost_limit(down, wanted[position], lacking)
  }
}

// Checks what one request asks for at one position.
fn Stripe.expect_request(
  self,
  position: Int,
  wanted: [Half],
  available: [Half],
  past: [Asked],
  asked: [Half],
) {
  arrived = arrived_at(past, position)
  refused = refused_in(past)
  unasked = available.filter(half => not arrived.has(half) and not refused.has(half))
  expect asked.all(half => unasked.has(half)) and Set.of(asked).size == asked.size
  expect arrived.size + asked.size <= 2 * @code.data_count()
  if past.is_empty() {
    expect wanted.all(half => asked.has(half) or not available.has(half))
  }

  // It would finish the read, and wouldn't with any byte left out.
  expect @oracle.determines_halves(arrived + asked, wanted)
  for spared in asked {
    expect not @oracle.determines_halves(arrived + asked.filter(half => half != spared), wanted)
  }

  // It only goes back to a helper for what all the others lack.
  doubtful = unasked.filter(half => refused.any(other => other.shard == half.shard))
  for needed in asked.filter(half => doubtful.has(half)) {
    others = unasked.filter(half => half != needed and (asked.has(half) or not doubtful.has(half)))
    expect not @oracle.determines_halves(arrived + others, wanted)
  }
}

// The most that a position may cost, when just one shard is unavailable or has refused.
fn Stripe.cost_limit(self, down: Int, wanted: [Half], lacking: [Half]) -> Int {
  match lacking {
    [] => wanted.size
    [one] => @code.data_count() + wanted.count(half => half.side != one.side)
    else => {
      plan = @code.plan([down]).halves
      plan.size + wanted.count(half => half.shard != down and not plan.has(half))
    }
  }
}

fn Stripe.expect_every_range(self, faults: Faults) {
  data_size = 2 * @half_size * @code.data_count()
  for offset in 0..=data_size {
    for length in 0..=data_size - offset { @expect_rules(offset, length, faults) }
  }
}

test "every range keeps the rules, with any one shard unavailable or refusing" {
  set_time_limit(120s)
  (k, r, half_size) =
    each((1, 1, 3), (1, 3, 3), (2, 3, 3), (3, 1, 3), (4, 2, 3), (6, 3, 2), (10, 4, 1))
  stripe = Stripe(k, r, half_size)
  shard = each(0..k + r)
  both = Side.all.map(side => Half { shard, side })
  stripe.expect_every_range(Faults { unavailable: [shard] })
  for bad in [both[..1], both[1..], both[..]] { stripe.expect_every_range(Faults { bad }) }
}

test "every range of a small code keeps them, whichever halves are bad" {
  set_time_limit(120s)
  (k, r, half_size) = each((1, 3, 3), (2, 2, 3), (2, 3, 1), (3, 2, 1))
  stripe = Stripe(k, r, half_size)
  halves = all_halves(stripe.code)
  for picks in subsets(halves.size, halves.size) {
    stripe.expect_every_range(Faults { bad: picks.map(at => halves[at]) })
  }
}

test "and whichever shards are unavailable" {
  set_time_limit(120s)
  stripe = Stripe(4, each(2, 3), half_size: 2)
  count = stripe.code.shard_count()
  for unavailable in subsets(count, count) { stripe.expect_every_range(Faults { unavailable }) }
}

// With halves of one byte, the ranges are all the sets of halves that a position can want.
test "one unavailable shard costs no more than its limit, whatever the groups are" {
  set_time_limit(120s)
  k = each(1..=17)
  stripe = Stripe(k, each(1..=6), half_size: 1)
  halves = all_halves(stripe.code)
  for down in 0..k {
    for start in 0..=2 * down + 1 {
      for end in max(start, 2 * down) + 1..=2 * k {
        wanted = halves[start..end]
        reading = stripe.code.read(2, start, wanted.size, [down], pieces => {
          pieces.map(piece => some(copy stripe.shards[piece.shard][piece.offset..][..1]))
        })

        lacking = wanted.filter(half => half.shard == down)
        expect reading.fetched_bytes <= stripe.cost_limit(down, wanted, lacking)
      }
    }
  }
}

test "unavailable shards can be mixed with bad halves and flaky servers" (
  k: ModelDataCount,
  r: ModelParityCount,
  seed: Int,
) {
  set_time_limit(120s)
  var rng = random.new(seed)
  stripe = Stripe(k, r, half_size: 1 + rng.below(5))
  data_size = 2 * stripe.half_size * k
  for flaky in [0, 5, 15, 30] {
    offset = rng.below(data_size)
    longest = if rng.below(2) == 0 { data_size } else { 3 * stripe.half_size }
    stripe.expect_rules(offset, 1 + rng.below(min(longest, data_size - offset)), Faults {
      unavailable: List.filled_by(rng.below(r + 1), _ => rng.below(k + r)),
      bad: rng.sample(all_halves(stripe.code), rng.below(r + 1)),
      flaky,
      seed,
    })
  }
}
