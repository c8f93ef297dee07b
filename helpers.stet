// Which shards and halves are left to help. Plans, repairs and reads all use this.

part of piggyback

import ./core/algebra { are_picks }

fn Code.expect_shards(self, shards: [Int]) fails Problem {
  claim succeeds == @has_shards(shards)

  for shard in shards {
    if shard < 0 or shard >= @shard_count() { fail :no_such_shard(shard) }
  }
}

fn Code.helpers(self, lost: [Int], unavailable: [Int]) -> List<Int> {
  claim are_picks(result, @shard_count())
  claim every shard in 0..@shard_count() {
    result.has(shard) == @is_helper(shard, lost, unavailable)
  }

  claim result.size == @helper_count(lost, unavailable)

  var helpers = List<Int>()
  for shard in 0..@shard_count() {
    invariant are_picks(helpers, shard)

    if not lost.has(shard) and not unavailable.has(shard) { helpers.push(shard) }
  }

  helpers
}

fn shards_of(halves: [Half]) -> List<Int> { halves.map(half => half.shard) }

// The rest of the shards that these halves belong to.
fn other_halves(halves: [Half]) -> List<Half> {
  claim every half: Half {
    result.has(half) == (shards_of(halves).has(half.shard) and not halves.has(half))
  }

  claim if halves.all_distinct(half => half) { result.all_distinct(half => half) }

  halves
    .map(half => Half { ..half, side: if half.side is :first { :second } else { :first } })
    .filter(half => not halves.has(half))
}

pub spec fn Code.has_shards(self, shards: [Int]) -> Bool {
  every shard in shards { 0 <= shard < @shard_count() }
}

pub spec fn Code.is_helper(self, shard: Int, lost: [Int], unavailable: [Int]) -> Bool {
  0 <= shard < @shard_count() and not lost.has(shard) and not unavailable.has(shard)
}

pub spec fn Code.helper_count(self, lost: [Int], unavailable: [Int]) -> Int {
  range_list(0, @shard_count()).count(shard => @is_helper(shard, lost, unavailable))
}

// The shards exist, and at least `data_count` others are left.
pub spec fn Code.can_spare(self, lost: [Int], unavailable: [Int]) -> Bool {
  @has_shards(lost)
    and @has_shards(unavailable)
    and @helper_count(lost, unavailable) >= @data_count()
}

// Every request but the last has a refusal, so this count shows that repairs and reads finish.
spec fn Code.unrefused_count(self, refused: [Half]) -> Int {
  range_list(0, @shard_count()).count(shard => not refused.has(first_half(shard)))
    + range_list(0, @shard_count()).count(shard => not refused.has(second_half(shard)))
}

proof fn a_refusal_leaves_fewer(code: Code, before: [Half], asked: [Half], after: [Half]) {
  require every half in before { after.has(half) }
  require every half in asked {
    0 <= half.shard < code.shard_count() and not before.has(half)
  }

  require any half in asked { after.has(half) }
  claim code.unrefused_count(after) < code.unrefused_count(before)

  if asked.first_where(half => after.has(half)) is some(gone) {
    prove every end in 0..code.shard_count() + 1 {
      range_list(0, end).count(shard => not before.has(first_half(shard)))
        >= range_list(0, end).count(shard => not after.has(first_half(shard)))
          + if gone.side is :first and gone.shard < end { 1 } else { 0 }
    }

    prove every end in 0..code.shard_count() + 1 {
      range_list(0, end).count(shard => not before.has(second_half(shard)))
        >= range_list(0, end).count(shard => not after.has(second_half(shard)))
          + if gone.side is :second and gone.shard < end { 1 } else { 0 }
    }
  }
}
