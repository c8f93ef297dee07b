// Reports of what repairs fetch, beside what ordinary decoding would.

part of piggyback

pub data Savings { fetched_bytes: Int, ordinary_bytes: Int }
  where 0 <= fetched_bytes <= ordinary_bytes

fn Savings.of(fetched_halves: Size, ordinary_halves: Size, half_size: Size) -> Savings {
  Savings { fetched_bytes: fetched_halves * half_size, ordinary_bytes: ordinary_halves * half_size }
}

pub fn Savings.saved_bytes(self) -> Int {
  claim @fetched_bytes + result == @ordinary_bytes

  @ordinary_bytes - @fetched_bytes
}

// From 0 to 100.
pub fn Savings.percent(self) -> F64 {
  if @ordinary_bytes == 0 { return 0.0 }
  100.0 * F64(@saved_bytes()) / F64(@ordinary_bytes)
}

Savings is Shown {
  fn text(self) -> Text {
    "{@fetched_bytes.with_commas()} of {@ordinary_bytes.with_commas()} bytes fetched, "
      + "{@percent().to_fixed(1)}% saved"
  }
}

// What this plan fetches for one stripe.
pub fn Plan.savings(self, shard_size: Int) -> Savings fails Problem {
  claim succeeds == is_shard_size(shard_size)
  claim if succeeds { 2 * result.fetched_bytes == @halves.size * shard_size }
  claim if succeeds {
    result.ordinary_bytes == if @lost.is_empty() { 0 } else { @layout.data_count * shard_size }
  }

  claim never panics

  Savings.of(@halves.size, @ordinary_halves, checked_half_size(shard_size))
}

// The total for one stripe if each of its shards, parities included, is lost once and by itself.
// That's the saving to expect when any server is as likely to fail as another.
pub fn Code.savings(self, shard_size: Int) -> Savings fails Problem {
  claim succeeds == is_shard_size(shard_size)
  claim if succeeds {
    2 * result.fetched_bytes == @planned_halves(@shard_count()) * shard_size
  }

  claim if succeeds {
    result.ordinary_bytes == @shard_count() * @data_count() * shard_size
  }

  var fetched_bytes = 0, ordinary_bytes = 0
  for shard in 0..@shard_count() {
    invariant shard == 0 or is_shard_size(shard_size)
    invariant 2 * fetched_bytes == @planned_halves(shard) * shard_size

    proof one_loss_can_be_spared(self, shard)
    savings = @plan([shard]).savings(shard_size)
    fetched_bytes += savings.fetched_bytes
    ordinary_bytes += savings.ordinary_bytes
  }

  Savings { fetched_bytes, ordinary_bytes }
}

// The halves that the plans list, for losing each of the first `count` shards by itself.
pub spec fn Code.planned_halves(self, count: Int) -> Int {
  range_list(0, count).sum(shard => @halves_for(shard))
}

spec fn Code.halves_for(self, shard: Int) -> Int {
  if 0 <= shard < @shard_count() and @plan([shard]) returns plan { plan.halves.size } else { 0 }
}

proof fn one_loss_can_be_spared(code: Code, lost: Int) {
  require 0 <= lost < code.shard_count()
  claim code.can_spare([lost], [])
}
