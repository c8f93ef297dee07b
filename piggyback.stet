// An erasure code that fetches fewer bytes than Reed-Solomon to replace a failed server.
//
// A stripe is a row of shards of one size, numbered from 0: the data, and then the parities. The
// shards' first halves form one Reed-Solomon stripe and their second halves another. Sums of the
// data's first halves, the piggybacks, are added onto the parities' second halves.

pub module

part decode
part decode_terms
part helpers
part plan
part progress
part read
part read_terms
part repair
part repair_terms
part savings
part shard_size
part whole_only

import ./core/generator
import ./core/layout {
  Layout, first_half, half_index, half_of, max_list_size, max_shard_size, max_shards, nth_half,
  second_half,
}
import ./core/mixer { Mixer, Recipe }
import ./core/problem
import ./core/stripe

pub type Side = layout.Side
pub type Half = layout.Half
pub type Problem = problem.Problem
pub type Shape = problem.Shape
pub type Mismatch = problem.Mismatch
pub type Measured = problem.Measured
pub type BadRange = problem.BadRange

// A code holds no data and never changes, so one serves all the stripes of its shape.
pub type Code { layout: Layout, encoder: Mixer }
  claim @encoder.output_count == @layout.parity_count()
  claim @encoder.input_count == 2 * @layout.data_count
  claim every parity, recipe in @encoder.recipes {
    stripe.encodes(@layout, recipe, @layout.data_count + parity)
  }

// Whether these are data shards, followed by the parities that the stored format gives them.
pub spec fn Code.is_stripe(self, shards: [[u8]]) -> Bool { stripe.is_stripe(@layout, shards) }

// The data shards' bytes, end to end.
pub spec fn Code.data_in(self, shards: [[u8]]) -> [u8] {
  stripe.joined(shards.first_items(@data_count()))
}

// Whether the bytes of these halves settle those of the shards, whatever the data is.
pub spec fn Code.determines_shards(self, halves: [Half], shards: [Int]) -> Bool {
  planner.determines_shards(@layout, halves, shards)
}

// How many shards have their half on this side among these.
pub spec fn Code.side_count(self, halves: [Half], side: Side) -> Int {
  range_list(0, @shard_count()).count(shard => halves.has(Half { shard, side }))
}

// Any `data_count` first halves, with any `data_count` second ones, determine every shard.
pub proof fn k_of_each_side_determine(code: Code, halves: [Half], shards: [Int]) {
  claim if code.side_count(halves, :first) >= code.data_count()
      and code.side_count(halves, :second) >= code.data_count() {
    code.determines_shards(halves, shards)
  }

  firsts =
    range_list(0, code.shard_count()).filter(shard => halves.has(Half { shard, side: :first }))
  seconds =
    range_list(0, code.shard_count()).filter(shard => halves.has(Half { shard, side: :second }))
  if firsts.size >= code.data_count() and seconds.size >= code.data_count() {
    planner.k_of_each_side_determine_shards(code.layout, firsts, seconds, halves, shards)
  }
}

pub fn Code.new(data_count: Int, parity_count: Int) -> Code fails Problem {
  claim succeeds == (data_count >= 1 and parity_count >= 1 and data_count + parity_count <= 256)
  claim if succeeds {
    result.data_count() == data_count and result.parity_count() == parity_count
  }

  if data_count < 1 or parity_count < 1 or data_count > max_shards - parity_count {
    fail :bad_shape(Shape { data_count, parity_count })
  }

  Code.with_layout(Layout.cheapest(data_count, parity_count))
}

fn Code.with_layout(take layout: Layout) -> Code {
  recipes = List.filled_by(layout.parity_count(), parity => {
    shard = layout.data_count + parity
    Recipe {
      first: generator.row(layout, Half { shard, side: :first }),
      second: generator.row(layout, Half { shard, side: :second }),
    }
  })

  encoder = Mixer(2 * layout.data_count, recipes)
  Code { layout, encoder }
}

pub fn Code.data_count(self) -> Size { @layout.data_count }

pub fn Code.parity_count(self) -> Size { @layout.parity_count() }

pub fn Code.shard_count(self) -> Size { @layout.shard_count() }

// For each parity, the data shards whose first halves it carries.
pub fn Code.groups(self) -> List<List<Int>> {
  List.filled_by(@parity_count(), parity => @layout.group(parity))
}

// The size of each shard that `encode` makes from this many bytes.
pub fn Code.shard_size(self, data_size: Size) -> Int {
  // That's the least that holds the data, rounded up to an even number.
  claim result % 2 == 0 and 0 <= result - data_size.ceil_div(@data_count()) <= 1

  2 * data_size.ceil_div(2 * @layout.data_count)
}

// Cuts the bytes into data shards, with zeros after the end, and returns those and their parities.
// The shards don't record `bytes.size`, so keep it for `decode`.
pub fn Code.encode(self, bytes: [u8]) -> List<List<u8>> {
  claim result.size == @data_count() + @parity_count()
  claim every shard in result { shard.size == @shard_size(bytes.size) }
  claim @is_stripe(result) and bytes.is_prefix_of(@data_in(result))

  shard_size = @shard_size(bytes.size)
  var shards = List.filled_by(@data_count(), index => {
    var shard = copy bytes[min(index * shard_size, bytes.size)..].first_items(shard_size)
    shard.grow_to(shard_size, 0)
    shard
  })

  spec data = shards
  proof stripe.pieces_join_up(data, bytes, shard_size)

  var parities = List<List<u8>>()
  @write_parities(shards.map(shard => shard[..]), shard_size / 2, edit parities)
  shards.append(parities)
  shards
}

// Replaces `parities` with those of data shards that you already have, which must all be of one
// even size. It copies no data, and reuses the memory in `parities`.
pub fn Code.encode_into(self, data_shards: [[u8]], edit parities: List<List<u8>>) fails Problem {
  claim succeeds
    == (data_shards.size == @data_count()
      and every shard in data_shards { shard.size == data_shards[0].size and shard.size % 2 == 0 })
  claim if succeeds { parities.size == @parity_count() } else { parities == old parities }
  claim if succeeds {
    every parity in parities { parity.size == data_shards[0].size }
  }

  claim if succeeds { @is_stripe(data_shards + parities) }

  expect_count(@data_count(), data_shards.size)
  @write_parities(data_shards, half_of(common_size(data_shards)), edit parities)
}

fn Code.write_parities(self, data_shards: [[u8]], half_size: Size, edit parities: List<List<u8>>) {
  proved require data_shards.size == @data_count()
  proved require every shard in data_shards { shard.size == 2 * half_size }
  claim parities.size == @parity_count()
    and every parity in parities { parity.size == 2 * half_size }
  claim @is_stripe(data_shards + parities)

  var halves = data_shards.map(shard => shard[..half_size])
  for shard in data_shards { halves.push(shard[half_size..]) }
  prove halves == stripe.data_halves(data_shards)
  @encoder.run(halves, half_size, edit parities)
  proof stripe.parities_complete_a_stripe(@layout, @encoder.recipes, data_shards, parities)
}

fn expect_count(expected: Int, actual: Int) fails Problem {
  if actual != expected { fail :wrong_count(Mismatch { expected, actual }) }
}

fn common_size(buffers: [[u8]]) -> Size fails Problem {
  claim succeeds == every buffer in buffers { buffer.size == buffers[0].size }
  claim if succeeds {
    result <= max_list_size and every buffer in buffers { buffer.size == result }
  }

  expected = (buffers.first() else return 0).size
  for buffer in buffers {
    if buffer.size != expected { fail :wrong_size(Mismatch { expected, actual: buffer.size }) }
  }

  expected
}
