test "one half is solved for, though its shard's other half is beyond saving" {
  layout = Layout.cheapest(4, 2)
  firsts = [1, 2, 3, 4, 5].map(shard => Half { shard, side: :first })
  sums = try solve_halves(layout, [Half { shard: 0, side: :first }], firsts[..1], firsts[1..])
  expect sums == Sums { halves: firsts[1..4], weights: [[1, 1, 1, 1]] }
  expect solve(layout, [0], [], firsts) is none
}
