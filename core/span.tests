fn weighted_sum(weights: [u8], rows: [[u8; 4]]) -> [u8; 4] {
  var sums = [u8(0); 4]
  for index, row in rows {
    for at in 0..4 { sums[at] ^= field.multiply(weights[index], row[at]) }
  }

  sums
}

test "a row that's a sum of the members isn't added" {
  var span = Span(3)
  expect not span.add([0, 0, 0])
  expect span.add([1, 1, 0]) and span.add([0, 2, 2])
  expect not span.add([1, 0, 1])
  expect span.solve([1, 3, 2]) == [1, 1]
  expect span.solve([0, 0, 1]) is none
}

test "any sum of the members is solved for its weights" (rows: List<[u8; 4]>, weights: [u8; 4]) {
  var span = Span(4), members = List<[u8; 4]>()
  for row in rows {
    if span.add(row) { members.push(row) }
  }

  expect members.size <= 4
  expect span.solve(weighted_sum(weights, members)) == copy weights[..members.size]
  for row in rows { expect weighted_sum(try span.solve(row), members) == row }
}
