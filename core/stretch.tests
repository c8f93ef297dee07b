import ./layout { Side }

fn stretch_of(shard: Int, side: Side, start: Position, end: Position) -> Stretch {
  Stretch { half: Half { shard, side }, band: Band { start, end } }
}

test "stretches of a half that touch are joined, in whatever order they come" {
  stretches = [
    stretch_of(2, :second, 4, 7),
    stretch_of(1, :first, 4, 7),
    stretch_of(2, :second, 0, 4),
  ]
  expect merged(stretches).map(stretch => stretch.piece(10))
    == [Piece { shard: 1, offset: 4, length: 3 }, Piece { shard: 2, offset: 10, length: 7 }]
}

test "a gap, a side or a shard keeps stretches apart" {
  one = stretch_of(0, :first, 2, 4)
  other =
    each(stretch_of(0, :first, 5, 7), stretch_of(0, :second, 4, 7), stretch_of(1, :first, 4, 7))
  expect merged([other, one]) == [one, other]
}
