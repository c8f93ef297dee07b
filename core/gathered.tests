// In a 2 + 1 code, the parity is the XOR of the data. Shard 0 is 1 to 6, and shard 1 is 7 to 12.
test "a range is put together from what arrived and what can be rebuilt" {
  band = Band { start: 1, end: 3 }
  var gathered = Gathered()
  gathered.add(Stretch { half: Half { shard: 2, side: :second }, band }, [5 ^ 11, 6 ^ 12])
  gathered.add(Stretch { half: Half { shard: 1, side: :second }, band }, [11, 12])

  whole = Band { start: 0, end: 3 }
  gathered.add(Stretch { half: Half { shard: 1, side: :first }, band: whole }, [7, 8, 9])

  extent = Extent { data_count: 2, half_size: 3, start: 4, end: 8 }
  expect gathered.into_data(Layout.cheapest(2, 1), extent) == [5, 6, 7, 8]
}
