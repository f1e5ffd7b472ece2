import ./samples { planted }

test "each week of a map runs from one end of the bed to the other" {
  map = BedMap.new([planted(1, (6, 10), (-2, 0, 2)), planted(2, (1, 6), (1, 2, 3))], 10, 4)
  first = Stretch { from_foot: 6, to_foot: 10, planting: 0 }
  second = Stretch { from_foot: 1, to_foot: 6, planting: 1 }

  expect map.weeks.size == 4
  expect map.weeks[0] == [bare(0, 6), first]
  expect map.weeks[1] == [bare(0, 1), second, first]
  expect map.weeks[2] == [bare(0, 1), second, bare(6, 10)]
  expect map.weeks[3] == [bare(0, 10)]
}
