test "an intention's entries are linked by their dates, and not by their order" {
  stays = [(7, 8), (0, 9), (5, 6), (-4, 2), (4, 4)].map(((first, last)) => Stay { first, last })
  roster = Roster(["anna", "ben", "anna", "anna", "anna"], stays)
  expect roster.origins == [3, 1, 3, 3, 3]
  expect roster.returns == [0, 2, 4]
  expect roster.unbroken_since == [4, 0, 4, -4, 4]
}
