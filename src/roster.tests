test "a name's place goes by its entries' dates, and not by their order" {
  stays = [(7, 8), (0, 9), (5, 6), (-4, -2), (4, 4)].map(((first, last)) => Stay { first, last })
  expect Roster(["anna", "ben", "anna", "anna", "anna"], stays).places == [3, 1, 3, 3, 3]
}
