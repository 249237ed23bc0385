test "the cycle waits over closed days, and then starts again" {
  turns = fit([true, false, false, true, true, false], 2)
  expect turns.map(turn => (turn.day, turn.intention)) == [(0, 0), (3, 1), (4, 0)]
  expect next_turn(turns, each(1, 2, 3)) == Turn { day: 3, intention: 1 }
  expect next_turn(turns, 5) is none
}

test "a lone intention has every open day" {
  expect fit([true, true], 1).map(turn => turn.intention) == [0, 0]
}

test "there are no turns without open days" {
  expect fit([false, false], 3).is_empty()
  expect fit([], 3).is_empty()
}
