const always = Stay { first: Int.min_value(), last: Int.max_value() }

test "the cycle waits over closed days, and then starts again" {
  turns = fit([true, false, false, true, true, false], [always; 2])
  expect turns.map(turn => (turn.day, turn.intention)) == [(0, 0), (3, 1), (4, 0)]
  expect next_day_of(turns, count_before(turns, each(1, 2, 3)), 1, always) == 3
  expect next_day_of(turns, count_before(turns, 5), each(0, 1), always) is none
}

test "a lone intention has every open day" {
  expect fit([true, true], [always]).map(turn => turn.intention) == [0, 0]
}

test "there are no turns without open days" {
  expect fit([false, false], [always; 3]).is_empty()
  expect fit([], [always; 3]).is_empty()
}

test "the place in the cycle is kept while the list is empty" {
  late = Stay { first: 2, last: 9 }
  turns = fit([true; 4], [late, Stay { first: -9, last: 0 }, late])
  expect turns.map(turn => (turn.day, turn.intention)) == [(0, 1), (2, 2), (3, 0)]
}
