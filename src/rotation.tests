const always = Stay { first: Int.min_value(), last: Int.max_value() }

// Each letter of `names` is an entry's name.
fn turns_of(is_open: [Bool], names: Str, stays: [Stay]) -> List<Turn> {
  fit(is_open, Roster(names.chars.map(name => "{name}"), stays)).turns
}

test "the cycle waits over closed days, and then starts again" {
  turns = turns_of([true, false, false, true, true, false], "ab", [always; 2])
  expect turns.map(turn => (turn.day, turn.intention)) == [(0, 0), (3, 1), (4, 0)]
  expect next_day_of(turns, count_before(turns, each(1, 2, 3)), 1, always) == 3
  expect next_day_of(turns, count_before(turns, 5), each(0, 1), always) is none
}

test "a lone intention has every open day" {
  expect turns_of([true, true], "a", [always]).map(turn => turn.intention) == [0, 0]
}

test "there are no turns without open days" {
  expect turns_of([false, false], "abc", [always; 3]).is_empty()
  expect turns_of([], "abc", [always; 3]).is_empty()
}

test "the place in the cycle is kept while the list is empty" {
  late = Stay { first: 2, last: 9 }
  turns = turns_of([true; 4], "abc", [late, Stay { first: -9, last: 0 }, late])
  expect turns.map(turn => (turn.day, turn.intention)) == [(0, 1), (2, 2), (3, 0)]
}

fn until(last: Int) -> Stay { Stay { ..always, last } }

fn from(first: Int) -> Stay { Stay { ..always, first } }

// The names that are offered on ten open days.
fn offered(names: Str, stays: [Stay]) -> Text {
  turns_of([true; 10], names, stays).map(turn => "{Char(names[turn.intention])}").join("")
}

test "one who comes back further on doesn't get two turns in one round" {
  expect offered("AAbc", [until(0), from(1), always, always]) == "AbcAbcAbcA"
  expect offered("AbAc", [until(0), always, from(2), always]) == "AbcbAcbAcb"
}

test "one who moves to a place that has been passed doesn't lose her turn" {
  expect offered("bAcA", [always, from(2), always, until(1)]) == "bcAbcAbcAb"
}

test "one who was away for part of the round isn't owed a turn in it" {
  expect offered("bAcA", [always, from(2), always, until(0)]) == "bcbAcbAcbA"
}

test "a newcomer keeps his place while another is out of hers" {
  expect offered("bAcndA", [always, from(3), always, from(4), always, until(2)]) == "bcdAbcndAb"
}

test "she isn't passed over for one who has left" {
  expect offered("AbAc", [until(0), always, from(2), until(1)]) == "AbAbAbAbAb"
}
