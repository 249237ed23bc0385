import ./samples { DrawnEntry, Few, crowded_cycle }

const always = Stay { first: Int.min_value(), last: Int.max_value() }

// Each letter of `names` is an entry's name.
fn turns_of(is_open: [Bool], names: Str, stays: [Stay]) -> List<Turn> {
  fit(is_open, Roster(names.chars.map(name => "{name}"), stays)).turns
}

test "the cycle waits over closed days, and then starts again" {
  turns = turns_of([true, false, false, true, true, false], "ab", [always; 2])
  expect turns.map(turn => (turn.day, turn.entry)) == [(0, 0), (3, 1), (4, 0)]
  expect next_day_of(turns, count_before(turns, each(1, 2, 3)), 1, always) == 3
  expect next_day_of(turns, count_before(turns, 5), each(0, 1), always) is none
}

test "a lone intention has every open day" {
  expect turns_of([true, true], "a", [always]).map(turn => turn.entry) == [0, 0]
}

test "there are no turns without open days" {
  expect turns_of([false, false], "abc", [always; 3]).is_empty()
  expect turns_of([], "abc", [always; 3]).is_empty()
}

test "the cursor is kept while the list is empty" {
  late = Stay { first: 2, last: 9 }
  turns = turns_of([true; 4], "abc", [late, Stay { first: -9, last: 0 }, late])
  expect turns.map(turn => (turn.day, turn.entry)) == [(0, 1), (2, 2), (3, 0)]
}

fn until(last: Int) -> Stay { Stay { ..always, last } }

fn from(first: Int) -> Stay { Stay { ..always, first } }

// The names that are offered on ten open days.
fn offered(names: Str, stays: [Stay]) -> Text {
  turns_of([true; 10], names, stays).map(turn => "{Char(names[turn.entry])}").join("")
}

test "a name has one turn in each round, though it has two entries" {
  expect offered("AAbc", [until(0), from(1), always, always]) == "AbcAbcAbcA"
  expect offered("AbAc", [until(0), always, from(2), always]) == "AbcAbcAbcA"
}

test "a name keeps its place, though its later entry is listed first" {
  expect offered("bAcA", [always, from(2), always, until(1)]) == "bcAbcAbcAb"
}

test "an entry that had no turn still gives its name a place" {
  expect offered("bAcA", [always, from(2), always, until(0)]) == "bcAbcAbcAb"
}

test "a newcomer's place is that of his own entry" {
  expect offered("bAcndA", [always, from(3), always, from(4), always, until(2)]) == "bcdAbcndAb"
}

test "an entry that ended before the first day still gives its name a place" {
  stays = [from(-2), from(3), always, from(4), always, until(2), until(-9)]
  expect offered("bAcndAb", stays) == "cdAbcndAbc"
}

test "listing two names again in another order doesn't reorder them" {
  expect offered("bDAcAD", [always, from(2), from(2), always, until(1), until(1)]) == "bcADbcADbc"
}

test "the round goes on without one who has left" {
  expect offered("AbAc", [until(0), always, from(2), until(1)]) == "AbAbAbAbAb"
}

// Each name's latest stay never ends.
fn roster_of(drawn: [DrawnEntry]) -> Roster {
  cycle = crowded_cycle(drawn, lengths: [0, 1, 2, 3])
  stays =
    cycle.map(crowded => if crowded.is_latest { from(crowded.stay.first) } else { crowded.stay })
  Roster(cycle.map(crowded => "{crowded.drawn.name}"), stays)
}

// The last of these turns is a repeat, and another who was on the list for each turn in that time
// has had none. She may have been away on the days between them.
fn ends_unfairly(roster: Roster, turns: [Turn]) -> Bool {
  names = turns.map(turn => roster.names[turn.entry])
  again = turns.size - 1
  first = names[..again].find_last_where(name => name == names[again]) else return false
  roster.names.any(name => {
    for turn in turns[first..] {
      is_listed = List.filled_by(
        roster.names.size,
        i => roster.names[i] == name and roster.stays[i].has(turn.day),
      )
      if not is_listed.has(true) { return false }
    }

    not names[first..].has(name)
  })
}

test "a repeat across a break in the list counts as unfair" {
  roster = Roster(["a", "b", "a", "b"], [until(0), until(0), from(2), from(2)])
  expect ends_unfairly(roster, [Turn { day: 0, entry: 0 }, Turn { day: 2, entry: 2 }])
}

test "turns are fair, and go by the places of the names' earliest entries" (
  drawn: [DrawnEntry; 9],
  closed: [Few; 24],
) {
  roster = roster_of(drawn)
  is_open = closed.map(number => number != 3)
  turns = fit(is_open, roster).turns
  for count in 1..=turns.size { expect not ends_unfairly(roster, turns[..count]) }

  listed = List.filled_by(drawn.size, i => (roster.names[i], roster.stays[i]))
  var queue = listed
    .filter(((name, stay)) => listed.all(other => other.0 != name or other.1.first >= stay.first))
    .map(((name, _)) => name)
  var expected = List<Turn>()
  for day, open in is_open {
    if not open { continue }
    for _ in 0..queue.size {
      name = queue.remove(0)
      queue.push(name)
      entry = listed.find_where(other => other.0 == name and other.1.has(day)) else continue
      expected.push(Turn { day, entry })
      break
    }
  }

  expect turns == expected
}
