// The terms that the claims about turns use.
part of rotation

pub spec fn turns_before(turns: [Turn], day: Int) -> Int {
  claim 0 <= result <= turns.size
  claim if is_by_day(turns) {
    every i, turn in turns { (turn.day < day) == (i < result) }
  }

  last = turns.last() else return 0
  if last.day < day { turns.size } else { turns_before(turns[..turns.size - 1], day) }
}

pub spec fn is_by_day(turns: [Turn]) -> Bool {
  every later in 0..turns.size {
    every earlier in 0..later { turns[earlier].day < turns[later].day }
  }
}

// The cursor once `count` turns have been taken.
pub spec fn cursor_at(turns: [Turn], roster: Roster, count: Int) -> Int {
  claim 0 <= result <= roster.stays.size

  last = turns.get(count - 1) else return 0
  roster.place_of(last.entry) + 1
}

// The turn went to the entry's name, in any of its periods.
pub spec fn is_turn_of(roster: Roster, turn: Turn, entry: Int) -> Bool {
  roster.place_of(turn.entry) == roster.place_of(entry)
}

pub spec fn is_in_order(turns: [Turn], roster: Roster) -> Bool {
  every number, turn in turns {
    roster.is_next(cursor_at(turns, roster, number), turn.day, turn.entry)
  }
}
