// The terms that the claims about turns use. `past` is the turns that were taken before `day`.
part of rotation

pub spec fn turns_before(turns: [Turn], day: Int) -> Int {
  claim 0 <= result <= turns.size
  claim if is_by_day(turns) {
    every i, turn in turns { (turn.day < day) == (i < result) }
  }

  last = turns.last() else return 0
  if last.day < day { turns.size } else { turns_before(turns[..turns.size - 1], day) }
}

pub spec fn is_by_day(turns: [Turn]) -> Bool {
  every later in 0..turns.size {
    every earlier in 0..later { turns[earlier].day < turns[later].day }
  }
}

pub spec fn is_empty_on(stays: [Stay], day: Int) -> Bool {
  every stay in stays { not (stay.first <= day <= stay.last) }
}

// How many intentions are passed in going round a cycle of this size, from `place` to `intention`.
pub spec fn steps(place: Int, intention: Int, size: Int) -> Int {
  if place <= intention { intention - place } else { size - place + intention }
}

// Each intention's list has the numbers of just its own turns, in order.
spec fn is_index_of(index: [List<Size>], turns: [Turn], origins: [Size]) -> Bool {
  index.size == origins.size
    and (every number, turn in turns {
      turn.intention < origins.size
        and origins[turn.intention] < index.size
        and index[origins[turn.intention]].has(number)
    })
    and every origin, numbers in index {
      every i, number in numbers {
        number < turns.size
          and origins.get(turns[number].intention) == origin
          and every earlier in 0..i { numbers[earlier] < number }
      }
    }
}

pub spec fn place_of(past: [Turn]) -> Int {
  if past.size == 0 { 0 } else { past[past.size - 1].place }
}

pub spec fn is_turn_of(roster: Roster, turn: Turn, entry: Int) -> Bool {
  roster.origins.get(turn.intention) == roster.origins.get(entry)
}

pub spec fn last_turn_of(roster: Roster, past: [Turn], entry: Int) -> Int {
  claim -1 <= result < past.size
  claim result == -1 or is_turn_of(roster, past[result], entry)
  claim every later in result + 1..past.size { not is_turn_of(roster, past[later], entry) }

  last = past.last() else return -1
  if is_turn_of(roster, last, entry) { return past.size - 1 }
  last_turn_of(roster, past[..past.size - 1], entry)
}

// Offering `next` would repeat it before `entry`, which has stayed on the list, has had a turn.
pub spec fn is_owed_before(roster: Roster, past: [Turn], day: Int, entry: Int, next: Int) -> Bool {
  last = last_turn_of(roster, past, next)
  roster.lists(entry, day)
    and last_turn_of(roster, past, entry) < last
    and roster.unbroken_since[entry] <= past[last].day
}

pub spec fn is_back_too_soon(roster: Roster, past: [Turn], day: Int, entry: Int) -> Bool {
  last = last_turn_of(roster, past, entry)
  roster.is_return(entry)
    and last >= 0
    and past[last].place != entry + 1
    and any other in 0..roster.stays.size { is_owed_before(roster, past, day, other, entry) }
}

pub spec fn is_ready(roster: Roster, past: [Turn], day: Int, entry: Int) -> Bool {
  roster.lists(entry, day) and not is_back_too_soon(roster, past, day, entry)
}

// The entry is ready, and no other that's ready is nearer to the place in the cycle.
pub spec fn is_next(roster: Roster, past: [Turn], day: Int, entry: Int) -> Bool {
  size = roster.stays.size
  is_ready(roster, past, day, entry) and every other in 0..size {
    if is_ready(roster, past, day, other) {
      steps(place_of(past), entry, size) <= steps(place_of(past), other, size)
    }
  }
}

// Of `next` and the returns that are owed a turn before it, `entry` has waited longest.
pub spec fn goes_first(roster: Roster, past: [Turn], day: Int, entry: Int, next: Int) -> Bool {
  last = last_turn_of(roster, past, entry)
  (entry == next or (roster.is_return(entry) and is_owed_before(roster, past, day, entry, next)))
    and every other in 0..roster.stays.size {
      if roster.is_return(other) and is_owed_before(roster, past, day, other, next) {
        last < last_turn_of(roster, past, other)
          or (last == last_turn_of(roster, past, other) and entry <= other)
      }
    }
}

pub spec fn is_due(roster: Roster, past: [Turn], day: Int, entry: Int) -> Bool {
  roster.lists(entry, day) and any next in 0..roster.stays.size {
    is_next(roster, past, day, next) and goes_first(roster, past, day, entry, next)
  }
}

pub spec fn follows(roster: Roster, past: [Turn], turn: Turn) -> Bool {
  is_in_place = is_next(roster, past, turn.day, turn.intention)
  is_due(roster, past, turn.day, turn.intention)
    and turn.place == if is_in_place { turn.intention + 1 } else { place_of(past) }
}

pub spec fn is_in_order(turns: [Turn], roster: Roster) -> Bool {
  every number, turn in turns { follows(roster, turns[..number], turn) }
}
