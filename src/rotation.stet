// Fits a cycle of intentions into the ordinary days. Days and intentions are both numbered from 0.

// The days on which an intention is on the list. Either end may lie outside the calendar.
pub data Stay { first: Int, last: Int }

pub fn Stay.has(self, day: Size) -> Bool { @first <= day <= @last }

pub data Turn { day: Size, intention: Size }

// Lists a turn for each day that's open to one, unless the list is empty then.
pub fn fit(is_open: [Bool], stays: [Stay]) -> List<Turn> {
  claim every turn in result { turn.day < is_open.size and is_open[turn.day] }
  claim every day in 0..is_open.size {
    if is_open[day] and not is_empty_on(stays, day) {
      any turn in result { turn.day == day }
    }
  }

  claim is_by_day(result)
  claim is_in_order(result, stays)

  var turns = List<Turn>()
  for day, open in is_open {
    if open and due(stays, place_after(turns, turns.size), day) is some(intention) {
      turns.push(Turn { day, intention })
    }
  }

  turns
}

// The place in the cycle once `count` turns have been taken, which is just after the last of them.
pub fn place_after(turns: [Turn], count: Size) -> Int {
  if count == 0 { 0 } else { turns[count - 1].intention + 1 }
}

// Goes round the cycle from `place`, to the first intention that's on the list.
pub fn due(stays: [Stay], place: Size, day: Size) -> Size? {
  claim match result {
    some(intention) => is_next(stays, place, day, intention)
    none => is_empty_on(stays, day)
  }

  if stays[place..].find_where(stay => stay.has(day)) is some(passed) { return place + passed }
  stays[..place].find_where(stay => stay.has(day))
}

pub fn count_before(turns: [Turn], day: Size) -> Size {
  claim if is_by_day(turns) { result == turns_before(turns, day) }

  turns.partition_point(turn => turn.day < day)
}

// The day of the intention's own next turn, once `count` turns have been taken.
pub fn next_day_of(turns: [Turn], count: Size, intention: Size, stay: Stay) -> Size? {
  spec later = turns[count..]
  claim if result is some(day) { later.has(Turn { day, intention }) }
  claim if is_by_day(turns) {
    every turn in later {
      if turn.intention == intention and turn.day <= stay.last {
        result is some(day) and day <= turn.day
      }
    }
  }

  for turn in turns[count..] {
    if turn.day > stay.last { return none }
    if turn.intention == intention { return turn.day }
  }

  none
}

pub spec fn turns_before(turns: [Turn], day: Int) -> Int {
  claim 0 <= result <= turns.size
  claim if is_by_day(turns) {
    every i, turn in turns { (turn.day < day) == (i < result) }
  }

  last = turns.last() else return 0
  if last.day < day { turns.size } else { turns_before(turns[..turns.size - 1], day) }
}

pub spec fn is_by_day(turns: [Turn]) -> Bool {
  every later in 0..turns.size {
    every earlier in 0..later { turns[earlier].day < turns[later].day }
  }
}

pub spec fn is_empty_on(stays: [Stay], day: Int) -> Bool {
  every stay in stays { not (stay.first <= day <= stay.last) }
}

// How many intentions are passed in going round a cycle of this size, from `place` to `intention`.
pub spec fn steps(place: Int, intention: Int, size: Int) -> Int {
  if place <= intention { intention - place } else { size - place + intention }
}

// The intention is on the list, and no other that's on it is nearer to `place`.
pub spec fn is_next(stays: [Stay], place: Int, day: Size, intention: Int) -> Bool {
  0 <= intention < stays.size and stays[intention].has(day) and every other, stay in stays {
    if stay.has(day) {
      steps(place, intention, stays.size) <= steps(place, other, stays.size)
    }
  }
}

pub spec fn is_in_order(turns: [Turn], stays: [Stay]) -> Bool {
  every number, turn in turns {
    place = if number == 0 { 0 } else { turns[number - 1].intention + 1 }
    is_next(stays, place, turn.day, turn.intention)
  }
}

// Between two turns of one intention, each that was on the list at both has had a turn.
pub proof fn none_repeats_until_all_have_had_a_turn(
  turns: [Turn],
  stays: [Stay],
  first: Size,
  again: Size,
  other: Size,
) {
  require is_in_order(turns, stays), is_by_day(turns), other < stays.size
  require first < again < turns.size, turns[first].intention == turns[again].intention
  require stays[other].has(turns[first].day), stays[other].has(turns[again].day)
  claim any between in first..again { turns[between].intention == other }

  none_is_passed_over(turns, stays, first, again, other)
}

// An intention that has stayed on the list has had a turn since `first`, or is still ahead.
proof fn none_is_passed_over(turns: [Turn], stays: [Stay], first: Size, last: Size, other: Size) {
  require is_in_order(turns, stays), is_by_day(turns), other < stays.size
  require first < last < turns.size
  require stays[other].has(turns[first].day), stays[other].has(turns[last].day)

  spec place = turns[first].intention + 1
  claim (any between in first + 1..last + 1 { turns[between].intention == other })
    or steps(place, turns[last].intention, stays.size) < steps(place, other, stays.size)

  if last > first + 1 { none_is_passed_over(turns, stays, first, last - 1, other) }
}

// While an intention is on the list and waiting, the turns of others only bring it nearer.
pub proof fn a_turn_comes_nearer(
  turns: [Turn],
  stays: [Stay],
  from: Size,
  to: Size,
  waiting: Size,
) {
  require is_in_order(turns, stays), from <= to <= turns.size, waiting < stays.size
  require every i in from..to {
    turns[i].intention != waiting and stays[waiting].has(turns[i].day)
  }

  claim steps(place_after(turns, to), waiting, stays.size)
    <= steps(place_after(turns, from), waiting, stays.size)

  if to > from { a_turn_comes_nearer(turns, stays, from, to - 1, waiting) }
}

// Between one turn of an intention and its next, the later of two turns is further round the cycle.
pub proof fn a_round_is_in_order(
  turns: [Turn],
  stays: [Stay],
  first: Size,
  again: Size,
  earlier: Size,
  later: Size,
) {
  require is_in_order(turns, stays), is_by_day(turns), first < earlier < later <= again < turns.size

  spec repeated = turns[first].intention

  require turns[again].intention == repeated
  require every between in first + 1..again { turns[between].intention != repeated }

  claim steps(repeated + 1, turns[earlier].intention, stays.size)
    < steps(repeated + 1, turns[later].intention, stays.size)

  if later > earlier + 1 {
    a_round_is_in_order(turns, stays, first, again, earlier, later - 1)
  }
}
