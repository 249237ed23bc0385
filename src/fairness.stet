// Why the turns are fair and in order, whoever leaves and comes back.
part of rotation

pub proof fn a_day_has_at_most_one_turn(turns: [Turn], day: Int) {
  require is_by_day(turns)

  spec count = turns_before(turns, day)
  claim turns_before(turns, day + 1)
    == if count < turns.size and turns[count].day == day { count + 1 } else { count }
}

pub proof fn only_one_is_next(roster: Roster, cursor: Int, day: Int) {
  require 0 <= cursor <= roster.stays.size
  claim every one in 0..roster.stays.size {
    every other in 0..roster.stays.size {
      if roster.is_next(cursor, day, one) and roster.is_next(cursor, day, other) { one == other }
    }
  }
}

// While a name is on the list and waiting, each turn of another brings it nearer.
proof fn a_turn_comes_nearer(turns: [Turn], roster: Roster, from: Size, to: Size, waiting: Size) {
  require is_in_order(turns, roster), from <= to <= turns.size, waiting < roster.stays.size
  require every i in from..to {
    not is_turn_of(roster, turns[i], waiting) and roster.lists_name_of(waiting, turns[i].day)
  }

  claim roster.distance(cursor_at(turns, roster, to), waiting) + (to - from)
    <= roster.distance(cursor_at(turns, roster, from), waiting)

  if to > from { a_turn_comes_nearer(turns, roster, from, to - 1, waiting) }
}

pub proof fn one_who_waits_stays_due(
  turns: [Turn],
  roster: Roster,
  day: Int,
  later: Int,
  waiting: Size,
) {
  spec from = turns_before(turns, day)
  spec to = turns_before(turns, later)

  require is_in_order(turns, roster), is_by_day(turns), day <= later
  require roster.is_next(cursor_at(turns, roster, from), day, waiting)
  require roster.lists(waiting, later)
  require every turn in turns { turn.entry != waiting or not (day <= turn.day < later) }
  require every other in 0..roster.stays.size {
    if roster.lists(other, later) { roster.lists_name_of(other, day) }
  }

  claim roster.is_next(cursor_at(turns, roster, to), later, waiting)

  a_turn_comes_nearer(turns, roster, from, to, waiting)
}

// From one turn of a name to another, each name that was on the list for all those turns has one.
pub proof fn none_repeats_until_all_have_had_a_turn(
  turns: [Turn],
  roster: Roster,
  first: Size,
  again: Size,
  other: Size,
) {
  require is_in_order(turns, roster), first < again < turns.size, other < roster.stays.size
  require is_turn_of(roster, turns[first], turns[again].entry)
  require every i in first..again + 1 { roster.lists_name_of(other, turns[i].day) }
  claim any i in first..again { is_turn_of(roster, turns[i], other) }

  if every i in first..again { not is_turn_of(roster, turns[i], other) } {
    // It would then have come nearer, though the cycle is back where it was.
    a_turn_comes_nearer(turns, roster, first + 1, again + 1, other)
  }
}

// Between one turn of a name and its next, the later of two turns is further round the cycle.
pub proof fn a_round_is_in_order(
  turns: [Turn],
  roster: Roster,
  first: Size,
  again: Size,
  earlier: Size,
  later: Size,
) {
  require is_in_order(turns, roster), first < earlier < later <= again < turns.size

  spec repeated = turns[first].entry
  spec cursor = roster.place_of(repeated) + 1

  require is_turn_of(roster, turns[again], repeated)
  require every i in first + 1..again {
    not is_turn_of(roster, turns[i], repeated) and roster.lists_name_of(repeated, turns[i].day)
  }

  claim roster.distance(cursor, turns[earlier].entry) < roster.distance(cursor, turns[later].entry)

  if later < again {
    a_turn_comes_nearer(turns, roster, earlier + 1, later + 1, repeated)
  }
}
