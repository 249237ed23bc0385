// Why the turns are fair and in order, wherever an intention's entries are.
part of rotation

// They can't all be passed over, since nobody is owed a turn before the one who has waited longest.
proof fn someone_is_ready(roster: Roster, past: [Turn], day: Int) {
  claim is_empty_on(roster.stays, day)
    or any entry in 0..roster.stays.size { is_ready(roster, past, day, entry) }

  if roster.stays.find_where(stay => stay.first <= day <= stay.last) is some(listed) {
    one_who_waits_is_ready(roster, past, day, listed)
  }
}

proof fn one_who_waits_is_ready(roster: Roster, past: [Turn], day: Int, listed: Int) {
  require roster.lists(listed, day)
  decreases last_turn_of(roster, past, listed) + 1
  claim any entry in 0..roster.stays.size { is_ready(roster, past, day, entry) }

  prove every owed in 0..roster.stays.size {
    if is_owed_before(roster, past, day, owed, listed) {
      any entry in 0..roster.stays.size { is_ready(roster, past, day, entry) }
    }
  } by {
    one_who_waits_is_ready(roster, past, day, owed)
  }
}

pub proof fn only_one_is_due(roster: Roster, past: [Turn], day: Int) {
  claim every one in 0..roster.stays.size {
    every other in 0..roster.stays.size {
      if is_due(roster, past, day, one) and is_due(roster, past, day, other) { one == other }
    }
  }
}

// A turn never carries the place in the cycle past one that's in its first period.
pub proof fn a_first_period_is_never_passed(
  turns: [Turn],
  roster: Roster,
  number: Size,
  waiting: Int,
) {
  require is_in_order(turns, roster), number < turns.size

  spec turn = turns[number]
  spec place = place_of(turns[..number])
  spec size = roster.stays.size
  claim roster.lists(turn.intention, turn.day)
  claim (roster.is_return(turn.intention) and turn.place == place)
    or (turn.place == turn.intention + 1
      and if roster.lists(waiting, turn.day) and not roster.is_return(waiting) {
        steps(place, turn.intention, size) <= steps(place, waiting, size)
      })
}

pub proof fn the_place_is_in_the_cycle(turns: [Turn], roster: Roster, count: Size) {
  require is_in_order(turns, roster), count <= turns.size
  claim 0 <= place_of(turns[..count]) <= roster.stays.size

  if count > 0 { the_place_is_in_the_cycle(turns, roster, count - 1) }
}

// While an intention is in its first period and waiting, the turns of others only bring it nearer.
pub proof fn a_turn_comes_nearer(
  turns: [Turn],
  roster: Roster,
  from: Size,
  to: Size,
  waiting: Size,
) {
  spec size = roster.stays.size

  require is_in_order(turns, roster), from <= to <= turns.size
  require waiting < size, not roster.is_return(waiting)
  require every i in from..to {
    turns[i].intention != waiting and roster.lists(waiting, turns[i].day)
  }

  claim steps(place_of(turns[..to]), waiting, size) <= steps(place_of(turns[..from]), waiting, size)

  if to > from {
    a_turn_comes_nearer(turns, roster, from, to - 1, waiting)
    the_place_is_in_the_cycle(turns, roster, to - 1)
  }
}

// Unless someone has come back, or before the first turn, the nearest that's on the list is due.
pub proof fn the_nearest_is_due(roster: Roster, past: [Turn], day: Int, entry: Size) {
  spec size = roster.stays.size

  require past.size == 0
    or every other in 0..size { not (roster.lists(other, day) and roster.is_return(other)) }

  claim is_due(roster, past, day, entry)
    == (roster.lists(entry, day) and every other in 0..size {
      if roster.lists(other, day) {
        steps(place_of(past), entry, size) <= steps(place_of(past), other, size)
      }
    })
}

pub proof fn one_who_waits_stays_due(
  turns: [Turn],
  roster: Roster,
  day: Int,
  later: Int,
  waiting: Size,
) {
  spec from = turns_before(turns, day)
  spec to = turns_before(turns, later)

  require is_in_order(turns, roster), is_by_day(turns), day <= later
  require is_due(roster, turns[..from], day, waiting), roster.lists(waiting, later)
  require every turn in turns { turn.intention != waiting or not (day <= turn.day < later) }
  require every other in 0..roster.stays.size {
    if roster.lists(other, later) { roster.lists(other, day) and not roster.is_return(other) }
  }

  claim is_due(roster, turns[..to], later, waiting)

  prove is_next(roster, turns[..from], day, waiting)
  a_turn_comes_nearer(turns, roster, from, to, waiting)
  the_place_is_in_the_cycle(turns, roster, from)
}

// This is why `longest_owed` needn't look at the other entries.
proof fn only_a_return_is_owed(
  turns: [Turn],
  roster: Roster,
  number: Size,
  next: Size,
  owed: Size,
) {
  require is_in_order(turns, roster), is_by_day(turns), number < turns.size
  require is_next(roster, turns[..number], turns[number].day, next)
  require is_owed_before(roster, turns[..number], turns[number].day, owed, next)
  claim roster.is_return(owed)

  if not roster.is_return(owed) {
    spec last = last_turn_of(roster, turns[..number], next)
    a_first_period_is_never_passed(turns, roster, last, owed)

    // So the cycle has gone right round since then, and would have stopped at `owed`.
    prove turns[last].place == next + 1
    roster.a_first_period_adjoins_none(owed)
    a_turn_comes_nearer(turns, roster, last + 1, number, owed)
    the_place_is_in_the_cycle(turns, roster, number)
  }
}

proof fn nobody_is_owed(turns: [Turn], roster: Roster, number: Size, other: Size) {
  require is_in_order(turns, roster), is_by_day(turns), number < turns.size

  spec past = turns[..number]
  spec day = turns[number].day
  claim not is_owed_before(roster, past, day, other, turns[number].intention)

  prove follows(roster, past, turns[number])
  prove every next in 0..roster.stays.size {
    if is_next(roster, past, day, next) and is_owed_before(roster, past, day, other, next) {
      roster.is_return(other)
    }
  } by {
    only_a_return_is_owed(turns, roster, number, next, other)
  }
}

// Between two turns of one name, each name that was on the list all that time has had a turn.
pub proof fn none_repeats_until_all_have_had_a_turn(
  turns: [Turn],
  roster: Roster,
  first: Size,
  again: Size,
  other: Size,
) {
  require is_in_order(turns, roster), is_by_day(turns), first < again < turns.size
  require is_turn_of(roster, turns[first], turns[again].intention)
  require roster.lists(other, turns[again].day)
  require every day in turns[first].day..turns[again].day {
    is_named_on(roster.names, roster.stays, roster.names[other], day)
  }

  claim last_turn_of(roster, turns[..again], other) >= first

  nobody_is_owed(turns, roster, again, other)
}

// Between one turn of an intention and its next, the later of two turns is further round the cycle,
// if all three are in their first periods.
pub proof fn a_round_is_in_order(
  turns: [Turn],
  roster: Roster,
  first: Size,
  again: Size,
  earlier: Size,
  later: Size,
) {
  require is_in_order(turns, roster),
    is_by_day(turns),
    first < earlier < later <= again < turns.size

  spec repeated = turns[first].intention
  spec size = roster.stays.size

  require turns[again].intention == repeated, not roster.is_return(repeated)
  require every between in first + 1..again { turns[between].intention != repeated }
  require not roster.is_return(turns[earlier].intention),
    not roster.is_return(turns[later].intention)

  claim steps(repeated + 1, turns[earlier].intention, size)
    < steps(repeated + 1, turns[later].intention, size)

  a_first_period_is_never_passed(turns, roster, later, repeated)
  a_turn_comes_nearer(turns, roster, earlier + 1, later, repeated)
  the_place_is_in_the_cycle(turns, roster, later)
}
