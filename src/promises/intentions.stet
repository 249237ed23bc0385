// The promises about one calendar's intentions, stated of the days that it returns. They use the
// terms in intention_terms.stet, and their proofs use turn_lemmas.stet. Nothing has to call these.
part of calendar

// No name is on the list twice on any day, however it's spelled.
pub proof fn no_name_is_listed_twice(calendar: Calendar, intentions: Intentions, date: Date) {
  require calendar.tradition.intentions == intentions
  claim every i, one in intentions.cycle {
    every j, other in intentions.cycle {
      if i != j
          and is_within(date, one.from, one.until)
          and is_within(date, other.from, other.until) {
        one.key() != other.key()
      }
    }
  }
}

// From when the intentions begin, each ordinary day takes one unless the list is empty, and no
// other day does. A day only names one that's on its list, as the entry for that day spells it.
pub proof fn intentions_fall_on_just_the_ordinary_days(calendar: Calendar, day: Day) {
  require calendar.gives(day)

  spec has_begun = calendar.tradition.intentions is some(intentions)
    and time.days_between(intentions.begin, day.date) >= 0
  spec has_list = calendar.tradition.intentions is some(intentions)
    and any intention in intentions.cycle { is_listed(intention, day) }
  claim (day.prayer is not none) == has_begun
  claim (day.prayer is some(:list_is_empty)) == (has_begun and not has_list)
  claim (day.prayer is some(:offered(_)))
    == (has_begun and has_list and day.principal.rank.is_ordinary)
  claim if calendar.tradition.intentions is some(intentions) and has_begun and has_list {
    any intention in intentions.cycle { is_due(day, intention) }
  }

  if calendar.prayer_list is some(list) {
    stays_are_the_list(list, day)
    an_offer_is_a_turn(list, day)
    prove day.principal.rank.is_ordinary
      == is_ordinary(calendar.settlement, calendar.settled.offset(day.date))
  }
}

// Until one has been offered, the first that's on the list is due.
pub proof fn the_first_intention_comes_first(
  calendar: Calendar,
  intentions: Intentions,
  days: [Day],
  entry: Size,
) {
  require calendar.tradition.intentions == intentions, calendar.gives_run(days)
  require days[0].date == intentions.begin, entry < intentions.cycle.size
  require every i in 0..days.size - 1 { days[i].prayer is not some(:offered(_)) }

  spec today = days[days.size - 1]
  claim is_due(today, intentions.cycle[entry])
    == is_first_listed(intentions.cycle, 0, intentions.cycle[entry], today)

  if calendar.prayer_list is some(list) {
    the_cursor_is_kept(list, days, 0, days.size - 1)
    the_first_listed_is_due(list, today, entry)
  }
}

// After that, it's the next on the list after the last that was offered, however long ago that was.
pub proof fn intentions_keep_their_order(
  calendar: Calendar,
  intentions: Intentions,
  days: [Day],
  last: Size,
  entry: Size,
) {
  require calendar.tradition.intentions == intentions, calendar.gives_run(days), days.size > 1
  require last < intentions.cycle.size, entry < intentions.cycle.size
  require offers(days[0], intentions.cycle[last])
  require every i in 1..days.size - 1 { days[i].prayer is not some(:offered(_)) }

  spec today = days[days.size - 1]
  spec cycle = intentions.cycle
  claim is_due(today, cycle[entry])
    == is_first_listed(cycle, place_of(cycle[last], cycle) + 1, cycle[entry], today)

  if calendar.prayer_list is some(list) {
    places_are_the_rosters(list)
    only_an_offer_moves_the_cursor(list, days[0])
    the_cursor_is_kept(list, days, 1, days.size - 1)
    the_first_listed_is_due(list, today, entry)
  }
}

// The later day's list has a name that this day's doesn't.
spec fn has_newcomer(cycle: [Intention], day: Day, later: Day) -> Bool {
  any other in cycle {
    is_listed(other, later) and not lists_name(day, other, cycle)
  }
}

// An intention that waits is offered on the date that's given for it, and not before. Unless
// another name joins the list, nothing is before then. One that misses its turn isn't offered again
// in that period.
pub proof fn a_wait_ends_when_it_says(calendar: Calendar, day: Day, later: Day) {
  require calendar.gives(day), calendar.gives(later), time.days_between(day.date, later.date) >= 0

  spec has_grown =
    calendar.tradition.intentions is some(intentions) and has_newcomer(intentions.cycle, day, later)
  claim if day.prayer is some(:waits(name, until)) {
    match until {
      some(date) if date == later.date => later.prayer == :offered(name)
      some(date) if time.days_between(date, later.date) > 0 => true
      else => later.prayer == day.prayer or (has_grown and later.prayer != :offered(name))
    }
  }

  claim if day.prayer is some(:misses(_)) and calendar.tradition.intentions is some(intentions) {
    every intention in intentions.cycle {
      not (is_due(day, intention) and offers(later, intention))
    }
  }

  if calendar.prayer_list is some(list) and day.prayer is some(:waits(_, _) | :misses(_)) {
    spec intentions = list.intentions
    intentions_fall_on_just_the_ordinary_days(calendar, day)
    no_name_is_listed_twice(calendar, intentions, day.date)
    if intentions.cycle.find_where(intention => is_due(day, intention)) is some(waiting) {
      the_next_turn_is_as_told(list, day, later, waiting)
      if still_waits(day, later) and not has_grown {
        only_a_newcomer_goes_first(list, day, later, waiting)
      }
    }
  }
}

// An intention is only said to miss its turn if its present period has an `until`.
pub proof fn only_one_that_leaves_misses_its_turn(
  calendar: Calendar,
  intentions: Intentions,
  day: Day,
) {
  require calendar.tradition.intentions == intentions, calendar.gives(day)
  claim if day.prayer is some(:misses(name)) {
    any intention in intentions.cycle {
      intention.name == name and is_listed(intention, day) and intention.until is not none
    }
  }
}

// Someone is only said to leave without a turn if the calendar has her whole period, and no day of
// it offers her.
pub proof fn no_farewell_denies_a_turn(
  calendar: Calendar,
  intentions: Intentions,
  day: Day,
  leaving: Leaving,
  other: Day,
) {
  require calendar.tradition.intentions == intentions, calendar.gives(day), calendar.gives(other)
  require day.list_changes.leaving.has(leaving), leaving.had_a_turn == false
  claim any intention in intentions.cycle {
    intention.name == leaving.intention
      and intention.until == day.date
      and is_wholly_counted(intention, intentions)
      and not offers(other, intention)
  }

  if calendar.prayer_list is some(list) {
    prove is_true_farewell(leaving, day.date, intentions, list.rota.turns)

    an_offer_is_a_turn(list, other)
  }
}

// The name is on the list whenever these days offer an intention. It may be away on the others.
spec fn is_always_there(days: [Day], intention: Intention, cycle: [Intention]) -> Bool {
  every day in days {
    if day.prayer is some(:offered(_)) { lists_name(day, intention, cycle) }
  }
}

// In a run of days that begins and ends by offering the same name, every name that's on the list
// whenever one is offered has a turn, so a break in the list costs nobody hers.
pub proof fn none_repeats_until_all_have_had_a_turn(
  calendar: Calendar,
  intentions: Intentions,
  days: [Day],
  repeated: Size,
  other: Size,
) {
  spec cycle = intentions.cycle

  require calendar.tradition.intentions == intentions, calendar.gives_run(days), days.size > 1
  require repeated < cycle.size, other < cycle.size, is_always_there(days, cycle[other], cycle)
  require offers_name(days[0], cycle[repeated], cycle)
  require offers_name(days[days.size - 1], cycle[repeated], cycle)

  claim any day in days { offers_name(day, cycle[other], cycle) }

  if calendar.prayer_list is some(list) {
    spec turns = list.rota.turns
    spec roster = list.rota.roster
    spec first = list.turns_before(days[0])
    spec again = list.turns_before(days[days.size - 1])
    the_turns_of_a_run(list, days, repeated)
    the_turns_of_a_run(list, days, other)
    rotation.none_repeats_until_all_have_had_a_turn(turns, roster, first, again, other)
  }
}

// Those that are offered between one turn of a name and its next are in the order of their places,
// unless it was away for some of those turns, when more than one round may have passed.
pub proof fn a_round_is_in_order(
  calendar: Calendar,
  intentions: Intentions,
  days: [Day],
  repeated: Size,
  earlier: Size,
  later: Size,
) {
  spec cycle = intentions.cycle

  require calendar.tradition.intentions == intentions, calendar.gives_run(days)
  require repeated < cycle.size, 0 < earlier < later < days.size
  require is_always_there(days, cycle[repeated], cycle)
  require every i, day in days {
    offers_name(day, cycle[repeated], cycle) == (i == 0 or i == days.size - 1)
  }

  claim every one in cycle {
    every other in cycle {
      if offers(days[earlier], one) and offers(days[later], other) {
        comes_before(cycle, place_of(cycle[repeated], cycle) + 1, one, other)
      }
    }
  }

  if calendar.prayer_list is some(list)
      and days[earlier].prayer is some(:offered(_))
      and days[later].prayer is some(:offered(_)) {
    spec turns = list.rota.turns
    spec roster = list.rota.roster
    spec first = list.turns_before(days[0])
    spec one_turn = list.turns_before(days[earlier])
    spec other_turn = list.turns_before(days[later])
    spec again = list.turns_before(days[days.size - 1])
    the_turns_of_a_run(list, days, repeated)
    an_offer_is_a_turn(list, days[earlier])
    an_offer_is_a_turn(list, days[later])
    prove rotation.is_turn_of(roster, turns[first], repeated)
    rotation.a_round_is_in_order(turns, roster, first, again, one_turn, other_turn)
    places_are_the_rosters(list)
  }
}
