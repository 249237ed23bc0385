// The steps that lead from a calendar's turns to the promises about intentions.
part of calendar

// The number of turns that were taken before this day.
spec fn Calendar.turns_before(self, day: Day) -> Int {
  rotation.turns_before(@rota.turns, @settled.offset(day.date))
}

spec fn Calendar.cursor_before(self, day: Day) -> Int { @cursor_on(@settled.offset(day.date)) }

spec fn Calendar.cursor_after(self, day: Day) -> Int { @cursor_on(@settled.offset(day.date) + 1) }

spec fn Calendar.is_next(self, day: Day, entry: Int) -> Bool {
  @rota.roster.is_next(@cursor_before(day), @settled.offset(day.date), entry)
}

proof fn stays_are_the_list(calendar: Calendar, intentions: Intentions, day: Day) {
  require calendar.tradition.intentions == intentions, calendar.gives(day)
  claim every i, intention in intentions.cycle {
    is_listed(intention, day)
      == calendar.rota.roster.stays[i].has(calendar.settled.offset(day.date))
  }
}

proof fn names_are_the_list(calendar: Calendar, intentions: Intentions, day: Day, entry: Size) {
  require calendar.tradition.intentions == intentions, calendar.gives(day)
  require entry < intentions.cycle.size
  claim lists_name(day, intentions.cycle[entry], intentions.cycle)
    == calendar.rota.roster.lists_name_of(entry, calendar.settled.offset(day.date))

  stays_are_the_list(calendar, intentions, day)
}

proof fn places_are_the_rosters(calendar: Calendar, intentions: Intentions) {
  require calendar.tradition.intentions == intentions
  claim every i, intention in intentions.cycle {
    place_of(intention, intentions.cycle) == calendar.rota.roster.place_of(i)
  }

  prove every i, intention in intentions.cycle {
    is_return(intention, intentions.cycle) == (calendar.rota.roster.places[i] != i)
  }

  prove every i, intention in intentions.cycle {
    place_of(intention, intentions.cycle) == calendar.rota.roster.places[i]
  } by {
    spec earliest = intentions.cycle[calendar.rota.roster.places[i]]
    prove earliest.key() == intention.key() and not is_return(earliest, intentions.cycle)
    unfold place_of(intention, intentions.cycle)
  }
}

proof fn the_turn_is_due(calendar: Calendar, intentions: Intentions, day: Day, entry: Size) {
  require calendar.tradition.intentions == intentions, calendar.gives(day)
  require day.prayer is not none, entry < intentions.cycle.size

  spec number = calendar.settled.offset(day.date)
  spec is_its_turn = is_due(day, intentions.cycle[entry])
  claim is_its_turn == calendar.is_next(day, entry)
  claim if is_its_turn and day.prayer is some(prayer) {
    calendar.tells_next_turn(prayer, entry, number)
  }

  stays_are_the_list(calendar, intentions, day)
  rotation.only_one_is_next(calendar.rota.roster, calendar.cursor_before(day), number)
}

proof fn the_first_listed_is_due(
  calendar: Calendar,
  intentions: Intentions,
  day: Day,
  entry: Size,
) {
  require calendar.tradition.intentions == intentions, calendar.gives(day)
  require day.prayer is not none, entry < intentions.cycle.size
  claim is_due(day, intentions.cycle[entry])
    == is_first_listed(intentions.cycle, calendar.cursor_before(day), intentions.cycle[entry], day)

  the_turn_is_due(calendar, intentions, day, entry)
  stays_are_the_list(calendar, intentions, day)
  places_are_the_rosters(calendar, intentions)
}

proof fn an_offer_is_a_turn(calendar: Calendar, intentions: Intentions, day: Day) {
  require calendar.tradition.intentions == intentions, calendar.gives(day)

  spec turn = calendar.turns_before(day)
  spec is_taken = turn < calendar.rota.turns.size
    and calendar.rota.turns[turn].day == calendar.settled.offset(day.date)
  claim (day.prayer is some(:offered(_))) == is_taken
  claim every entry, intention in intentions.cycle {
    offers(day, intention) == (is_taken and calendar.rota.turns[turn].entry == entry)
  }

  stays_are_the_list(calendar, intentions, day)
  no_name_is_listed_twice(calendar, intentions, day.date)
}

// Ties a turn that falls within a run of days to what its day says of a name.
proof fn a_turn_is_an_offer(
  calendar: Calendar,
  intentions: Intentions,
  days: [Day],
  number: Size,
  entry: Size,
) {
  spec cycle = intentions.cycle
  spec roster = calendar.rota.roster

  require calendar.tradition.intentions == intentions, calendar.gives_run(days)
  require number < calendar.rota.turns.size, entry < cycle.size

  spec turn = calendar.rota.turns[number]
  spec at = turn.day - calendar.settled.offset(days[0].date)

  require 0 <= at < days.size

  claim days[at].prayer is some(:offered(_))
  claim offers_name(days[at], cycle[entry], cycle) == rotation.is_turn_of(roster, turn, entry)
  claim lists_name(days[at], cycle[entry], cycle) == roster.lists_name_of(entry, turn.day)

  prove calendar.turns_before(days[at]) == number
  an_offer_is_a_turn(calendar, intentions, days[at])
  names_are_the_list(calendar, intentions, days[at], entry)
}

// The same for all the turns of a run that begins and ends with an offer.
proof fn the_turns_of_a_run(calendar: Calendar, intentions: Intentions, days: [Day], entry: Size) {
  spec cycle = intentions.cycle

  require calendar.tradition.intentions == intentions, calendar.gives_run(days)
  require days.size > 1, entry < cycle.size
  require days[0].prayer is some(:offered(_)), days[days.size - 1].prayer is some(:offered(_))

  spec turns = calendar.rota.turns
  spec roster = calendar.rota.roster
  spec start = calendar.settled.offset(days[0].date)
  spec first = calendar.turns_before(days[0])
  spec last = calendar.turns_before(days[days.size - 1])
  claim 0 <= first < last < turns.size
  claim turns[first].day == start and turns[last].day == start + days.size - 1
  claim every number in first..last + 1 {
    days.get(turns[number].day - start) is some(day)
      and offers_name(day, cycle[entry], cycle) == rotation.is_turn_of(roster, turns[number], entry)
      and if is_always_there(days, cycle[entry], cycle) {
        roster.lists_name_of(entry, turns[number].day)
      }
  } by {
    a_turn_is_an_offer(calendar, intentions, days, number, entry)
  }

  an_offer_is_a_turn(calendar, intentions, days[0])
  an_offer_is_a_turn(calendar, intentions, days[days.size - 1])
}

proof fn only_an_offer_moves_the_cursor(calendar: Calendar, intentions: Intentions, day: Day) {
  require calendar.tradition.intentions == intentions, calendar.gives(day)
  claim day.prayer is some(:offered(_)) or calendar.cursor_after(day) == calendar.cursor_before(day)
  claim every entry, intention in intentions.cycle {
    if offers(day, intention) {
      calendar.cursor_after(day) == calendar.rota.roster.place_of(entry) + 1
    }
  }

  an_offer_is_a_turn(calendar, intentions, day)

  // So no other turn can move the cursor before tomorrow.
  rotation.a_day_has_at_most_one_turn(calendar.rota.turns, calendar.settled.offset(day.date))
}

proof fn the_cursor_is_kept(
  calendar: Calendar,
  intentions: Intentions,
  days: [Day],
  from: Size,
  to: Size,
) {
  require calendar.tradition.intentions == intentions, calendar.gives_run(days)
  require from <= to < days.size, every i in from..to { days[i].prayer is not some(:offered(_)) }
  claim calendar.cursor_before(days[to]) == calendar.cursor_before(days[from])

  if to > from {
    the_cursor_is_kept(calendar, intentions, days, from, to - 1)
    only_an_offer_moves_the_cursor(calendar, intentions, days[to - 1])
  }
}

proof fn only_a_newcomer_goes_first(
  calendar: Calendar,
  intentions: Intentions,
  day: Day,
  later: Day,
  waiting: Size,
) {
  require calendar.tradition.intentions == intentions, calendar.gives(day), calendar.gives(later)
  require time.days_between(day.date, later.date) >= 0
  require waiting < intentions.cycle.size, is_due(day, intentions.cycle[waiting])
  require still_waits(day, later), not has_newcomer(intentions.cycle, day, later)
  claim later.prayer == day.prayer

  spec turns = calendar.rota.turns
  spec roster = calendar.rota.roster
  spec number = calendar.settled.offset(later.date)
  stays_are_the_list(calendar, intentions, later)
  the_turn_is_due(calendar, intentions, day, waiting)
  the_turn_is_due(calendar, intentions, later, waiting)
  the_next_turn_is_as_told(calendar, intentions, day, later, waiting)
  prove every other in 0..roster.stays.size {
    if roster.lists(other, number) {
      roster.lists_name_of(other, calendar.settled.offset(day.date))
    }
  } by {
    names_are_the_list(calendar, intentions, day, other)
  }

  rotation.one_who_waits_stays_due(
    turns,
    roster,
    calendar.settled.offset(day.date),
    number,
    waiting,
  )
}

proof fn the_next_turn_is_as_told(
  calendar: Calendar,
  intentions: Intentions,
  day: Day,
  later: Day,
  waiting: Size,
) {
  require calendar.tradition.intentions == intentions, calendar.gives(day), calendar.gives(later)
  require time.days_between(day.date, later.date) >= 0
  require waiting < intentions.cycle.size, is_due(day, intentions.cycle[waiting])

  spec intention = intentions.cycle[waiting]
  claim if day.prayer is some(:waits(_, until)) and until == later.date { offers(later, intention) }
  claim if still_waits(day, later) { is_listed(intention, later) }
  claim if still_waits(day, later) or day.prayer is some(:misses(_)) {
    not offers(later, intention)
  }

  stays_are_the_list(calendar, intentions, later)
  the_turn_is_due(calendar, intentions, day, waiting)
  an_offer_is_a_turn(calendar, intentions, later)
}

spec fn still_waits(day: Day, later: Day) -> Bool {
  day.prayer is some(:waits(_, until))
    and not (until is some(date) and time.days_between(date, later.date) >= 0)
}
