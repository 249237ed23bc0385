// The steps that lead from a calendar's turns to the promises about intentions.
part of calendar

// The number of turns that were taken before this day.
spec fn Calendar.turn_of(self, day: Day) -> Int {
  rotation.turns_before(@rota.turns, @settled.offset(day.date))
}

spec fn Calendar.past_of(self, day: Day) -> [Turn] { @rota.turns[..@turn_of(day)] }

proof fn stays_are_the_list(calendar: Calendar, intentions: Intentions, day: Day) {
  require calendar.tradition.intentions == intentions, calendar.gives(day)
  claim every i, intention in intentions.cycle {
    is_listed(intention, day)
      == calendar.rota.roster.stays[i].has(calendar.settled.offset(day.date))
  }
}

proof fn returns_are_the_rosters(calendar: Calendar, intentions: Intentions) {
  require calendar.tradition.intentions == intentions
  claim every i, intention in intentions.cycle {
    is_return(intention, intentions.cycle) == calendar.rota.roster.is_return(i)
  }
}

proof fn the_turn_is_due(calendar: Calendar, intentions: Intentions, day: Day, position: Size) {
  require calendar.tradition.intentions == intentions, calendar.gives(day)
  require day.prayer is not none, position < intentions.cycle.size

  spec number = calendar.settled.offset(day.date)
  spec is_its_turn = is_due(day, intentions.cycle[position])
  claim is_its_turn
    == rotation.is_due(calendar.rota.roster, calendar.past_of(day), number, position)
  claim if is_its_turn and day.prayer is some(prayer) {
    calendar.tells_next_turn(prayer, position, number)
  }

  stays_are_the_list(calendar, intentions, day)
  no_name_is_listed_twice(calendar, intentions, day.date)
  rotation.only_one_is_due(calendar.rota.roster, calendar.past_of(day), number)
}

proof fn the_first_listed_is_due(
  calendar: Calendar,
  intentions: Intentions,
  day: Day,
  position: Size,
) {
  require calendar.tradition.intentions == intentions, calendar.gives(day)
  require day.prayer is not none, position < intentions.cycle.size
  require calendar.turn_of(day) == 0 or not lists_a_return(intentions.cycle, day)

  spec past = calendar.past_of(day)
  claim is_due(day, intentions.cycle[position])
    == is_first_listed(intentions.cycle, rotation.place_of(past), position, day)

  spec roster = calendar.rota.roster
  the_turn_is_due(calendar, intentions, day, position)
  stays_are_the_list(calendar, intentions, day)
  returns_are_the_rosters(calendar, intentions)
  rotation.the_nearest_is_due(roster, past, calendar.settled.offset(day.date), position)
}

proof fn an_offer_is_a_turn(calendar: Calendar, intentions: Intentions, day: Day) {
  require calendar.tradition.intentions == intentions, calendar.gives(day)

  spec turn = calendar.turn_of(day)
  spec is_taken = turn < calendar.rota.turns.size
    and calendar.rota.turns[turn].day == calendar.settled.offset(day.date)
  claim (day.prayer is some(:offered(_))) == is_taken
  claim every position, intention in intentions.cycle {
    offers(day, intention) == (is_taken and calendar.rota.turns[turn].intention == position)
  }

  stays_are_the_list(calendar, intentions, day)
  no_name_is_listed_twice(calendar, intentions, day.date)
}

proof fn only_an_offer_moves_the_place(
  calendar: Calendar,
  intentions: Intentions,
  today: Day,
  tomorrow: Day,
) {
  require calendar.tradition.intentions == intentions, calendar.gives(today)
  require time.days_between(today.date, tomorrow.date) == 1

  claim calendar.turn_of(tomorrow)
    == calendar.turn_of(today) + if today.prayer is some(:offered(_)) { 1 } else { 0 }

  an_offer_is_a_turn(calendar, intentions, today)
}

proof fn a_first_period_sets_the_place(
  calendar: Calendar,
  intentions: Intentions,
  today: Day,
  tomorrow: Day,
  position: Size,
) {
  require calendar.tradition.intentions == intentions, calendar.gives(today)
  require time.days_between(today.date, tomorrow.date) == 1, position < intentions.cycle.size
  require offers(today, intentions.cycle[position])
  require not is_return(intentions.cycle[position], intentions.cycle)
  claim rotation.place_of(calendar.past_of(tomorrow)) == position + 1

  spec rota = calendar.rota
  prove not rota.roster.is_return(position) by { returns_are_the_rosters(calendar, intentions) }
  an_offer_is_a_turn(calendar, intentions, today)
  rotation.a_first_period_is_never_passed(
    rota.turns,
    rota.roster,
    calendar.turn_of(today),
    position,
  )
}

proof fn the_place_is_kept(
  calendar: Calendar,
  intentions: Intentions,
  days: [Day],
  from: Size,
  to: Size,
) {
  require calendar.tradition.intentions == intentions, calendar.gives_run(days)
  require from <= to < days.size, every i in from..to { days[i].prayer is not some(:offered(_)) }
  claim calendar.turn_of(days[to]) == calendar.turn_of(days[from])

  if to > from {
    the_place_is_kept(calendar, intentions, days, from, to - 1)
    only_an_offer_moves_the_place(calendar, intentions, days[to - 1], days[to])
  }
}

proof fn only_a_newcomer_goes_first(
  calendar: Calendar,
  intentions: Intentions,
  day: Day,
  later: Day,
  waiting: Size,
) {
  require calendar.tradition.intentions == intentions, calendar.gives(day), calendar.gives(later)
  require time.days_between(day.date, later.date) >= 0
  require waiting < intentions.cycle.size, is_due(day, intentions.cycle[waiting])
  require still_waits(day, later), not lists_a_return(intentions.cycle, later)
  require every other in intentions.cycle { is_listed(other, day) or not is_listed(other, later) }
  claim later.prayer == day.prayer

  spec turns = calendar.rota.turns
  spec roster = calendar.rota.roster
  spec number = calendar.settled.offset(later.date)
  stays_are_the_list(calendar, intentions, day)
  stays_are_the_list(calendar, intentions, later)
  returns_are_the_rosters(calendar, intentions)
  the_turn_is_due(calendar, intentions, day, waiting)
  the_turn_is_due(calendar, intentions, later, waiting)
  the_next_turn_is_as_told(calendar, intentions, day, later, waiting)
  rotation.one_who_waits_stays_due(
    turns,
    roster,
    calendar.settled.offset(day.date),
    number,
    waiting,
  )
}

proof fn the_next_turn_is_as_told(
  calendar: Calendar,
  intentions: Intentions,
  day: Day,
  later: Day,
  waiting: Size,
) {
  require calendar.tradition.intentions == intentions, calendar.gives(day), calendar.gives(later)
  require time.days_between(day.date, later.date) >= 0
  require waiting < intentions.cycle.size, is_due(day, intentions.cycle[waiting])

  spec intention = intentions.cycle[waiting]
  claim if day.prayer is some(:waits(_, until)) and until == later.date { offers(later, intention) }
  claim if still_waits(day, later) { is_listed(intention, later) }
  claim if still_waits(day, later) or day.prayer is some(:misses(_)) {
    not offers(later, intention)
  }

  stays_are_the_list(calendar, intentions, later)
  the_turn_is_due(calendar, intentions, day, waiting)
  an_offer_is_a_turn(calendar, intentions, later)
}

spec fn still_waits(day: Day, later: Day) -> Bool {
  day.prayer is some(:waits(_, until))
    and not (until is some(date) and time.days_between(date, later.date) >= 0)
}
