// The steps that lead from a calendar's turns to the promises about intentions.
part of calendar

// The number of turns that were taken before this day.
spec fn Calendar.turn_of(self, day: Day) -> Int {
  rotation.turns_before(@rota.turns, @settled.offset(day.date))
}

spec fn Calendar.place_of(self, day: Day) -> Int { @place_on(@settled.offset(day.date)) }

proof fn stays_are_the_list(calendar: Calendar, intentions: Intentions, day: Day) {
  require calendar.tradition.intentions == intentions, calendar.gives(day)
  claim every i, intention in intentions.cycle {
    is_listed(intention, day)
      == calendar.rota.roster.stays[i].has(calendar.settled.offset(day.date))
  }
}

proof fn a_name_has_one_position(calendar: Calendar, intentions: Intentions) {
  require calendar.tradition.intentions == intentions
  claim every i, one in intentions.cycle {
    every j, other in intentions.cycle { one.name != other.name or i == j }
  }
}

proof fn the_turn_is_due(calendar: Calendar, intentions: Intentions, day: Day, position: Size) {
  require calendar.tradition.intentions == intentions, calendar.gives(day)
  require day.prayer is not none, position < intentions.cycle.size

  spec number = calendar.settled.offset(day.date)
  spec place = calendar.place_of(day)
  spec is_its_turn = is_due(day, intentions.cycle[position])
  claim 0 <= place <= intentions.cycle.size
  claim is_its_turn == rotation.is_next(calendar.rota.roster.stays, place, number, position)
  claim is_its_turn == is_first_listed(intentions.cycle, place, position, day)
  claim if is_its_turn and day.prayer is some(prayer) {
    calendar.tells_next_turn(prayer, position, number)
  }

  stays_are_the_list(calendar, intentions, day)
  a_name_has_one_position(calendar, intentions)
}

proof fn an_offer_is_a_turn(calendar: Calendar, intentions: Intentions, day: Day) {
  require calendar.tradition.intentions == intentions, calendar.gives(day)

  spec turn = calendar.turn_of(day)
  spec is_taken = turn < calendar.rota.turns.size
    and calendar.rota.turns[turn].day == calendar.settled.offset(day.date)
  claim (day.prayer is some(:offered(_))) == is_taken
  claim if is_taken {
    offers(day, intentions.cycle[calendar.rota.turns[turn].intention])
  }
}

proof fn only_an_offer_moves_the_place(
  calendar: Calendar,
  intentions: Intentions,
  today: Day,
  tomorrow: Day,
) {
  require calendar.tradition.intentions == intentions, calendar.gives(today)
  require time.days_between(today.date, tomorrow.date) == 1

  spec place = calendar.place_of(tomorrow)
  claim if today.prayer is some(:offered(_)) {
    0 < place <= intentions.cycle.size and offers(today, intentions.cycle[place - 1])
  } else {
    place == calendar.place_of(today)
  }

  an_offer_is_a_turn(calendar, intentions, today)
}

proof fn the_place_is_kept(
  calendar: Calendar,
  intentions: Intentions,
  days: [Day],
  from: Size,
  to: Size,
) {
  require calendar.tradition.intentions == intentions, calendar.gives_run(days)
  require from <= to < days.size, every i in from..to { days[i].prayer is not some(:offered(_)) }
  claim calendar.place_of(days[to]) == calendar.place_of(days[from])

  if to > from {
    the_place_is_kept(calendar, intentions, days, from, to - 1)
    only_an_offer_moves_the_place(calendar, intentions, days[to - 1], days[to])
  }
}

proof fn only_a_newcomer_goes_first(
  calendar: Calendar,
  intentions: Intentions,
  day: Day,
  later: Day,
  waiting: Size,
) {
  require calendar.tradition.intentions == intentions, calendar.gives(day), calendar.gives(later)
  require time.days_between(day.date, later.date) >= 0
  require waiting < intentions.cycle.size, is_due(day, intentions.cycle[waiting])
  require still_waits(day, later)
  require every other in intentions.cycle { is_listed(other, day) or not is_listed(other, later) }
  claim later.prayer == day.prayer

  spec stays = calendar.rota.roster.stays
  spec number = calendar.settled.offset(later.date)
  stays_are_the_list(calendar, intentions, day)
  stays_are_the_list(calendar, intentions, later)
  the_turn_is_due(calendar, intentions, day, waiting)
  the_turn_is_due(calendar, intentions, later, waiting)
  prove stays[waiting].has(number)
  rotation.a_turn_comes_nearer(
    calendar.rota.turns,
    stays,
    calendar.turn_of(day),
    calendar.turn_of(later),
    waiting,
  )
  prove rotation.is_next(stays, calendar.place_of(later), number, waiting)
}

spec fn still_waits(day: Day, later: Day) -> Bool {
  day.prayer is some(:waits(_, until))
    and not (until is some(date) and time.days_between(date, later.date) >= 0)
}
