// The steps that lead from a prayer list's turns to the promises about intentions.
part of calendar

proof fn stays_are_the_list(list: PrayerList, day: Day) {
  require list.gives(day)
  claim every i, intention in list.intentions.cycle {
    is_listed(intention, day) == list.rota.roster.stays[i].has(list.span.offset(day.date))
  }
}

proof fn names_are_the_list(list: PrayerList, day: Day, entry: Size) {
  require list.gives(day)
  require entry < list.intentions.cycle.size
  claim lists_name(day, list.intentions.cycle[entry], list.intentions.cycle)
    == list.rota.roster.lists_name_of(entry, list.span.offset(day.date))

  stays_are_the_list(list, day)
}

proof fn places_are_the_rosters(list: PrayerList) {
  claim every i, intention in list.intentions.cycle {
    place_of(intention, list.intentions.cycle) == list.rota.roster.place_of(i)
  }

  prove every i, intention in list.intentions.cycle {
    is_return(intention, list.intentions.cycle) == (list.rota.roster.places[i] != i)
  }

  prove every i, intention in list.intentions.cycle {
    place_of(intention, list.intentions.cycle) == list.rota.roster.places[i]
  } by {
    spec earliest = list.intentions.cycle[list.rota.roster.places[i]]
    prove earliest.key() == intention.key() and not is_return(earliest, list.intentions.cycle)
    unfold place_of(intention, list.intentions.cycle)
  }
}

proof fn the_turn_is_due(list: PrayerList, day: Day, entry: Size) {
  require list.gives(day)
  require day.prayer is not none, entry < list.intentions.cycle.size

  spec number = list.span.offset(day.date)
  spec is_its_turn = is_due(day, list.intentions.cycle[entry])
  claim is_its_turn == list.is_next(day, entry)
  claim if is_its_turn and day.prayer is some(prayer) {
    list.tells_next_turn(prayer, entry, number)
  }

  // The day names an entry that's next and on its list, and only one entry can be.
  stays_are_the_list(list, day)
  rotation.only_one_is_next(list.rota.roster, list.cursor_before(day), number)
}

proof fn the_first_listed_is_due(list: PrayerList, day: Day, entry: Size) {
  require list.gives(day)
  require day.prayer is not none, entry < list.intentions.cycle.size
  claim is_due(day, list.intentions.cycle[entry]) == is_first_listed(
    list.intentions.cycle,
    list.cursor_before(day),
    list.intentions.cycle[entry],
    day,
  )

  the_turn_is_due(list, day, entry)
  stays_are_the_list(list, day)
  places_are_the_rosters(list)
}

proof fn an_offer_is_a_turn(list: PrayerList, day: Day) {
  require list.gives(day)

  spec turn = list.turns_before(day)
  spec is_taken =
    turn < list.rota.turns.size and list.rota.turns[turn].day == list.span.offset(day.date)
  claim (day.prayer is some(:offered(_))) == is_taken
  claim every entry, intention in list.intentions.cycle {
    offers(day, intention) == (is_taken and list.rota.turns[turn].entry == entry)
  }

  stays_are_the_list(list, day)
}

// Ties a turn that falls within a run of days to what its day says of a name.
proof fn a_turn_is_an_offer(list: PrayerList, days: [Day], number: Size, entry: Size) {
  spec cycle = list.intentions.cycle
  spec roster = list.rota.roster

  require list.gives_run(days)
  require number < list.rota.turns.size, entry < cycle.size

  spec turn = list.rota.turns[number]
  spec at = turn.day - list.span.offset(days[0].date)

  require 0 <= at < days.size

  claim days[at].prayer is some(:offered(_))
  claim offers_name(days[at], cycle[entry], cycle) == rotation.is_turn_of(roster, turn, entry)
  claim lists_name(days[at], cycle[entry], cycle) == roster.lists_name_of(entry, turn.day)

  prove list.turns_before(days[at]) == number
  an_offer_is_a_turn(list, days[at])
  names_are_the_list(list, days[at], entry)
}

// The same for all the turns of a run that begins and ends with an offer.
proof fn the_turns_of_a_run(list: PrayerList, days: [Day], entry: Size) {
  spec cycle = list.intentions.cycle

  require list.gives_run(days)
  require days.size > 1, entry < cycle.size
  require days[0].prayer is some(:offered(_)), days[days.size - 1].prayer is some(:offered(_))

  spec turns = list.rota.turns
  spec roster = list.rota.roster
  spec start = list.span.offset(days[0].date)
  spec first = list.turns_before(days[0])
  spec last = list.turns_before(days[days.size - 1])
  claim 0 <= first < last < turns.size
  claim turns[first].day == start and turns[last].day == start + days.size - 1
  claim every number in first..last + 1 {
    days.get(turns[number].day - start) is some(day)
      and offers_name(day, cycle[entry], cycle) == rotation.is_turn_of(roster, turns[number], entry)
      and if is_always_there(days, cycle[entry], cycle) {
        roster.lists_name_of(entry, turns[number].day)
      }
  } by {
    a_turn_is_an_offer(list, days, number, entry)
  }

  an_offer_is_a_turn(list, days[0])
  an_offer_is_a_turn(list, days[days.size - 1])
}

proof fn only_an_offer_moves_the_cursor(list: PrayerList, day: Day) {
  require list.gives(day)
  claim day.prayer is some(:offered(_)) or list.cursor_after(day) == list.cursor_before(day)
  claim every entry, intention in list.intentions.cycle {
    if offers(day, intention) {
      list.cursor_after(day) == list.rota.roster.place_of(entry) + 1
    }
  }

  an_offer_is_a_turn(list, day)

  // So no other turn can move the cursor before tomorrow.
  rotation.a_day_has_at_most_one_turn(list.rota.turns, list.span.offset(day.date))
}

proof fn the_cursor_is_kept(list: PrayerList, days: [Day], from: Size, to: Size) {
  require list.gives_run(days)
  require from <= to < days.size, every i in from..to { days[i].prayer is not some(:offered(_)) }
  claim list.cursor_before(days[to]) == list.cursor_before(days[from])

  if to > from {
    the_cursor_is_kept(list, days, from, to - 1)
    only_an_offer_moves_the_cursor(list, days[to - 1])
  }
}

proof fn only_a_newcomer_goes_first(list: PrayerList, day: Day, later: Day, waiting: Size) {
  require list.gives(day), list.gives(later)
  require time.days_between(day.date, later.date) >= 0
  require waiting < list.intentions.cycle.size, is_due(day, list.intentions.cycle[waiting])
  require still_waits(day, later), not has_newcomer(list.intentions.cycle, day, later)
  claim later.prayer == day.prayer

  spec turns = list.rota.turns
  spec roster = list.rota.roster
  spec number = list.span.offset(later.date)
  stays_are_the_list(list, later)
  the_turn_is_due(list, day, waiting)
  the_turn_is_due(list, later, waiting)
  the_next_turn_is_as_told(list, day, later, waiting)
  prove every other in 0..roster.stays.size {
    if roster.lists(other, number) { roster.lists_name_of(other, list.span.offset(day.date)) }
  } by {
    names_are_the_list(list, day, other)
  }

  rotation.one_who_waits_stays_due(turns, roster, list.span.offset(day.date), number, waiting)
}

proof fn the_next_turn_is_as_told(list: PrayerList, day: Day, later: Day, waiting: Size) {
  require list.gives(day), list.gives(later)
  require time.days_between(day.date, later.date) >= 0
  require waiting < list.intentions.cycle.size, is_due(day, list.intentions.cycle[waiting])

  spec intention = list.intentions.cycle[waiting]
  claim if day.prayer is some(:waits(_, until)) and until == later.date { offers(later, intention) }
  claim if still_waits(day, later) { is_listed(intention, later) }
  claim if still_waits(day, later) or day.prayer is some(:misses(_)) {
    not offers(later, intention)
  }

  stays_are_the_list(list, later)
  the_turn_is_due(list, day, waiting)
  an_offer_is_a_turn(list, later)
}

spec fn still_waits(day: Day, later: Day) -> Bool {
  day.prayer is some(:waits(_, until))
    and not (until is some(date) and time.days_between(date, later.date) >= 0)
}
