// The rules that relate one day to another, stated of the days that a Calendar returns. Its `day`,
// `days` and `year` each claim `gives` of their answers. Nothing has to call these.
part of calendar

// A season never begins after its `begins_by`. A Day only names its season, and seasons may share
// a name, so this says that one of that name is in time.
pub proof fn no_season_begins_late(calendar: Calendar, today: Day, tomorrow: Day) {
  require calendar.gives(today), calendar.gives(tomorrow)
  require time.days_between(today.date, tomorrow.date) == 1
  claim tomorrow.season == today.season or any season in calendar.tradition.seasons {
    season.name == tomorrow.season and is_in_time(season, tomorrow.date)
  }
}

// An evening is settled between the principals that the two days really have, for a true reason.
pub proof fn an_evening_goes_by_the_traditions_rule(calendar: Calendar, today: Day, tomorrow: Day) {
  require calendar.gives(today), calendar.gives(tomorrow)
  require time.days_between(today.date, tomorrow.date) == 1

  spec rule = calendar.tradition.evenings
  claim today.evening.tomorrow == tomorrow.principal
  claim today.evening.reason.is_eve
    == evening.goes_to_tomorrow(rule, today.principal, tomorrow.principal)
  claim evening.is_true_of(today.evening.reason, rule, today.principal, tomorrow.principal)
}

// One day says that a feast left for another exactly when the other says that it came from there.
// They name the same feast, and agree on what it gave way to.
pub proof fn both_ends_of_a_transfer_agree(calendar: Calendar, from: Day, to: Day) {
  require calendar.gives(from), calendar.gives(to)
  claim every other in from.yielded {
    if other.outcome == :transferred(to.date) {
      to.principal == other.observance and to.arrival is some(arrival) and arrival.from == from.date
    }
  }

  claim if to.arrival is some(arrival) and arrival.from == from.date {
    arrival.gave_way_to == from.principal and any other in from.yielded {
      other.observance == to.principal and other.outcome == :transferred(to.date)
    }
  }
}

// How many days `to` lies after `from`, or before it for a feast that's transferred earlier.
spec fn days_carried(feast: Observance, from: Date, to: Date) -> Int {
  if feast.remedy is :transfer_earlier {
    time.days_between(to, from)
  } else {
    time.days_between(from, to)
  }
}

spec fn is_closed_to(day: Day, feast: Observance) -> Bool {
  day.principal.level <= feast.level
    or (day.arrival is none and day.principal.rank.blocks_transfers)
    or any other in day.yielded { other.observance.rank.blocks_transfers }
}

// A feast stays within its limit, and only passes over days that were closed to it. If it gets no
// day, then all within its limit were closed.
pub proof fn a_transfer_takes_the_nearest_open_day(
  calendar: Calendar,
  from: Day,
  index: Size,
  passed: Day,
) {
  require calendar.gives(from), calendar.gives(passed), index < from.yielded.size

  spec feast = from.yielded[index].observance
  spec limit = feast.rank.transfer_within_days
  spec distance = days_carried(feast, from.date, passed.date)
  claim match from.yielded[index].outcome {
    :transferred(to) => feast.remedy.is_transfer()
      and 0 < days_carried(feast, from.date, to) <= limit
      and if 0 < distance < days_carried(feast, from.date, to) { is_closed_to(passed, feast) }
    :mentioned | :omitted(_) => if feast.remedy.is_transfer() and 0 < distance <= limit {
      is_closed_to(passed, feast)
    }
  }

  spec settled = calendar.settlement
  spec origin = calendar.settled.offset(from.date)
  spec slot = Slot { day: origin, position: settled.first_to_yield(origin) + index }
  spec number = calendar.settled.offset(passed.date)
  spec first = settled.first_to_yield(number)
  spec appointed = settled.days[number].observances
  prove settled.has(slot) and settled.at(slot) == feast and settled.is_settled(slot)
  prove calendar.is_about_slot(from.yielded[index], slot)
  prove every i in first..appointed.size { passed.yielded[i - first].observance == appointed[i] }
  prove every other in appointed { passed.principal.level <= other.level }
  prove settlement.gives_way(settled.days[number], feast) or is_closed_to(passed, feast)
  prove if settled.reaches(slot, number) {
    settled.could_take(number, slot) or is_closed_to(passed, feast)
  }
}

spec fn is_listed(intention: Intention, day: Day) -> Bool {
  is_within(day.date, intention.from, intention.until)
}

spec fn offers(day: Day, intention: Intention) -> Bool {
  day.prayer is some(:offered(name)) and name == intention.name and is_listed(intention, day)
}

// The day lists the intention's name, by this entry or another.
spec fn lists_name(day: Day, intention: Intention, cycle: [Intention]) -> Bool {
  opaque
  any other in cycle { other.key() == intention.key() and is_listed(other, day) }
}

spec fn offers_name(day: Day, intention: Intention, cycle: [Intention]) -> Bool {
  opaque
  any other in cycle { other.key() == intention.key() and offers(day, other) }
}

// The entry brings back a name that had an earlier period.
spec fn is_return(intention: Intention, cycle: [Intention]) -> Bool {
  opaque
  any earlier in cycle {
    earlier.key() == intention.key() and ends_before(earlier.period(), intention.period())
  }
}

// A name's one place in the cycle is that of its entry with the earliest dates.
spec fn place_of(intention: Intention, cycle: [Intention]) -> Int {
  opaque
  cycle.find_where(other => other.key() == intention.key() and not is_return(other, cycle)) else -1
}

// No name is on the list twice on any day, however it's spelled.
pub proof fn no_name_is_listed_twice(calendar: Calendar, intentions: Intentions, date: Date) {
  require calendar.tradition.intentions == intentions
  claim every i, one in intentions.cycle {
    every j, other in intentions.cycle {
      if i != j
          and is_within(date, one.from, one.until)
          and is_within(date, other.from, other.until) {
        one.key() != other.key()
      }
    }
  }
}

// These are the calendar's days for some dates in a row.
spec fn Calendar.gives_run(self, days: [Day]) -> Bool {
  days.size > 0 and every i, day in days {
    @gives(day) and time.days_between(days[0].date, day.date) == i
  }
}

// From when the intentions begin, each ordinary day takes one unless the list is empty, and no
// other day does. A day only names one that's on its list, as the entry for that day spells it.
pub proof fn intentions_fall_on_just_the_ordinary_days(calendar: Calendar, day: Day) {
  require calendar.gives(day)

  spec has_begun = calendar.tradition.intentions is some(intentions)
    and time.days_between(intentions.begin, day.date) >= 0
  spec has_list = calendar.tradition.intentions is some(intentions)
    and any intention in intentions.cycle { is_listed(intention, day) }
  claim (day.prayer is not none) == has_begun
  claim (day.prayer is some(:list_is_empty)) == (has_begun and not has_list)
  claim (day.prayer is some(:offered(_)))
    == (has_begun and has_list and day.principal.rank.is_ordinary)
  claim if calendar.tradition.intentions is some(intentions) and has_begun and has_list {
    any intention in intentions.cycle { is_due(day, intention) }
  }

  if calendar.tradition.intentions is some(intentions) {
    stays_are_the_list(calendar, intentions, day)
    an_offer_is_a_turn(calendar, intentions, day)
    prove day.principal.rank.is_ordinary
      == is_ordinary(calendar.settlement, calendar.settled.offset(day.date))
  }
}

// The day offers this intention, or says that it waits or misses its turn.
spec fn is_due(day: Day, intention: Intention) -> Bool {
  day.prayer is some(prayer) and is_about(prayer, intention.name) and is_listed(intention, day)
}

// Going round the places from the cursor, this is the first intention that's on the day's list.
spec fn is_first_listed(cycle: [Intention], cursor: Int, intention: Intention, day: Day) -> Bool {
  is_listed(intention, day) and every other in cycle {
    if comes_before(cycle, cursor, other, intention) { not is_listed(other, day) }
  }
}

spec fn comes_before(cycle: [Intention], cursor: Int, one: Intention, other: Intention) -> Bool {
  steps(cursor, place_of(one, cycle), cycle.size)
    < steps(cursor, place_of(other, cycle), cycle.size)
}

// Until one has been offered, the first that's on the list is due.
pub proof fn the_first_intention_comes_first(
  calendar: Calendar,
  intentions: Intentions,
  days: [Day],
  entry: Size,
) {
  require calendar.tradition.intentions == intentions, calendar.gives_run(days)
  require days[0].date == intentions.begin, entry < intentions.cycle.size
  require every i in 0..days.size - 1 { days[i].prayer is not some(:offered(_)) }

  spec today = days[days.size - 1]
  claim is_due(today, intentions.cycle[entry])
    == is_first_listed(intentions.cycle, 0, intentions.cycle[entry], today)

  the_cursor_is_kept(calendar, intentions, days, 0, days.size - 1)
  the_first_listed_is_due(calendar, intentions, today, entry)
}

// After that, it's the next on the list after the last that was offered, however long ago that was.
pub proof fn intentions_keep_their_order(
  calendar: Calendar,
  intentions: Intentions,
  days: [Day],
  last: Size,
  entry: Size,
) {
  require calendar.tradition.intentions == intentions, calendar.gives_run(days), days.size > 1
  require last < intentions.cycle.size, entry < intentions.cycle.size
  require offers(days[0], intentions.cycle[last])
  require every i in 1..days.size - 1 { days[i].prayer is not some(:offered(_)) }

  spec today = days[days.size - 1]
  spec cycle = intentions.cycle
  claim is_due(today, cycle[entry])
    == is_first_listed(cycle, place_of(cycle[last], cycle) + 1, cycle[entry], today)

  places_are_the_rosters(calendar, intentions)
  only_an_offer_moves_the_cursor(calendar, intentions, days[0])
  the_cursor_is_kept(calendar, intentions, days, 1, days.size - 1)
  the_first_listed_is_due(calendar, intentions, today, entry)
}

// The later day's list has a name that this day's doesn't.
spec fn has_newcomer(cycle: [Intention], day: Day, later: Day) -> Bool {
  any other in cycle {
    is_listed(other, later) and not lists_name(day, other, cycle)
  }
}

// An intention that waits is offered on the date that's given for it, and not before. Unless
// another name joins the list, nothing is before then. One that misses its turn isn't offered again
// in that period.
pub proof fn a_wait_ends_when_it_says(calendar: Calendar, day: Day, later: Day) {
  require calendar.gives(day), calendar.gives(later), time.days_between(day.date, later.date) >= 0

  spec has_grown =
    calendar.tradition.intentions is some(intentions) and has_newcomer(intentions.cycle, day, later)
  claim if day.prayer is some(:waits(name, until)) {
    match until {
      some(date) if date == later.date => later.prayer == :offered(name)
      some(date) if time.days_between(date, later.date) > 0 => true
      else => later.prayer == day.prayer or (has_grown and later.prayer != :offered(name))
    }
  }

  claim if day.prayer is some(:misses(_)) and calendar.tradition.intentions is some(intentions) {
    every intention in intentions.cycle {
      not (is_due(day, intention) and offers(later, intention))
    }
  }

  if calendar.tradition.intentions is some(intentions)
      and day.prayer is some(:waits(_, _) | :misses(_)) {
    intentions_fall_on_just_the_ordinary_days(calendar, day)
    no_name_is_listed_twice(calendar, intentions, day.date)
    if intentions.cycle.find_where(intention => is_due(day, intention)) is some(waiting) {
      the_next_turn_is_as_told(calendar, intentions, day, later, waiting)
      if still_waits(day, later) and not has_grown {
        only_a_newcomer_goes_first(calendar, intentions, day, later, waiting)
      }
    }
  }
}

// An intention is only said to miss its turn if its present period has an `until`.
pub proof fn only_one_that_leaves_misses_its_turn(
  calendar: Calendar,
  intentions: Intentions,
  day: Day,
) {
  require calendar.tradition.intentions == intentions, calendar.gives(day)
  claim if day.prayer is some(:misses(name)) {
    any intention in intentions.cycle {
      intention.name == name and is_listed(intention, day) and intention.until is not none
    }
  }
}

// None of the entry's period is before `begin`, when it may have had turns that aren't counted.
spec fn is_wholly_counted(intention: Intention, intentions: Intentions) -> Bool {
  intention.from is some(from) and time.days_between(intentions.begin, from) >= 0
}

// Someone is only said to leave without a turn if the calendar has her whole period, and no day of
// it offers her.
pub proof fn no_farewell_denies_a_turn(
  calendar: Calendar,
  intentions: Intentions,
  day: Day,
  leaving: Leaving,
  other: Day,
) {
  require calendar.tradition.intentions == intentions, calendar.gives(day), calendar.gives(other)
  require day.list_changes.leaving.has(leaving), leaving.had_a_turn == false
  claim any intention in intentions.cycle {
    intention.name == leaving.intention
      and intention.until == day.date
      and is_wholly_counted(intention, intentions)
      and not offers(other, intention)
  }

  prove is_true_farewell(leaving, day.date, intentions, calendar.rota.turns)

  an_offer_is_a_turn(calendar, intentions, other)
}

// The name is on the list whenever these days offer an intention. It may be away on the others.
spec fn is_always_there(days: [Day], intention: Intention, cycle: [Intention]) -> Bool {
  every day in days {
    if day.prayer is some(:offered(_)) { lists_name(day, intention, cycle) }
  }
}

// In a run of days that begins and ends by offering the same name, every name that's on the list
// whenever one is offered has a turn, so a break in the list costs nobody hers.
pub proof fn none_repeats_until_all_have_had_a_turn(
  calendar: Calendar,
  intentions: Intentions,
  days: [Day],
  repeated: Size,
  other: Size,
) {
  spec cycle = intentions.cycle

  require calendar.tradition.intentions == intentions, calendar.gives_run(days), days.size > 1
  require repeated < cycle.size, other < cycle.size, is_always_there(days, cycle[other], cycle)
  require offers_name(days[0], cycle[repeated], cycle)
  require offers_name(days[days.size - 1], cycle[repeated], cycle)

  claim any day in days { offers_name(day, cycle[other], cycle) }

  spec turns = calendar.rota.turns
  spec roster = calendar.rota.roster
  spec first = calendar.turns_before(days[0])
  spec again = calendar.turns_before(days[days.size - 1])
  the_turns_of_a_run(calendar, intentions, days, repeated)
  the_turns_of_a_run(calendar, intentions, days, other)
  rotation.none_repeats_until_all_have_had_a_turn(turns, roster, first, again, other)
}

// Those that are offered between one turn of a name and its next are in the order of their places,
// unless it was away for some of those turns, when more than one round may have passed.
pub proof fn a_round_is_in_order(
  calendar: Calendar,
  intentions: Intentions,
  days: [Day],
  repeated: Size,
  earlier: Size,
  later: Size,
) {
  spec cycle = intentions.cycle

  require calendar.tradition.intentions == intentions, calendar.gives_run(days)
  require repeated < cycle.size, 0 < earlier < later < days.size
  require is_always_there(days, cycle[repeated], cycle)
  require every i, day in days {
    offers_name(day, cycle[repeated], cycle) == (i == 0 or i == days.size - 1)
  }

  claim every one in cycle {
    every other in cycle {
      if offers(days[earlier], one) and offers(days[later], other) {
        comes_before(cycle, place_of(cycle[repeated], cycle) + 1, one, other)
      }
    }
  }

  if days[earlier].prayer is some(:offered(_)) and days[later].prayer is some(:offered(_)) {
    spec turns = calendar.rota.turns
    spec roster = calendar.rota.roster
    spec first = calendar.turns_before(days[0])
    spec one_turn = calendar.turns_before(days[earlier])
    spec other_turn = calendar.turns_before(days[later])
    spec again = calendar.turns_before(days[days.size - 1])
    the_turns_of_a_run(calendar, intentions, days, repeated)
    an_offer_is_a_turn(calendar, intentions, days[earlier])
    an_offer_is_a_turn(calendar, intentions, days[later])
    prove rotation.is_turn_of(roster, turns[first], repeated)
    rotation.a_round_is_in_order(turns, roster, first, again, one_turn, other_turn)
    places_are_the_rosters(calendar, intentions)
  }
}

// Each of the tradition's feasts keeps each of its dates, or is listed there with its outcome.
pub proof fn no_feast_disappears(calendar: Calendar, feast: Feast, day: Day) {
  spec tradition = calendar.tradition

  require calendar.gives(day),
    tradition.feasts.has(feast),
    feast.falls_on(day.date, tradition.easter)

  claim (day.arrival is none and tradition.is_observance_of(day.principal, feast))
    or any other in day.yielded { tradition.is_observance_of(other.observance, feast) }

  spec number = calendar.settled.offset(day.date)
  spec appointed = calendar.settlement.days[number].observances
  spec first = calendar.settlement.first_to_yield(number)
  prove are_feasts_of(appointed, day.date, tradition)
  prove every i in first..appointed.size { day.yielded[i - first].observance == appointed[i] }
  prove if day.arrival is none { day.principal == appointed[0] }
}

// A day only lists the feasts that fall on it, and one that was transferred from its own date.
pub proof fn no_feast_strays(calendar: Calendar, day: Day) {
  require calendar.gives(day)
  claim belongs_on(day.principal, day.arrival?.from else day.date, calendar.tradition)
  claim every other in day.yielded { belongs_on(other.observance, day.date, calendar.tradition) }
}
