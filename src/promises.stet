// The rules that relate one day to another, stated of the days that a Calendar returns. Its `day`,
// `days` and `year` each claim `gives` of their answers. Nothing has to call these.
part of calendar

// A season never begins after its `begins_by`. A Day only names its season, and seasons may share
// a name, so this says that one of that name is in time.
pub proof fn no_season_begins_late(calendar: Calendar, today: Day, tomorrow: Day) {
  require calendar.gives(today), calendar.gives(tomorrow)
  require time.days_between(today.date, tomorrow.date) == 1
  claim tomorrow.season == today.season or any season in calendar.tradition.seasons {
    season.name == tomorrow.season and is_in_time(season, tomorrow.date)
  }
}

// An evening is settled between the principals that the two days really have, for a true reason.
pub proof fn an_evening_goes_by_the_traditions_rule(calendar: Calendar, today: Day, tomorrow: Day) {
  require calendar.gives(today), calendar.gives(tomorrow)
  require time.days_between(today.date, tomorrow.date) == 1

  spec rule = calendar.tradition.evenings
  claim today.evening.tomorrow == tomorrow.principal
  claim today.evening.reason.is_eve
    == evening.goes_to_tomorrow(rule, today.principal, tomorrow.principal)
  claim evening.is_true_of(today.evening.reason, rule, today.principal, tomorrow.principal)
}

// One day says that a feast left for another exactly when the other says that it came from there.
// They name the same feast, and agree on what it gave way to.
pub proof fn both_ends_of_a_transfer_agree(calendar: Calendar, from: Day, to: Day) {
  require calendar.gives(from), calendar.gives(to)
  claim every other in from.yielded {
    if other.outcome == :transferred(to.date) {
      to.principal == other.observance and to.arrival is some(arrival) and arrival.from == from.date
    }
  }

  claim if to.arrival is some(arrival) and arrival.from == from.date {
    arrival.gave_way_to == from.principal and any other in from.yielded {
      other.observance == to.principal and other.outcome == :transferred(to.date)
    }
  }
}

// How many days `to` lies after `from`, or before it for a feast that's transferred earlier.
spec fn days_carried(feast: Observance, from: Date, to: Date) -> Int {
  if feast.remedy is :transfer_earlier {
    time.days_between(to, from)
  } else {
    time.days_between(from, to)
  }
}

spec fn is_closed_to(day: Day, feast: Observance) -> Bool {
  day.principal.level <= feast.level
    or (day.arrival is none and day.principal.rank.blocks_transfers)
    or any other in day.yielded { other.observance.rank.blocks_transfers }
}

// A feast stays within its limit, and only passes over days that were closed to it. If it gets no
// day, then all within its limit were closed.
pub proof fn a_transfer_takes_the_nearest_open_day(
  calendar: Calendar,
  from: Day,
  index: Size,
  passed: Day,
) {
  require calendar.gives(from), calendar.gives(passed), index < from.yielded.size

  spec feast = from.yielded[index].observance
  spec limit = feast.rank.transfer_within_days
  spec distance = days_carried(feast, from.date, passed.date)
  claim match from.yielded[index].outcome {
    :transferred(to) => feast.remedy.is_transfer()
      and 0 < days_carried(feast, from.date, to) <= limit
      and if 0 < distance < days_carried(feast, from.date, to) { is_closed_to(passed, feast) }
    :mentioned | :omitted(_) => if feast.remedy.is_transfer() and 0 < distance <= limit {
      is_closed_to(passed, feast)
    }
  }

  spec settled = calendar.settlement
  spec place = Place {
    day: calendar.settled.offset(from.date),
    position: index + if from.arrival is none { 1 } else { 0 },
  }

  spec number = calendar.settled.offset(passed.date)
  spec kept = if passed.arrival is none { 1 } else { 0 }
  spec appointed = settled.days[number].observances
  prove settled.has(place) and settled.at(place) == feast and settled.is_settled(place)
  prove calendar.is_fate(from.yielded[index].outcome, place)
  prove every i in kept..appointed.size { passed.yielded[i - kept].observance == appointed[i] }
  prove every other in appointed { passed.principal.level <= other.level }
  prove settlement.gives_way(settled.days[number], feast) or is_closed_to(passed, feast)
  prove if settled.reaches(place, number) {
    settled.could_take(number, place) or is_closed_to(passed, feast)
  }
}

// From when the intentions begin, each ordinary day takes one, and on any other day one waits.
pub proof fn intentions_fall_on_just_the_ordinary_days(calendar: Calendar, day: Day) {
  require calendar.gives(day)

  spec has_begun = calendar.tradition.intentions is some(intentions)
    and time.days_between(intentions.begin, day.date) >= 0
  claim (day.prayer is not none) == has_begun
  claim (day.prayer is some(:offered(_))) == (has_begun and day.principal.rank.is_ordinary)
}

// The day offers this intention, or says that it waits.
spec fn is_due(day: Day, intention: Str) -> Bool {
  day.prayer is some(:offered(named) | :waits(named, _)) and named == intention
}

// The number of turns that were taken before this day.
spec fn Calendar.turn_of(self, day: Day) -> Int {
  rotation.turns_before(@turns, @settled.offset(day.date))
}

proof fn the_turn_is_due(calendar: Calendar, intentions: Intentions, day: Day) {
  require calendar.tradition.intentions == intentions, calendar.gives(day)

  spec turn = calendar.turn_of(day)
  claim day.prayer is none or is_due(day, intentions.cycle[turn % intentions.cycle.size].name)
  claim (day.prayer is some(:offered(_)))
    == (turn < calendar.turns.size
      and calendar.turns[turn].day == calendar.settled.offset(day.date))
}

pub proof fn the_first_intention_comes_first(calendar: Calendar, intentions: Intentions, day: Day) {
  require calendar.tradition.intentions == intentions, calendar.gives(day)
  require day.date == intentions.begin
  claim is_due(day, intentions.cycle[0].name)
}

// An intention is due until it's offered, and then the next in the cycle is, whatever the date.
pub proof fn intentions_keep_their_order(
  calendar: Calendar,
  intentions: Intentions,
  today: Day,
  tomorrow: Day,
  position: Size,
) {
  require calendar.tradition.intentions == intentions,
    calendar.gives(today),
    calendar.gives(tomorrow)
  require time.days_between(today.date, tomorrow.date) == 1
  require position < intentions.cycle.size, is_due(today, intentions.cycle[position].name)

  spec next = if today.prayer is some(:offered(_)) {
    (position + 1) % intentions.cycle.size
  } else {
    position
  }

  claim is_due(tomorrow, intentions.cycle[next].name)

  spec turn = calendar.turn_of(today)
  spec next_turn = calendar.turn_of(tomorrow)
  the_turn_is_due(calendar, intentions, today)
  prove next_turn == turn + if today.prayer is some(:offered(_)) { 1 } else { 0 }
}

// An intention that waits is offered on the date that's given for it, and nothing is before then.
pub proof fn a_wait_ends_when_it_says(calendar: Calendar, day: Day, later: Day) {
  require calendar.gives(day), calendar.gives(later), time.days_between(day.date, later.date) >= 0
  claim if day.prayer is some(:waits(intention, until)) {
    match until {
      some(date) if date == later.date => later.prayer == :offered(intention)
      some(date) if time.days_between(date, later.date) > 0 => true
      else => later.prayer == day.prayer
    }
  }
}

// In a run of days that begins and ends by offering the same intention, every one is offered.
pub proof fn none_repeats_until_all_have_had_a_turn(
  calendar: Calendar,
  intentions: Intentions,
  days: [Day],
  position: Size,
) {
  require calendar.tradition.intentions == intentions, days.size > 1
  require every i, day in days {
    calendar.gives(day) and time.days_between(days[0].date, day.date) == i
  }

  require days[0].prayer is some(:offered(_)), days[days.size - 1].prayer == days[0].prayer
  require position < intentions.cycle.size
  claim any day in days {
    day.prayer is some(:offered(intention)) and intention == intentions.cycle[position].name
  }

  spec turns = calendar.turns
  spec size = intentions.cycle.size
  spec start = calendar.settled.offset(days[0].date)
  spec first = calendar.turn_of(days[0])
  spec again = calendar.turn_of(days[days.size - 1])
  the_turn_is_due(calendar, intentions, days[0])
  the_turn_is_due(calendar, intentions, days[days.size - 1])
  prove turns[first].day == start and turns[again].day == start + days.size - 1
  rotation.none_repeats_until_all_have_had_a_turn(turns, size, first, again, position)
  prove every between in first..again {
    if turns[between].intention == position {
      start <= turns[between].day < start + days.size
        and days[turns[between].day - start].prayer is some(:offered(intention))
        and intention == intentions.cycle[position].name
    }
  }
}

// Each of the tradition's feasts keeps each of its dates, or is listed there with its outcome.
pub proof fn no_feast_disappears(calendar: Calendar, feast: Feast, day: Day) {
  spec tradition = calendar.tradition

  require calendar.gives(day),
    tradition.feasts.has(feast),
    feast.falls_on(day.date, tradition.easter)

  claim (day.arrival is none and tradition.is_observance_of(day.principal, feast))
    or any other in day.yielded { tradition.is_observance_of(other.observance, feast) }

  spec appointed = calendar.settlement.days[calendar.settled.offset(day.date)].observances
  spec kept = if day.arrival is none { 1 } else { 0 }
  prove are_feasts_of(appointed, day.date, tradition)
  prove any observance in appointed { tradition.is_observance_of(observance, feast) }
  prove every i in kept..appointed.size { day.yielded[i - kept].observance == appointed[i] }
  prove if kept == 1 { day.principal == appointed[0] }
}

// A day only lists the feasts that fall on it, and one that was transferred from its own date.
pub proof fn no_feast_strays(calendar: Calendar, day: Day) {
  require calendar.gives(day)
  claim belongs_on(day.principal, day.arrival?.from else day.date, calendar.tradition)
  claim every other in day.yielded { belongs_on(other.observance, day.date, calendar.tradition) }
}
