// The promises about feasts, evenings and seasons, stated of the days that a Calendar returns. Its
// `day`, `days` and `year` each claim `gives` of their answers. Nothing has to call these.
part of calendar

// Each of the tradition's feasts keeps each of its dates, or is listed there with its outcome.
pub proof fn no_feast_disappears(calendar: Calendar, feast: Feast, day: Day) {
  spec tradition = calendar.tradition

  require calendar.gives(day),
    tradition.feasts.has(feast),
    feast.falls_on(day.date, tradition.easter)

  claim (day.arrival is none and tradition.is_observance_of(day.principal, feast))
    or any other in day.yielded { tradition.is_observance_of(other.observance, feast) }

  spec number = calendar.settled.offset(day.date)
  spec appointed = calendar.settlement.days[number].observances
  spec first = calendar.settlement.first_to_yield(number)
  prove are_feasts_of(appointed, day.date, tradition)
  prove every i in first..appointed.size { day.yielded[i - first].observance == appointed[i] }
  prove if day.arrival is none { day.principal == appointed[0] }
}

// A day only lists the feasts that fall on it, and one that was transferred from its own date.
pub proof fn no_feast_strays(calendar: Calendar, day: Day) {
  require calendar.gives(day)
  claim belongs_on(day.principal, day.arrival?.from else day.date, calendar.tradition)
  claim every other in day.yielded { belongs_on(other.observance, day.date, calendar.tradition) }
}

// One day says that a feast left for another exactly when the other says that it came from there.
// They name the same feast, and agree on what it gave way to.
pub proof fn both_ends_of_a_transfer_agree(calendar: Calendar, from: Day, to: Day) {
  require calendar.gives(from), calendar.gives(to)
  claim every other in from.yielded {
    if other.outcome == :transferred(to.date) {
      to.principal == other.observance and to.arrival is some(arrival) and arrival.from == from.date
    }
  }

  claim if to.arrival is some(arrival) and arrival.from == from.date {
    arrival.gave_way_to == from.principal and any other in from.yielded {
      other.observance == to.principal and other.outcome == :transferred(to.date)
    }
  }
}

// How many days `to` lies after `from`, or before it for a feast that's transferred earlier.
spec fn days_carried(feast: Observance, from: Date, to: Date) -> Int {
  if feast.remedy is :transfer_earlier {
    time.days_between(to, from)
  } else {
    time.days_between(from, to)
  }
}

spec fn is_closed_to(day: Day, feast: Observance) -> Bool {
  day.principal.level <= feast.level
    or (day.arrival is none and day.principal.rank.blocks_transfers)
    or any other in day.yielded { other.observance.rank.blocks_transfers }
}

// A feast stays within its limit, and only passes over days that were closed to it. If it gets no
// day, then all within its limit were closed.
pub proof fn a_transfer_takes_the_nearest_open_day(
  calendar: Calendar,
  from: Day,
  index: Size,
  passed: Day,
) {
  require calendar.gives(from), calendar.gives(passed), index < from.yielded.size

  spec feast = from.yielded[index].observance
  spec limit = feast.rank.transfer_within_days
  spec distance = days_carried(feast, from.date, passed.date)
  claim match from.yielded[index].outcome {
    :transferred(to) => feast.remedy.is_transfer()
      and 0 < days_carried(feast, from.date, to) <= limit
      and if 0 < distance < days_carried(feast, from.date, to) { is_closed_to(passed, feast) }
    :mentioned | :omitted(_) => if feast.remedy.is_transfer() and 0 < distance <= limit {
      is_closed_to(passed, feast)
    }
  }

  spec settled = calendar.settlement
  spec origin = calendar.settled.offset(from.date)
  spec slot = Slot { day: origin, position: settled.first_to_yield(origin) + index }
  spec number = calendar.settled.offset(passed.date)
  spec first = settled.first_to_yield(number)
  spec appointed = settled.days[number].observances
  prove settled.has(slot) and settled.at(slot) == feast and settled.is_settled(slot)
  prove calendar.is_about_slot(from.yielded[index], slot)
  prove every i in first..appointed.size { passed.yielded[i - first].observance == appointed[i] }
  prove every other in appointed { passed.principal.level <= other.level }
  prove settlement.gives_way(settled.days[number], feast) or is_closed_to(passed, feast)
  prove if settled.reaches(slot, number) {
    settled.could_take(number, slot) or is_closed_to(passed, feast)
  }
}

// An evening is settled between the principals that the two days really have, for a true reason.
pub proof fn an_evening_goes_by_the_traditions_rule(calendar: Calendar, today: Day, tomorrow: Day) {
  require calendar.gives(today), calendar.gives(tomorrow)
  require time.days_between(today.date, tomorrow.date) == 1

  spec rule = calendar.tradition.evenings
  claim today.evening.tomorrow == tomorrow.principal
  claim today.evening.reason.is_eve
    == evening.goes_to_tomorrow(rule, today.principal, tomorrow.principal)
  claim evening.is_true_of(today.evening.reason, rule, today.principal, tomorrow.principal)
}

// A season never begins after its `begins_by`. A Day only names its season, and seasons may share
// a name, so this says that one of that name is in time.
pub proof fn no_season_begins_late(calendar: Calendar, today: Day, tomorrow: Day) {
  require calendar.gives(today), calendar.gives(tomorrow)
  require time.days_between(today.date, tomorrow.date) == 1
  claim tomorrow.season == today.season or any season in calendar.tradition.seasons {
    season.name == tomorrow.season and is_in_time(season, tomorrow.date)
  }
}
