// The terms that a PrayerList's claims use. None of this is in the built program.
part of prayer_list

// Ties a Day's prayer and its list changes to what the list has decided.
pub spec fn PrayerList.gives(self, day: Day) -> Bool {
  number = @span.offset(day.date)
  0 <= number < @span.offset(@span.last)
    and @is_prayer(day.prayer, number)
    and day.list_changes == (@changes.get(day.date) else ListChanges {})
}

// These are the list's days for some dates in a row.
pub spec fn PrayerList.gives_run(self, days: [Day]) -> Bool {
  days.size > 0 and every i, day in days {
    @gives(day) and time.days_between(days[0].date, day.date) == i
  }
}

spec fn PrayerList.is_prayer(self, prayer: Prayer?, number: Size) -> Bool {
  if number < @span.offset(@intentions.begin) { return prayer is none }

  told = prayer else return false
  if told is :list_is_empty { return @rota.roster.is_empty_on(number) }
  any due, intention in @intentions.cycle {
    is_about(told, intention.name)
      and @rota.roster.is_next(@cursor_on(number), number, due)
      and @tells_next_turn(told, due, number)
  }
}

pub spec fn is_about(prayer: Prayer, name: Str) -> Bool {
  prayer is :offered(named) | :waits(named, _) | :misses(named) and named == name
}

pub spec fn PrayerList.tells_next_turn(self, prayer: Prayer, due: Int, number: Size) -> Bool {
  leaves = @rota.roster.stays.get(due) is some(stay) and stay.last <= @span.offset(@span.last)
  match prayer {
    :offered(_) => @is_next_turn(due, number, number)
    :waits(_, some(until)) =>
      number < @span.offset(until) and @is_next_turn(due, number, @span.offset(until))
    :waits(_, none) => @has_no_turn_left(due, number) and not leaves
    :misses(_) => @has_no_turn_left(due, number) and leaves
    :list_is_empty => false
  }
}

spec fn PrayerList.is_next_turn(self, entry: Int, from: Int, day: Int) -> Bool {
  (any turn in @rota.turns { turn.entry == entry and turn.day == day })
    and every turn in @rota.turns { turn.entry != entry or not (from <= turn.day < day) }
}

spec fn PrayerList.has_no_turn_left(self, entry: Int, from: Int) -> Bool {
  every turn in @rota.turns { turn.entry != entry or turn.day < from }
}

// The cursor as this day begins.
spec fn PrayerList.cursor_on(self, number: Int) -> Int {
  rotation.cursor_at(@rota.turns, @rota.roster, rotation.turns_before(@rota.turns, number))
}

pub spec fn PrayerList.cursor_before(self, day: Day) -> Int { @cursor_on(@span.offset(day.date)) }

pub spec fn PrayerList.cursor_after(self, day: Day) -> Int {
  @cursor_on(@span.offset(day.date) + 1)
}

// The number of turns that were taken before this day.
pub spec fn PrayerList.turns_before(self, day: Day) -> Int {
  rotation.turns_before(@rota.turns, @span.offset(day.date))
}

pub spec fn PrayerList.is_next(self, day: Day, entry: Int) -> Bool {
  @rota.roster.is_next(@cursor_before(day), @span.offset(day.date), entry)
}

// Each stay is its intention's dates, as numbers of days. A missing date is as far off as can be.
spec fn is_roster_of(roster: Roster, cycle: [Intention], span: Span) -> Bool {
  roster.stays.size == cycle.size and every i, stay in roster.stays {
    roster.names[i] == cycle[i].key()
      and stay.first
        == (if cycle[i].from is some(date) { span.offset(date) } else { Int.min_value() })
      and stay.last
        == if cycle[i].until is some(date) { span.offset(date) } else { Int.max_value() }
  }
}

spec fn are_from_begin(turns: [Turn], begin: Date, span: Span) -> Bool {
  span.offset(begin) >= 0
    and every turn in turns { span.offset(begin) <= turn.day <= span.offset(span.last) }
}

// The turns are on just the ordinary days from `begin` whose list isn't empty.
pub spec fn PrayerList.fills_ordinary_days(self, settlement: Settlement) -> Bool {
  (every turn in @rota.turns {
    turn.day < settlement.days.size and is_ordinary(settlement, turn.day)
  })
    and every number in 0..settlement.days.size {
      if number >= @span.offset(@intentions.begin)
          and is_ordinary(settlement, number)
          and not @rota.roster.is_empty_on(number) {
        any turn in @rota.turns { turn.day == number }
      }
    }
}

pub spec fn is_ordinary(settlement: Settlement, number: Size) -> Bool {
  settlement.at(settlement.principal(number)).rank.is_ordinary
}

spec fn has_true_farewells(
  changes: Map<Date, ListChanges>,
  intentions: Intentions,
  turns: [Turn],
) -> Bool {
  every date, today in changes {
    every leaving in today.leaving { is_true_farewell(leaving, date, intentions, turns) }
  }
}

pub spec fn is_true_farewell(
  leaving: Leaving,
  date: Date,
  intentions: Intentions,
  turns: [Turn],
) -> Bool {
  opaque
  any entry, intention in intentions.cycle {
    intention.name == leaving.intention
      and intention.until == date
      and if leaving.had_a_turn == false {
        is_wholly_counted(intention, intentions) and every turn in turns { turn.entry != entry }
      }
  }
}

// None of the entry's period is before `begin`, when it may have had turns that aren't counted.
pub spec fn is_wholly_counted(intention: Intention, intentions: Intentions) -> Bool {
  intention.from is some(from) and time.days_between(intentions.begin, from) >= 0
}
