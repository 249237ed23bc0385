// The terms that the promises about intentions share. They speak of Days and of the cycle as it's
// written, and not of how the code finds a turn.
part of calendar

// These are the calendar's days for some dates in a row.
spec fn Calendar.gives_run(self, days: [Day]) -> Bool {
  days.size > 0 and every i, day in days {
    @gives(day) and time.days_between(days[0].date, day.date) == i
  }
}

spec fn is_listed(intention: Intention, day: Day) -> Bool {
  is_within(day.date, intention.from, intention.until)
}

spec fn offers(day: Day, intention: Intention) -> Bool {
  day.prayer is some(:offered(name)) and name == intention.name and is_listed(intention, day)
}

// The day offers this intention, or says that it waits or misses its turn.
spec fn is_due(day: Day, intention: Intention) -> Bool {
  day.prayer is some(prayer) and is_about(prayer, intention.name) and is_listed(intention, day)
}

// The day lists the intention's name, by this entry or another.
spec fn lists_name(day: Day, intention: Intention, cycle: [Intention]) -> Bool {
  opaque
  any other in cycle { other.key() == intention.key() and is_listed(other, day) }
}

spec fn offers_name(day: Day, intention: Intention, cycle: [Intention]) -> Bool {
  opaque
  any other in cycle { other.key() == intention.key() and offers(day, other) }
}

// The entry brings back a name that had an earlier period.
spec fn is_return(intention: Intention, cycle: [Intention]) -> Bool {
  opaque
  any earlier in cycle {
    earlier.key() == intention.key() and ends_before(earlier.period(), intention.period())
  }
}

// A name's one place in the cycle is that of its entry with the earliest dates.
spec fn place_of(intention: Intention, cycle: [Intention]) -> Int {
  opaque
  cycle.find_where(other => other.key() == intention.key() and not is_return(other, cycle)) else -1
}

spec fn comes_before(cycle: [Intention], cursor: Int, one: Intention, other: Intention) -> Bool {
  steps(cursor, place_of(one, cycle), cycle.size)
    < steps(cursor, place_of(other, cycle), cycle.size)
}

// Going round the places from the cursor, this is the first intention that's on the day's list.
spec fn is_first_listed(cycle: [Intention], cursor: Int, intention: Intention, day: Day) -> Bool {
  is_listed(intention, day) and every other in cycle {
    if comes_before(cycle, cursor, other, intention) { not is_listed(other, day) }
  }
}
