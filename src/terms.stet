// The terms that a Calendar's claims use. None of this is in the built program.
part of calendar

// Ties a Day to what the calendar has decided. The rules in promises.stet follow from this.
pub spec fn Calendar.gives(self, day: Day) -> Bool {
  number = @settled.offset(day.date)
  0 <= number < @settlement.days.size - 1
    and number < @seasons.size
    and @seasons[number] < @tradition.seasons.size
    and day.season == @tradition.seasons[@seasons[number]].name
    and day.principal == @principal(number)
    and @is_arrival(day.arrival, number)
    and @is_yielded(day.yielded, number)
    and day.evening.tomorrow == @principal(number + 1)
    and evening.is_true_of(
      day.evening.reason, @tradition.evenings, day.principal, day.evening.tomorrow,
    )
    and @is_prayer(day.prayer, number)
    and day.list_changes == (@list_changes.get(day.date) else ListChanges {})
}

spec fn Calendar.is_prayer(self, prayer: Prayer?, number: Size) -> Bool {
  intentions = @tradition.intentions else return prayer is none
  if number < @settled.offset(intentions.begin) { return prayer is none }

  told = prayer else return false
  if told is :list_is_empty { return @rota.roster.is_empty_on(number) }
  any due, intention in intentions.cycle {
    is_about(told, intention.name)
      and @rota.roster.is_next(@cursor_on(number), number, due)
      and @tells_next_turn(told, due, number)
  }
}

spec fn is_about(prayer: Prayer, name: Str) -> Bool {
  prayer is :offered(named) | :waits(named, _) | :misses(named) and named == name
}

// The cursor as this day begins.
spec fn Calendar.cursor_on(self, number: Int) -> Int {
  rotation.cursor_at(@rota.turns, @rota.roster, rotation.turns_before(@rota.turns, number))
}

spec fn Calendar.tells_next_turn(self, prayer: Prayer, due: Int, number: Size) -> Bool {
  leaves = @rota.roster.stays.get(due) is some(stay) and stay.last < @settlement.days.size
  match prayer {
    :offered(_) => @is_next_turn(due, number, number)
    :waits(_, some(until)) =>
      number < @settled.offset(until) and @is_next_turn(due, number, @settled.offset(until))
    :waits(_, none) => @has_no_turn_left(due, number) and not leaves
    :misses(_) => @has_no_turn_left(due, number) and leaves
    :list_is_empty => false
  }
}

spec fn Calendar.is_next_turn(self, entry: Int, from: Int, day: Int) -> Bool {
  (any turn in @rota.turns { turn.entry == entry and turn.day == day })
    and every turn in @rota.turns { turn.entry != entry or not (from <= turn.day < day) }
}

spec fn Calendar.has_no_turn_left(self, entry: Int, from: Int) -> Bool {
  every turn in @rota.turns { turn.entry != entry or turn.day < from }
}

spec fn Calendar.is_arrival(self, arrival: Arrival?, number: Size) -> Bool {
  origin = @settlement.principal(number).day
  match arrival {
    some(moved) => origin != number
      and @settled.offset(moved.from) == origin
      and moved.gave_way_to == @principal(origin)
    none => origin == number
  }
}

// These are all that was appointed for the day and didn't keep it, in order.
spec fn Calendar.is_yielded(self, yielded: [Yielded], number: Size) -> Bool {
  first = @settlement.first_to_yield(number)
  yielded.size == @settlement.days[number].observances.size - first and every i, other in yielded {
    @is_about_slot(other, Slot { day: number, position: first + i })
  }
}

// It names the slot's observance, and tells what became of it.
spec fn Calendar.is_about_slot(self, yielded: Yielded, slot: Slot) -> Bool {
  fate = @settlement.fate(slot)
  yielded.observance == @settlement.at(slot) and match yielded.outcome {
    :transferred(to) => fate is :transferred(number) and number == @settled.offset(to)
    :mentioned => fate is :mentioned
    :omitted(why) => fate == :omitted(why)
  }
}

// Nothing gives way to a lower rank, or to a transferred feast of the same rank.
pub spec fn respects_ranks(day: Day) -> Bool {
  every other in day.yielded {
    day.principal.level < other.observance.level
      or (day.principal.level == other.observance.level and day.arrival is none)
  }
}

// A feast that's said to be transferred keeps that date, and any other outcome follows the rules.
pub spec fn Calendar.bears_out(self, yielded: Yielded, principal: Observance) -> Bool {
  match yielded.outcome {
    :transferred(to) => {
      number = to.day_number() - @settled.first.day_number()
      0 <= number < @settlement.days.size and @principal(number) == yielded.observance
    }
    :mentioned => yielded.observance.remedy is not :omit and principal.rank.allows_mentions
    :omitted(:by_its_own_rule) => yielded.observance.remedy is :omit
    :omitted(:no_mentions_allowed) => not principal.rank.allows_mentions
  }
}

// Each stay is its intention's dates, as numbers of days. A missing date is as far off as can be.
spec fn is_roster_of(roster: Roster, cycle: [Intention], span: Span) -> Bool {
  roster.stays.size == cycle.size and every i, stay in roster.stays {
    roster.names[i] == cycle[i].key()
      and stay.first
        == (if cycle[i].from is some(date) { span.offset(date) } else { Int.min_value() })
      and stay.last
        == if cycle[i].until is some(date) { span.offset(date) } else { Int.max_value() }
  }
}

// The turns go round the cycle, on just the ordinary days from `begin` whose list isn't empty.
spec fn are_fitted(
  turns: [Turn],
  roster: Roster,
  begin: Date,
  settlement: Settlement,
  span: Span,
) -> Bool {
  first = span.offset(begin)
  first >= 0
    and rotation.is_by_day(turns)
    and rotation.is_in_order(turns, roster)
    and (every turn in turns {
      first <= turn.day < settlement.days.size and is_ordinary(settlement, turn.day)
    })
    and every number in first..settlement.days.size {
      if is_ordinary(settlement, number) and not roster.is_empty_on(number) {
        any turn in turns { turn.day == number }
      }
    }
}

spec fn is_ordinary(settlement: Settlement, number: Size) -> Bool {
  settlement.at(settlement.principal(number)).rank.is_ordinary
}

spec fn has_true_farewells(
  changes: Map<Date, ListChanges>,
  intentions: Intentions,
  turns: [Turn],
) -> Bool {
  every date, today in changes {
    every leaving in today.leaving { is_true_farewell(leaving, date, intentions, turns) }
  }
}

spec fn is_true_farewell(
  leaving: Leaving,
  date: Date,
  intentions: Intentions,
  turns: [Turn],
) -> Bool {
  opaque
  any entry, intention in intentions.cycle {
    intention.name == leaving.intention
      and intention.until == date
      and if leaving.had_a_turn == false {
        is_wholly_counted(intention, intentions) and every turn in turns { turn.entry != entry }
      }
  }
}
