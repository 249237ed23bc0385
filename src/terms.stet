// The terms that a Calendar's claims use. None of this is in the built program.
part of calendar

// Ties a Day to what the calendar has decided. The rules in promises/ follow from this.
pub spec fn Calendar.gives(self, day: Day) -> Bool {
  number = @settled.offset(day.date)
  0 <= number < @settlement.days.size - 1
    and number < @seasons.size
    and @seasons[number] < @tradition.seasons.size
    and day.season == @tradition.seasons[@seasons[number]].name
    and day.principal == @principal(number)
    and @is_arrival(day.arrival, number)
    and @is_yielded(day.yielded, number)
    and day.evening.tomorrow == @principal(number + 1)
    and evening.is_true_of(
      day.evening.reason, @tradition.evenings, day.principal, day.evening.tomorrow,
    )
    and match @prayer_list {
      some(list) => list.gives(day)
      none => day.prayer is none and day.list_changes == ListChanges {}
    }
}

spec fn Calendar.is_arrival(self, arrival: Arrival?, number: Size) -> Bool {
  origin = @settlement.principal(number).day
  match arrival {
    some(moved) => origin != number
      and @settled.offset(moved.from) == origin
      and moved.gave_way_to == @principal(origin)
    none => origin == number
  }
}

// These are all that was appointed for the day and didn't keep it, in order.
spec fn Calendar.is_yielded(self, yielded: [Yielded], number: Size) -> Bool {
  first = @settlement.first_to_yield(number)
  yielded.size == @settlement.days[number].observances.size - first and every i, other in yielded {
    @is_about_slot(other, Slot { day: number, position: first + i })
  }
}

// It names the slot's observance, and tells what became of it.
spec fn Calendar.is_about_slot(self, yielded: Yielded, slot: Slot) -> Bool {
  fate = @settlement.fate(slot)
  yielded.observance == @settlement.at(slot) and match yielded.outcome {
    :transferred(to) => fate is :transferred(number) and number == @settled.offset(to)
    :mentioned => fate is :mentioned
    :omitted(why) => fate == :omitted(why)
  }
}

// Nothing gives way to a lower rank, or to a transferred feast of the same rank.
pub spec fn respects_ranks(day: Day) -> Bool {
  every other in day.yielded {
    day.principal.level < other.observance.level
      or (day.principal.level == other.observance.level and day.arrival is none)
  }
}

// A feast that's said to be transferred keeps that date, and any other outcome follows the rules.
pub spec fn Calendar.bears_out(self, yielded: Yielded, principal: Observance) -> Bool {
  match yielded.outcome {
    :transferred(to) => {
      number = to.day_number() - @settled.first.day_number()
      0 <= number < @settlement.days.size and @principal(number) == yielded.observance
    }
    :mentioned => yielded.observance.remedy is not :omit and principal.rank.allows_mentions
    :omitted(:by_its_own_rule) => yielded.observance.remedy is :omit
    :omitted(:no_mentions_allowed) => not principal.rank.allows_mentions
  }
}
