// Reads a date's Day off what the calendar has already decided. terms.stet has the claims' terms.
part of calendar

pub fn Calendar.day(self, date: Date) -> Day fails NotCovered {
  claim succeeds == @covered.has(date)
  claim if succeeds { result.date == date and @gives(result) }
  claim if succeeds { respects_ranks(result) }
  claim if succeeds {
    every other in result.yielded { @bears_out(other, result.principal) }
  }

  if not @covered.has(date) {
    fail NotCovered { covered: @covered, unknown_season: @years.start_of_year(date) }
  }

  number = @settled.number_of(date)
  principal = @principal(number)
  tomorrow = @principal(number + 1)

  // Without this step, `respects_ranks` takes a long search.
  prove every other in @settlement.days[number].observances {
    principal.level < other.level
      or (principal.level == other.level and @settlement.principal(number).day == number)
  }

  Day {
    date,
    season: @tradition.seasons[@seasons[number]].name,
    principal,
    arrival: @arrival(number),
    yielded: @yielded(number),
    leap_day_feasts: @leap_day_feasts_on(date),
    evening: Evening { reason: evening.decide(@tradition.evenings, principal, tomorrow), tomorrow },
    prayer: @prayer(number),
    list_changes: @prayer_list?.changes_on(date) else ListChanges {},
  }
}

fn Calendar.principal(self, number: Size) -> Frozen<Observance> {
  @settlement.at(@settlement.principal(number))
}

fn Calendar.arrival(self, number: Size) -> Arrival? {
  claim @is_arrival(result, number)

  origin = @settlement.principal(number).day
  if origin == number { return none }
  Arrival { from: @settled.date_of(origin), gave_way_to: @principal(origin) }
}

fn Calendar.yielded(self, number: Size) -> List<Yielded> {
  spec first = @settlement.first_to_yield(number)
  claim @is_yielded(result, number)
  claim every other in result { @bears_out(other, @principal(number)) }

  var yielded = List<Yielded>()
  for position, observance in @settlement.days[number].observances {
    invariant yielded.size == max(position - first, 0)
    invariant every i, other in yielded {
      @is_about_slot(other, Slot { day: number, position: first + i })
    }

    invariant every other in yielded { @bears_out(other, @principal(number)) }

    outcome: Outcome = match @settlement.fate(Slot { day: number, position }) {
      :kept => continue
      :transferred(to) => :transferred(@settled.date_of(to))
      :mentioned => :mentioned
      :omitted(why) => :omitted(why)
    }

    needs_more_easters =
      outcome is not :transferred(_) and @reaches_unknown_days(observance, number)
    yielded.push(Yielded { observance, outcome, needs_more_easters })
  }

  yielded
}

fn Calendar.reaches_unknown_days(self, feast: Observance, number: Size) -> Bool {
  limit = feast.rank.transfer_within_days
  match feast.remedy {
    :transfer_later => number + limit > @settled.number_of(@known.last)
    :transfer_earlier => number - limit < @settled.number_of(@known.first)
    :mention | :omit => false
  }
}

fn Calendar.leap_day_feasts_on(self, date: Date) -> List<Text> {
  if not date_rule.stands_in_for_leap_day(date) { return [] }
  @leap_day_feasts.filter(feast => feast.period().has(date)).map(feast => feast.name)
}

fn Calendar.prayer(self, number: Size) -> Prayer? {
  list = try @prayer_list
  list.prayer_on(number, try @tradition.intentions)
}
