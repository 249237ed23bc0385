// The library's entry point: build a Calendar from a Tradition, and ask it for days or years.
//
// All the years whose Easters are given are settled together, so a date's answer doesn't depend on
// what else is asked for.
part appointing, terms
part promises/feasts, promises/intentions, promises/editing, promises/restarting
part promises/intention_terms, promises/turn_lemmas, promises/in_step

import time { Date }
import ./coverage { ChurchYears, NotCovered }
import ./date_rule
import ./day { Arrival, Day, Evening, Leaving, ListChanges, Outcome, Prayer, Yielded }
import ./evening
import ./intention { Intention }
import ./observance { Observance }
import ./period { ends_before, is_within }
import ./roster { Roster, Stay, steps }
import ./rotation { Rota, Turn }
import ./seasons { begin_in_time, is_in_time }
import ./settlement { Appointed, Omission, Settlement, Slot }
import ./span { Span }
import ./tradition {
  Feast, Intentions, Problem, Season, Tradition, are_listed_once, could_be_easters,
  has_separate_periods, no_full_date_repeats,
}

pub type Calendar {
  pub readonly tradition: Tradition,
  pub readonly covered: Span,  // the dates that can be asked for
  known: Span,                 // the dates whose seasons and feasts follow from the given Easters
  settled: Span,               // the dates that were worked out, by which days are numbered
  years: ChurchYears,
  seasons: List<Size>,  // each day's season
  settlement: Settlement,
  leap_day_feasts: List<Feast>,
  rota: Rota,
  list_changes: Map<Date, ListChanges>,
}
  claim has_each_days_feasts(@settlement.days, @tradition, @settled)
  claim begin_in_time(@seasons, @tradition, @settled)
  claim every slot: Slot {
    if @settlement.has(slot) { @settlement.is_settled(slot) }
  }
  claim if @tradition.intentions is some(intentions) {
    intentions.cycle.size > 0
      and has_separate_periods(intentions.cycle)
      and is_roster_of(@rota.roster, intentions.cycle, @settled)
      and are_fitted(@rota.turns, @rota.roster, intentions.begin, @settlement, @settled)
      and has_true_farewells(@list_changes, intentions, @rota.turns)
  }

pub fn Calendar.new(tradition: Tradition) -> Calendar fails Problem {
  claim if succeeds { result.tradition == tradition }
  claim if succeeds {
    could_be_easters(tradition.easter.sorted())
      and are_listed_once(tradition.feasts)
      and no_full_date_repeats(tradition.feasts, tradition.easter.sorted())
  }

  tradition.check()
  easters = tradition.easter.sorted()
  years = ChurchYears(tradition, easters)
  covered = coverage.covered_dates(years, tradition, easters)
  settled = coverage.settled_dates(easters)
  season_of_day = seasons.of_each_day(tradition, easters, settled)
  settlement = Settlement(appoint(tradition, easters, settled, season_of_day))
  var rota = rotation.fit([], Roster([], [])), list_changes = Map<Date, ListChanges>()
  if tradition.intentions is some(intentions) {
    coverage.check_begin(intentions.begin, covered, years)
    rota =
      fit_intentions(roster_of(intentions.cycle, settled), intentions.begin, settlement, settled)
    list_changes = list_changes_by_date(intentions, rota.turns)
  }

  Calendar {
    tradition,
    covered,
    known: coverage.known_dates(covered, tradition, easters),
    settled,
    years,
    seasons: season_of_day,
    settlement,
    leap_day_feasts: tradition.feasts.filter(feast => feast.date.is_yearly_leap_day()),
    rota,
    list_changes,
  }
}

fn roster_of(cycle: [Intention], span: Span) -> Roster {
  proved require has_separate_periods(cycle)
  claim is_roster_of(result, cycle, span)

  stays = cycle.map(intention => Stay {
    first: intention.from.map(date => time.days_between(span.first, date)) else Int.min_value(),
    last: intention.until.map(date => time.days_between(span.first, date)) else Int.max_value(),
  })

  Roster(cycle.map(intention => intention.key()), stays)
}

fn fit_intentions(take roster: Roster, begin: Date, settlement: Settlement, span: Span) -> Rota {
  claim result.roster == roster and are_fitted(result.turns, roster, begin, settlement, span)

  first = span.number_of(begin)
  is_open = List.filled_by(settlement.days.size, number => {
    number >= first and settlement.at(settlement.principal(number)).rank.is_ordinary
  })

  rotation.fit(is_open, roster)
}

fn list_changes_by_date(intentions: Intentions, turns: [Turn]) -> Map<Date, ListChanges> {
  claim has_true_farewells(result, intentions, turns)

  // An entry's turns are those of its own period, so all of them count, and no other entry's do.
  var was_offered = List.filled(intentions.cycle.size, false)
  for turn in turns { was_offered[turn.entry] = true }

  var changes = Map<Date, ListChanges>()
  for entry, intention in intentions.cycle {
    invariant has_true_farewells(changes, intentions, turns)

    if intention.from is some(date) and date >= intentions.begin {
      changes.get_or_insert(date, ListChanges {}).joining.push(intention.name)
    }

    if intention.until is some(date) and date >= intentions.begin {
      is_known = was_offered[entry] or (intention.from is some(from) and from >= intentions.begin)
      had_a_turn = if is_known { some(was_offered[entry]) } else { none }
      leaving = Leaving { intention: intention.name, had_a_turn }
      prove is_true_farewell(leaving, date, intentions, turns)
      changes.get_or_insert(date, ListChanges {}).leaving.push(leaving)
    }
  }

  changes
}

// Lists the days of the church year that holds this year's Easter.
pub fn Calendar.year(self, year: Int) -> List<Day> fails NotCovered {
  claim if succeeds {
    every day in result { day == @day(day.date) and @gives(day) }
  }

  @days(@years.get(year) else fail NotCovered { covered: @covered })
}

pub fn Calendar.days(self, span: Span) -> List<Day> fails NotCovered {
  // A date's Day is the same alone or in a run, and a run leaves no date out.
  claim if succeeds { result.map(day => day.date) == span.first.through(span.last) }
  claim if succeeds {
    every day in result { day == @day(day.date) and @gives(day) }
  }

  span.first.through(span.last).map(date => @day(date))
}

pub fn Calendar.day(self, date: Date) -> Day fails NotCovered {
  claim succeeds == @covered.has(date)
  claim if succeeds { result.date == date and @gives(result) }
  claim if succeeds { respects_ranks(result) }
  claim if succeeds {
    every other in result.yielded { @bears_out(other, result.principal) }
  }

  if not @covered.has(date) {
    fail NotCovered { covered: @covered, unknown_season: @years.start_of_year(date) }
  }

  number = @settled.number_of(date)
  principal = @principal(number)
  tomorrow = @principal(number + 1)

  // Without this step, `respects_ranks` takes a long search.
  prove every other in @settlement.days[number].observances {
    principal.level < other.level
      or (principal.level == other.level and @settlement.principal(number).day == number)
  }

  Day {
    date,
    season: @tradition.seasons[@seasons[number]].name,
    principal,
    arrival: @arrival(number),
    yielded: @yielded(number),
    leap_day_feasts: @leap_day_feasts_on(date),
    evening: Evening { reason: evening.decide(@tradition.evenings, principal, tomorrow), tomorrow },
    prayer: @prayer(number),
    list_changes: @list_changes.get(date) else ListChanges {},
  }
}

fn Calendar.principal(self, number: Size) -> Frozen<Observance> {
  @settlement.at(@settlement.principal(number))
}

fn Calendar.arrival(self, number: Size) -> Arrival? {
  claim @is_arrival(result, number)

  origin = @settlement.principal(number).day
  if origin == number { return none }
  Arrival { from: @settled.date_of(origin), gave_way_to: @principal(origin) }
}

fn Calendar.yielded(self, number: Size) -> List<Yielded> {
  spec first = @settlement.first_to_yield(number)
  claim @is_yielded(result, number)
  claim every other in result { @bears_out(other, @principal(number)) }

  var yielded = List<Yielded>()
  for position, observance in @settlement.days[number].observances {
    invariant yielded.size == max(position - first, 0)
    invariant every i, other in yielded {
      @is_about_slot(other, Slot { day: number, position: first + i })
    }

    invariant every other in yielded { @bears_out(other, @principal(number)) }

    outcome: Outcome = match @settlement.fate(Slot { day: number, position }) {
      :kept => continue
      :transferred(to) => :transferred(@settled.date_of(to))
      :mentioned => :mentioned
      :omitted(why) => :omitted(why)
    }

    needs_more_easters =
      outcome is not :transferred(_) and @reaches_unknown_days(observance, number)
    yielded.push(Yielded { observance, outcome, needs_more_easters })
  }

  yielded
}

fn Calendar.reaches_unknown_days(self, feast: Observance, number: Size) -> Bool {
  limit = feast.rank.transfer_within_days
  match feast.remedy {
    :transfer_later => number + limit > @settled.number_of(@known.last)
    :transfer_earlier => number - limit < @settled.number_of(@known.first)
    :mention | :omit => false
  }
}

fn Calendar.leap_day_feasts_on(self, date: Date) -> List<Text> {
  if not date_rule.stands_in_for_leap_day(date) { return [] }
  @leap_day_feasts.filter(feast => feast.period().has(date)).map(feast => feast.name)
}

fn Calendar.prayer(self, number: Size) -> Prayer? {
  claim @is_prayer(result, number)

  intentions = try @tradition.intentions
  if number < @settled.number_of(intentions.begin) { return none }

  taken = rotation.count_before(@rota.turns, number)
  due = @rota.due(taken, number) else return :list_is_empty
  name = intentions.cycle[due].name
  match rotation.next_day_of(@rota.turns, taken, due, @rota.roster.stays[due]) {
    some(day) if day == number => :offered(name)
    some(day) => :waits(name, @settled.date_of(day))
    none if @rota.roster.stays[due].last < @settlement.days.size => :misses(name)
    none => :waits(name, none)
  }
}
