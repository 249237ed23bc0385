// The library's entry point: build a Calendar from a Tradition, and ask it for days or years.
//
// All the years whose Easters are given are settled together, so a date's answer doesn't depend on
// what else is asked for.
part appointing, terms
part promises/feasts, promises/intentions, promises/editing, promises/restarting
part promises/intention_terms, promises/turn_lemmas, promises/in_step

import time { Date }
import ./coverage { ChurchYears, NotCovered }
import ./date_rule
import ./day { Arrival, Day, Evening, Leaving, ListChanges, Outcome, Prayer, Yielded }
import ./evening
import ./intention { Intention }
import ./observance { Observance }
import ./period { ends_before, is_within }
import ./prayer_list { PrayerList, is_about, is_ordinary, is_true_farewell, is_wholly_counted }
import ./roster { Roster, Stay, steps }
import ./rotation { Rota, Turn }
import ./seasons { begin_in_time, is_in_time }
import ./settlement { Appointed, Omission, Settlement, Slot }
import ./span { Span }
import ./tradition {
  Feast, Intentions, Problem, Season, Tradition, are_listed_once, could_be_easters,
  has_separate_periods, no_full_date_repeats,
}

pub type Calendar {
  pub readonly tradition: Tradition,
  pub readonly covered: Span,  // the dates that can be asked for
  known: Span,                 // the dates whose seasons and feasts follow from the given Easters
  settled: Span,               // the dates that were worked out, by which days are numbered
  years: ChurchYears,
  seasons: List<Size>,  // each day's season
  settlement: Settlement,
  leap_day_feasts: List<Feast>,
  prayer_list: PrayerList?,
}
  claim @settlement.days.size == @settled.offset(@settled.last) + 1
  claim has_each_days_feasts(@settlement.days, @tradition, @settled)
  claim begin_in_time(@seasons, @tradition, @settled)
  claim every slot: Slot {
    if @settlement.has(slot) { @settlement.is_settled(slot) }
  }
  claim match @prayer_list {
    some(list) => @tradition.intentions == list.intentions
      and list.span == @settled
      and list.fills_ordinary_days(@settlement)
    none => @tradition.intentions is none
  }

pub fn Calendar.new(tradition: Tradition) -> Calendar fails Problem {
  claim if succeeds { result.tradition == tradition }
  claim if succeeds {
    could_be_easters(tradition.easter.sorted())
      and are_listed_once(tradition.feasts)
      and no_full_date_repeats(tradition.feasts, tradition.easter.sorted())
  }

  tradition.check()
  easters = tradition.easter.sorted()
  years = ChurchYears(tradition, easters)
  covered = coverage.covered_dates(years, tradition, easters)
  settled = coverage.settled_dates(easters)
  season_of_day = seasons.of_each_day(tradition, easters, settled)
  settlement = Settlement(appoint(tradition, easters, settled, season_of_day))
  var prayer_list: PrayerList? = none
  if tradition.intentions is some(intentions) {
    coverage.check_begin(intentions.begin, covered, years)
    prayer_list = PrayerList(intentions, settlement, settled)
  }

  Calendar {
    tradition,
    covered,
    known: coverage.known_dates(covered, tradition, easters),
    settled,
    years,
    seasons: season_of_day,
    settlement,
    leap_day_feasts: tradition.feasts.filter(feast => feast.date.is_yearly_leap_day()),
    prayer_list,
  }
}

// Lists the days of the church year that holds this year's Easter.
pub fn Calendar.year(self, year: Int) -> List<Day> fails NotCovered {
  claim if succeeds {
    every day in result { day == @day(day.date) and @gives(day) }
  }

  @days(@years.get(year) else fail NotCovered { covered: @covered })
}

pub fn Calendar.days(self, span: Span) -> List<Day> fails NotCovered {
  // A date's Day is the same alone or in a run, and a run leaves no date out.
  claim if succeeds { result.map(day => day.date) == span.first.through(span.last) }
  claim if succeeds {
    every day in result { day == @day(day.date) and @gives(day) }
  }

  span.first.through(span.last).map(date => @day(date))
}

pub fn Calendar.day(self, date: Date) -> Day fails NotCovered {
  claim succeeds == @covered.has(date)
  claim if succeeds { result.date == date and @gives(result) }
  claim if succeeds { respects_ranks(result) }
  claim if succeeds {
    every other in result.yielded { @bears_out(other, result.principal) }
  }

  if not @covered.has(date) {
    fail NotCovered { covered: @covered, unknown_season: @years.start_of_year(date) }
  }

  number = @settled.number_of(date)
  principal = @principal(number)
  tomorrow = @principal(number + 1)

  // Without this step, `respects_ranks` takes a long search.
  prove every other in @settlement.days[number].observances {
    principal.level < other.level
      or (principal.level == other.level and @settlement.principal(number).day == number)
  }

  Day {
    date,
    season: @tradition.seasons[@seasons[number]].name,
    principal,
    arrival: @arrival(number),
    yielded: @yielded(number),
    leap_day_feasts: @leap_day_feasts_on(date),
    evening: Evening { reason: evening.decide(@tradition.evenings, principal, tomorrow), tomorrow },
    prayer: @prayer(number),
    list_changes: @prayer_list?.changes_on(date) else ListChanges {},
  }
}

fn Calendar.principal(self, number: Size) -> Frozen<Observance> {
  @settlement.at(@settlement.principal(number))
}

fn Calendar.arrival(self, number: Size) -> Arrival? {
  claim @is_arrival(result, number)

  origin = @settlement.principal(number).day
  if origin == number { return none }
  Arrival { from: @settled.date_of(origin), gave_way_to: @principal(origin) }
}

fn Calendar.yielded(self, number: Size) -> List<Yielded> {
  spec first = @settlement.first_to_yield(number)
  claim @is_yielded(result, number)
  claim every other in result { @bears_out(other, @principal(number)) }

  var yielded = List<Yielded>()
  for position, observance in @settlement.days[number].observances {
    invariant yielded.size == max(position - first, 0)
    invariant every i, other in yielded {
      @is_about_slot(other, Slot { day: number, position: first + i })
    }

    invariant every other in yielded { @bears_out(other, @principal(number)) }

    outcome: Outcome = match @settlement.fate(Slot { day: number, position }) {
      :kept => continue
      :transferred(to) => :transferred(@settled.date_of(to))
      :mentioned => :mentioned
      :omitted(why) => :omitted(why)
    }

    needs_more_easters =
      outcome is not :transferred(_) and @reaches_unknown_days(observance, number)
    yielded.push(Yielded { observance, outcome, needs_more_easters })
  }

  yielded
}

fn Calendar.reaches_unknown_days(self, feast: Observance, number: Size) -> Bool {
  limit = feast.rank.transfer_within_days
  match feast.remedy {
    :transfer_later => number + limit > @settled.number_of(@known.last)
    :transfer_earlier => number - limit < @settled.number_of(@known.first)
    :mention | :omit => false
  }
}

fn Calendar.leap_day_feasts_on(self, date: Date) -> List<Text> {
  if not date_rule.stands_in_for_leap_day(date) { return [] }
  @leap_day_feasts.filter(feast => feast.period().has(date)).map(feast => feast.name)
}

fn Calendar.prayer(self, number: Size) -> Prayer? {
  list = try @prayer_list
  list.prayer_on(number, try @tradition.intentions)
}
