// The library's entry point: build a Calendar from a Tradition, and ask it for days or years.
//
// All the years whose Easters are given are settled together, so a date's answer doesn't depend on
// what else is asked for. `Calendar.day` is in making_a_day.stet, and promises/ has what's proved
// of its answers.
part making_a_day, terms
part promises/feasts, promises/intentions, promises/editing, promises/restarting
part promises/intention_terms, promises/turn_lemmas, promises/in_step

import time { Date }
import ./appointing { appoint, are_feasts_of, belongs_on, has_each_days_feasts }
import ./coverage { ChurchYears, NotCovered }
import ./date_rule
import ./day { Arrival, Day, Evening, Leaving, ListChanges, Outcome, Prayer, Yielded }
import ./evening
import ./intention { Intention }
import ./observance { Observance }
import ./period { ends_before, is_within }
import ./prayer_list { PrayerList, is_about, is_ordinary, is_true_farewell, is_wholly_counted }
import ./roster { steps }
import ./rotation
import ./seasons { begin_in_time, is_in_time }
import ./settlement { Settlement, Slot }
import ./span { Span }
import ./tradition {
  Feast, Intentions, Problem, Tradition, are_listed_once, could_be_easters, no_full_date_repeats,
}

pub type Calendar {
  pub readonly tradition: Tradition,
  pub readonly covered: Span,  // the dates that can be asked for
  known: Span,                 // the dates whose seasons and feasts follow from the given Easters
  settled: Span,               // the dates that were worked out, by which days are numbered
  years: ChurchYears,
  seasons: List<Size>,  // each day's season
  settlement: Settlement,
  leap_day_feasts: List<Feast>,
  prayer_list: PrayerList?,
}
  claim @settlement.days.size == @settled.offset(@settled.last) + 1
  claim has_each_days_feasts(@settlement.days, @tradition, @settled)
  claim begin_in_time(@seasons, @tradition, @settled)
  claim every slot: Slot {
    if @settlement.has(slot) { @settlement.is_settled(slot) }
  }
  claim match @prayer_list {
    some(list) => @tradition.intentions == list.intentions
      and list.span == @settled
      and list.fills_ordinary_days(@settlement)
    none => @tradition.intentions is none
  }

pub fn Calendar.new(tradition: Tradition) -> Calendar fails Problem {
  claim if succeeds { result.tradition == tradition }
  claim if succeeds {
    could_be_easters(tradition.easter.sorted())
      and are_listed_once(tradition.feasts)
      and no_full_date_repeats(tradition.feasts, tradition.easter.sorted())
  }

  tradition.check()
  easters = tradition.easter.sorted()
  years = ChurchYears(tradition, easters)
  covered = coverage.covered_dates(years, tradition, easters)
  settled = coverage.settled_dates(easters)
  season_of_day = seasons.of_each_day(tradition, easters, settled)
  settlement = Settlement(appoint(tradition, easters, settled, season_of_day))
  var prayer_list: PrayerList? = none
  if tradition.intentions is some(intentions) {
    coverage.check_begin(intentions.begin, covered, years)
    prayer_list = PrayerList(intentions, settlement, settled)
  }

  Calendar {
    tradition,
    covered,
    known: coverage.known_dates(covered, tradition, easters),
    settled,
    years,
    seasons: season_of_day,
    settlement,
    leap_day_feasts: tradition.feasts.filter(feast => feast.date.is_yearly_leap_day()),
    prayer_list,
  }
}

// Lists the days of the church year that holds this year's Easter.
pub fn Calendar.year(self, year: Int) -> List<Day> fails NotCovered {
  claim if succeeds {
    every day in result { day == @day(day.date) and @gives(day) }
  }

  @days(@years.get(year) else fail NotCovered { covered: @covered })
}

pub fn Calendar.days(self, span: Span) -> List<Day> fails NotCovered {
  // A date's Day is the same alone or in a run, and a run leaves no date out.
  claim if succeeds { result.map(day => day.date) == span.first.through(span.last) }
  claim if succeeds {
    every day in result { day == @day(day.date) and @gives(day) }
  }

  span.first.through(span.last).map(date => @day(date))
}
