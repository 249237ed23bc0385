// The church years, and which dates the given Easters are enough for. The Easters are in order.
//
// The first and the last Easter's years are only worked out for what crosses into their neighbors,
// such as a season, a transfer or an eve.
import time { Date }
import ./seasons
import ./span { Span }
import ./tradition { Problem, Tradition }

pub data NotCovered {
  covered: Span,
  unknown_season: Date? = none,  // the year's first day, if it's refused for want of that season
}

pub NotCovered is Shown {
  fn text(self) -> Text {
    if @unknown_season is some(first_day) { return "{Problem.first_season_unknown(first_day)}" }
    "the calendar only runs from {@covered.first} to {@covered.last}: a year needs its own Easter, the one before and the one after"
  }
}

// Each year that has the Easters on both sides, even if it isn't covered. A church year is known by
// the year of the Easter that it holds.
pub type ChurchYears { spans: Map<Int, Span> }

pub fn ChurchYears.new(tradition: Tradition, easters: [Date]) -> ChurchYears fails Problem {
  beginnings = tradition.year_begins.dates(easters)
  var spans = Map<Int, Span>()
  for i in 1..easters.size - 1 {
    first = beginning_between(beginnings, easters[i - 1], easters[i])
    next = beginning_between(beginnings, easters[i], easters[i + 1])
    last = next.plus_days(-1) else panic("the next year begins after this one")
    spans[easters[i].year] = Span { first, last }
  }

  ChurchYears { spans }
}

fn beginning_between(beginnings: [Date], one: Date, next: Date) -> Date {
  from = beginnings.partition_point(date => date <= one)
  to = beginnings.partition_point(date => date <= next)
  [only] = beginnings[from..to] else fail Problem.year_needs_one_easter(one, next)
  only
}

pub fn ChurchYears.get(self, year: Int) -> Span? { @spans.get(year) }

// A date that's in one of these years has the three Easters that it needs. So if it isn't covered,
// that's because the season of this day is unknown.
pub fn ChurchYears.start_of_year(self, date: Date) -> Date? {
  @spans.values().first_where(year => year.has(date))?.first
}

// The dates that can be asked for: all of these years, but for a first whose season is unknown.
pub fn covered_dates(years: ChurchYears, tradition: Tradition, easters: [Date]) -> Span
    fails Problem {
  first_year = easters[0].year + 1
  last_year = easters[easters.size - 1].year - 1
  all = Span { first: years.spans[first_year].first, last: years.spans[last_year].last }
  if seasons.is_known(tradition, easters, all.first) { return all }

  second = years.get(first_year + 1) else fail Problem.first_season_unknown(all.first)
  Span { first: second.first, last: all.last }
}

// The dates whose seasons and feasts follow from the given Easters.
pub fn known_dates(covered: Span, tradition: Tradition, easters: [Date]) -> Span {
  Span {
    first: if seasons.is_known(tradition, easters, easters[0]) {
      easters[0]
    } else {
      covered.first
    },
    last: easters[easters.size - 1],
  }
}

// The dates that are worked out, by which days are numbered.
pub fn settled_dates(easters: [Date]) -> Span {
  Span {
    first: Date { year: easters[0].year, month: 1, day: 1 },
    last: Date { year: easters[easters.size - 1].year, month: 12, day: 31 },
  }
}

// Turns are counted from `begin`, so it can't be before the covered dates. It may be after them.
pub fn check_begin(begin: Date, covered: Span, years: ChurchYears) fails Problem {
  if begin >= covered.first { return }
  unknown = years.start_of_year(begin) else fail Problem.intentions_begin_too_early(covered.first)
  fail Problem.intentions_begin_in_unknown_year(covered.first, unknown)
}
