// Puts each feast, and each season's day, on its own date, before any collision is settled.
import time { Date }
import ./observance { Observance }
import ./settlement { Appointed }
import ./span { Span }
import ./tradition { Season, Tradition }

type Observances = List<Frozen<Observance>>

pub fn appoint(
  tradition: Tradition,
  easters: [Date],
  span: Span,
  seasons: [Size],
) -> List<Appointed> {
  proved require are_easters_of(easters, tradition, span)
  claim if succeeds { result.size == span.offset(span.last) + 1 }
  claim if succeeds { has_each_days_feasts(result, tradition, span) }

  feasts = feasts_of_each_day(tradition, easters, span)
  weeks = tradition.seasons.map(season => week_of(season, tradition))

  var days = List<Appointed>()
  for number, today in take feasts {
    week = weeks[seasons[number]]
    seasonal = week[span.date_of(number).weekday() - 1]
    spec listed = today
    appointed = Appointed(today, seasonal)
    prove seasonal.is_seasonal
    prove every date: Date {
      if span.offset(date) == number { are_feasts_of(appointed.observances, date, tradition) }
    } by {
      the_season_changes_no_feast(listed, seasonal, appointed.observances, date, tradition)
    }

    days.push(appointed)
  }

  days
}

fn week_of(season: Season, tradition: Tradition) -> Observances {
  claim if succeeds {
    every day in result { day.is_seasonal }
  }

  List.filled_by(7, i => Frozen.of(tradition.season_observance(season, i + 1)))
}

fn feasts_of_each_day(tradition: Tradition, easters: [Date], span: Span) -> List<Observances> {
  proved require are_easters_of(easters, tradition, span)
  claim if succeeds {
    every date: Date {
      if 0 <= span.offset(date) < result.size {
        are_feasts_of(result[span.offset(date)], date, tradition)
      }
    }
  }

  var days = List.filled(span.size(), Observances())
  for done, feast in tradition.feasts {
    invariant every date: Date {
      if 0 <= span.offset(date) < days.size {
        are_first_feasts_of(days[span.offset(date)], date, tradition, done)
      }
    }

    observance = Frozen.of(tradition.feast_observance(feast))
    dates = feast.dates(easters)
    spec before = days
    put_on_dates(edit days, observance, dates, span)
    prove every date: Date {
      if 0 <= span.offset(date) < days.size {
        are_first_feasts_of(days[span.offset(date)], date, tradition, done + 1)
      }
    } by {
      prove feast.falls_on(date, easters) == feast.falls_on(date, tradition.easter)
      prove dates.has(date) == feast.falls_on(date, tradition.easter)
      one_more_feast(
        before[span.offset(date)],
        days[span.offset(date)],
        observance,
        date,
        tradition,
        done,
      )
    }
  }

  days
}

fn put_on_dates(
  edit days: List<Observances>,
  feast: Frozen<Observance>,
  dates: [Date],
  span: Span,
) {
  proved require days.size == span.offset(span.last) + 1
  claim days.size == old days.size
  claim every date: Date {
    number = span.offset(date)
    if 0 <= number < days.size {
      gains((old days)[number], days[number], feast, dates.has(date))
    }
  }

  for date in dates {
    if span.has(date) { days[span.number_of(date)].push(feast) }
  }
}

pub spec fn has_each_days_feasts(days: [Appointed], tradition: Tradition, span: Span) -> Bool {
  every date: Date {
    number = span.offset(date)
    if 0 <= number < days.size { are_feasts_of(days[number].observances, date, tradition) }
  }
}

// These include each feast that falls on the date, and no other.
pub spec fn are_feasts_of(
  observances: [Frozen<Observance>],
  date: Date,
  tradition: Tradition,
) -> Bool {
  are_first_feasts_of(observances, date, tradition, tradition.feasts.size)
}

// The same, when only the first `count` of the tradition's feasts have been put on their dates.
spec fn are_first_feasts_of(
  observances: [Frozen<Observance>],
  date: Date,
  tradition: Tradition,
  count: Int,
) -> Bool {
  (every i, feast in tradition.feasts {
    if i < count and feast.falls_on(date, tradition.easter) {
      any observance in observances { tradition.is_observance_of(observance, feast) }
    }
  }) and every observance in observances { belongs_on(observance, date, tradition) }
}

// It's a season's day, or one of the tradition's feasts that falls on this date.
pub spec fn belongs_on(observance: Observance, date: Date, tradition: Tradition) -> Bool {
  observance.is_seasonal or any feast in tradition.feasts {
    tradition.is_observance_of(observance, feast) and feast.falls_on(date, tradition.easter)
  }
}

// These are the tradition's Easters, and the span lies within their years.
pub spec fn are_easters_of(easters: [Date], tradition: Tradition, span: Span) -> Bool {
  easters.size > 0
    and span.first.year == easters[0].year
    and span.last.year < easters[0].year + easters.size
    and every date: Date { easters.has(date) == tradition.easter.has(date) }
}

spec fn gains(
  before: [Frozen<Observance>],
  now: [Frozen<Observance>],
  feast: Frozen<Observance>,
  is_added: Bool,
) -> Bool {
  before.is_prefix_of(now)
    and (now.size > before.size) == is_added
    and every i in before.size..now.size { now[i] == feast }
}

proof fn one_more_feast(
  before: [Frozen<Observance>],
  now: [Frozen<Observance>],
  observance: Frozen<Observance>,
  date: Date,
  tradition: Tradition,
  done: Size,
) {
  require done < tradition.feasts.size, are_first_feasts_of(before, date, tradition, done)
  require tradition.is_observance_of(observance, tradition.feasts[done])
  require gains(before, now, observance, tradition.feasts[done].falls_on(date, tradition.easter))
  claim are_first_feasts_of(now, date, tradition, done + 1)

  prove if now.size > before.size {
    now[before.size] == observance and belongs_on(observance, date, tradition)
  }
}

proof fn the_season_changes_no_feast(
  feasts: [Frozen<Observance>],
  seasonal: Frozen<Observance>,
  all: [Frozen<Observance>],
  date: Date,
  tradition: Tradition,
) {
  require are_feasts_of(feasts, date, tradition),
    seasonal.is_seasonal,
    is_permutation(all, feasts + [seasonal])
  claim are_feasts_of(all, date, tradition)
}
