// Works out which season each day is in. A season is known by its index in the tradition's list.
import time { Date }
import ./span { Span }
import ./tradition { Season, Tradition, fewest_weeks_between_easters, most_weeks_between_easters }

// The first days need an Easter before those that were given, so one is supposed, as near to a year
// earlier as a Sunday can be. Another guess would change no covered day's season, since `is_known`
// tries them all. But it could change an earlier day's, and so a long transfer from there.
const supposed_weeks_earlier = 52

pub fn of_each_day(tradition: Tradition, easters: [Date], span: Span) -> List<Size> {
  claim begin_in_time(result, tradition, span)

  beginnings = season_beginnings(tradition, easters, supposed_weeks_earlier)
  dates = span.first.through(span.last)
  seasons = dates.map(date => season_on(date, beginnings))
  prove every date: Date {
    number = span.offset(date)
    if 0 < number < seasons.size and seasons[number] != seasons[number - 1] {
      beginnings.has((date, seasons[number]))
    }
  } by {
    spec at = span.offset(date)
    a_new_season_has_a_beginning(beginnings, dates[at - 1], date)
  }

  seasons
}

// A season that was counted from the Easter before the first may still be running after the first.
// That Easter wasn't given, so a date's season is only known if it's the same wherever that fell.
pub fn is_known(tradition: Tradition, easters: [Date], date: Date) -> Bool {
  var possible = Set<Size>()
  for weeks_earlier in fewest_weeks_between_easters..=most_weeks_between_easters {
    possible.add(season_on(date, season_beginnings(tradition, easters[..3], weeks_earlier)))
  }

  possible.size == 1
}

// Lists each season's beginnings in order, supposing an Easter some weeks before the first.
fn season_beginnings(
  tradition: Tradition,
  easters: [Date],
  weeks_earlier: Int,
) -> List<(Date, Size)> {
  claim every (date, index) in result {
    index < tradition.seasons.size and is_in_time(tradition.seasons[index], date)
  }

  claim result.is_sorted()

  var anchors = copy easters
  if easters[0].plus_days(-7 * weeks_earlier) is some(supposed) { anchors.insert(0, supposed) }

  var beginnings = List<(Date, Size)>()
  for index, season in tradition.seasons {
    for date in season.begins.dates(anchors) {
      if season.may_begin_on(date) { beginnings.push((date, index)) }
    }
  }

  beginnings.sorted()
}

fn season_on(date: Date, beginnings: [(Date, Size)]) -> Size {
  begun = beginnings.partition_point(((begins, _)) => begins <= date)

  // The seasons go round, so the one before the first is the last.
  (_, season) = beginnings[(begun - 1).floor_mod(beginnings.size)]
  season
}

// The date is no later in its year than the season's `begins_by`, if it has one.
pub spec fn is_in_time(season: Season, date: Date) -> Bool {
  limit = season.begins_by else return true
  date.month < limit.month or (date.month == limit.month and date.day <= limit.day)
}

// Whenever the season changes from one day to the next, the new one is in time.
pub spec fn begin_in_time(seasons: [Size], tradition: Tradition, span: Span) -> Bool {
  every date: Date {
    number = span.offset(date)
    if 0 < number < seasons.size and seasons[number] != seasons[number - 1] {
      seasons[number] < tradition.seasons.size
        and is_in_time(tradition.seasons[seasons[number]], date)
    }
  }
}

proof fn a_new_season_has_a_beginning(beginnings: [(Date, Size)], today: Date, tomorrow: Date) {
  require beginnings.is_sorted(), time.days_between(today, tomorrow) == 1
  claim season_on(tomorrow, beginnings) == season_on(today, beginnings)
    or beginnings.has((tomorrow, season_on(tomorrow, beginnings)))

  spec before = beginnings.partition_point(((begins, _)) => begins <= today)
  spec begun = beginnings.partition_point(((begins, _)) => begins <= tomorrow)
  time.epoch_day_is_monotonic(today, tomorrow)
  prove before <= begun
  if before < begun {
    spec last = beginnings[begun - 1].0
    prove today < last and last <= tomorrow
    time.epoch_day_is_monotonic(today, last)
    time.epoch_day_is_monotonic(last, tomorrow)
    prove last == tomorrow
  }
}
