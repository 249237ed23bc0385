import ./calendar { Calendar }
import ./date_rule { DateRule, MonthDay }
import ./samples { Church, SampleYear, counted_date, on, plus, rule, small_tradition, with_seasons }

test "a season lasts until the next begins, even over the new year" {
  calendar = Calendar(small_tradition())
  expect calendar.day(on("2027-01-01")).principal.name == "Friday in Ordinary Time"
  expect calendar.day(on(each("2027-03-27", "2027-05-17"))).season == "Ordinary Time"
  expect calendar.day(on(each("2027-03-28", "2027-05-16"))).season == "Eastertide"
}

test "of two seasons that begin together, the later in the list holds" {
  var tradition = small_tradition()
  tradition.seasons.push(Season { ..tradition.seasons[0], name: "Pascha" })
  expect Calendar(tradition).day(on("2027-03-28")).season == "Pascha"
}

test "a season that was counted from the Easter before the first is still running" {
  rules = ["May 10", "20th Sunday after Easter"].map(rule)
  calendar = Calendar(with_seasons(rules, "May 1", small_tradition().easter))
  expect calendar.day(on("2026-05-01")).season == "20th Sunday after Easter"
}

test "each day's season is the one that really began last" (
  church: Church,
  year: SampleYear,
  rules: [DateRule; 2],
  begins_in_summer: Bool,
) {
  easters = List.filled_by(4, i => church.easter(year + i))
  year_begins = if begins_in_summer { "June 1" } else { "January 1" }
  calendar = Calendar(with_seasons(rules, year_begins, easters))
  expect calendar.covered.has(easters[2])

  var beginnings = Map<Date, Text>()
  for begins in rules {
    for counted in year - 2..year + 5 {
      beginnings[counted_date(begins, church, counted)] = "{begins}"
    }
  }

  dates = beginnings.keys().sorted()
  for day in calendar.days(calendar.covered) {
    expect dates.last_where(date => date <= day.date) is some(last)
      and day.season == beginnings[last]
  }
}

test "a limit goes by the calendar year in which a beginning falls" {
  // This falls on 2027-01-03 and 2028-01-02, though it's counted from the December before.
  rules = ["Easter", "2nd Sunday after December 25"].map(rule)
  var tradition = with_seasons(rules, "January 1", small_tradition().easter)
  tradition.seasons[1].begins_by = MonthDay { month: 1, day: 2 }
  calendar = Calendar(tradition)
  expect calendar.day(on("2027-01-03")).season == "Easter"
  expect calendar.day(on("2028-01-02")).season == "2nd Sunday after December 25"
}

test "a limit of February 29 doesn't reach into March in a common year" {
  rules = ["Easter", "1 day after February 28"].map(rule)
  var tradition = with_seasons(rules, "January 1", small_tradition().easter)
  tradition.seasons[1].begins_by = MonthDay { month: 2, day: 29 }
  calendar = Calendar(tradition)
  expect calendar.day(on("2027-03-01")).season == "Easter"
  expect calendar.day(on("2028-02-29")).season == "1 day after February 28"
}

type Leeway = Int where -20 <= it <= 20

test "a season begins in just the years when it's in time, and otherwise the last runs on" (
  church: Church,
  year: SampleYear,
  rules: [DateRule; 3],
  leeways: [Leeway; 2],
  begins_in_summer: Bool,
) {
  easters = List.filled_by(4, i => church.easter(year + i))
  year_begins = if begins_in_summer { "June 1" } else { "January 1" }
  var tradition = with_seasons(rules, year_begins, easters)

  // A limit is near one of its season's dates, so that it's met in some years and missed in others.
  unlimited = each(0..3)
  for i, leeway in leeways {
    edit season = tradition.seasons[(unlimited + 1 + i) % 3]
    limit = plus(counted_date(season.begins, church, year + 1), leeway)
    season.begins_by = MonthDay { month: limit.month, day: limit.day }
    season.name = "{season.begins}, by {limit}"
  }

  calendar = Calendar(tradition)
  expect calendar.covered.has(easters[2])

  var beginnings = Map<Date, Text>()
  for season in tradition.seasons {
    for counted in year - 3..year + 5 {
      date = counted_date(season.begins, church, counted)
      if season.begins_by is some(limit)
          and 100 * date.month + date.day > 100 * limit.month + limit.day {
        continue
      }

      beginnings[date] = season.name
    }
  }

  dates = beginnings.keys().sorted()
  for day in calendar.days(calendar.covered) {
    expect dates.last_where(date => date <= day.date) is some(last)
      and day.season == beginnings[last]
  }
}
