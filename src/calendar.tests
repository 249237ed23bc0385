import ./date_rule { DateRule }
import ./samples { offers_in, on, plus, small_tradition }
import ./sheet

fn Day.outcomes(self) -> List<(Text, Outcome)> {
  @yielded.map(other => (other.observance.name, other.outcome))
}

test "a transfer and an eve cross the new year" {
  calendar =
    Calendar(small_tradition([("A", "December 31", "great"), ("B", "December 31", "great")]))
  expect calendar.day(on("2027-12-31")).outcomes()[0] == ("B", :transferred(on("2028-01-01")))

  first = calendar.day(on("2027-01-01"))
  expect first.principal.name == "B"
  expect first.arrival is some(arrival)
    and arrival.from == on("2026-12-31")
    and arrival.gave_way_to.name == "A"

  last = calendar.day(on("2028-12-31"))
  expect last.evening.tomorrow.name == "B" and last.evening.reason == :tie_goes_to_today
}

const western: [u8] = embed "../examples/western.json"

// These are the dates on which the Roman calendar kept these feasts.
test "the example repeats transfers that really happened" {
  var tradition = Tradition.from_json(western)
  tradition.easter += ["2021-04-04", "2022-04-17", "2023-04-09", "2024-03-31", "2025-04-20"].map(on)
  calendar = Calendar(tradition)
  expect calendar.day(on("2022-06-23")).principal.name == "The Birth of John the Baptist"
  expect calendar.day(on("2022-06-24")).principal.name == "The Sacred Heart"
  expect calendar.day(on("2023-03-20")).principal.name == "St Joseph"
  expect calendar.day(on("2024-04-08")).principal.name == "The Annunciation"
  expect calendar.day(on("2024-12-09")).principal.name == "The Immaculate Conception"
}

test "adding Anna to the example from June 1 leaves each earlier turn alone" {
  tradition = Tradition.from_json(western)
  var edited = copy tradition
  edit intentions = edited.intentions else panic("the example has intentions")
  intentions.cycle.insert(each(0..8), Intention { name: "Anna", from: on("2027-06-01") })

  earlier = Span { first: on("2026-11-29"), last: on("2027-05-31") }
  expect offers_in(Calendar(tradition).days(earlier)).size == 129
  expect offers_in(Calendar(edited).days(earlier)) == offers_in(Calendar(tradition).days(earlier))

  june = Span { first: on("2027-06-01"), last: on("2027-06-30") }
  expect Set.of(offers_in(Calendar(edited).days(june))[..8].map(offer => offer.name)).size == 8
}

test "each of the example's feasts is accounted for once in each year" {
  tradition = Tradition.from_json(western)
  days = Calendar(tradition).year(each(2027..2036))
  fallen = days.filter(day => day.arrival is none).map(day => day.principal.name)
    + days.flat_map(day => day.yielded.map(other => other.observance.name))
  for feast in tradition.feasts {
    // Advent begins on either side of St Andrew's day, so a church year may hold two, or none.
    expected = if feast.name == "St Andrew" {
      days.count(day => day.date.month == 11 and day.date.day == 30)
    } else {
      1
    }

    expect fallen.count(name => name == feast.name) == expected
  }
}

test "giving more Easters doesn't change the example's year" {
  tradition = Tradition.from_json(western)
  fewer = Tradition { ..tradition, easter: tradition.easter[..3] }
  more = Tradition { ..tradition, easter: tradition.easter + [on("2025-04-20")] }
  expect Calendar(fewer).year(2027) == Calendar(more).year(2027)
}

// These are the first years that a date can have, ordinary ones and the last.
type Era = first | modern | last

type Gap = Int where 50 <= it <= 55

// Easters aren't checked against any way of computing them, so one may be any Sunday of its year.
test "odd Easters and rules are refused or settled, and never panic" (
  era: Era,
  months: [time.Month; 3],
  is_late: Bool,
  gaps: [Gap; 2],
  year_begins: DateRule,
  season: DateRule,
  feast: DateRule,
) {
  first_year = [0, 2026, 9997][Int(era)]
  var easter = List.filled_by(3, i => {
    from = Date { year: first_year + i, month: months[i], day: if is_late { 22 } else { 1 } }
    plus(from, 7 - from.weekday())
  })

  // Few of those are 50 to 55 weeks apart, so the middle one is also tried with neighbors that are.
  if each(false, true) {
    easter = [-gaps[0], 0, gaps[1]].filter_map(weeks => easter[1].plus_days(7 * weeks))
    if easter.map(date => date.year - first_year) != [0, 1, 2] { return }
  }

  is_spaced = [1, 2].all(i => time.days_between(easter[i - 1], easter[i]) is 350..=385)
  var tradition = small_tradition([("A", "{feast}", "great"), ("B", "{feast}", "great")])
  tradition.easter = easter
  tradition.year_begins = year_begins
  tradition.seasons[1].begins = season
  calendar = Calendar(tradition) catch problem {
    if is_spaced {
      expect problem is :year_needs_one_easter(_, _) | :first_season_unknown(_)
    } else {
      expect problem is :easters_are_misspaced(_, _)
    }

    return
  }

  expect is_spaced
  days = calendar.year(first_year + 1)
  expect days.any(day => day.date == easter[1])
  for day in days {
    is_its_date = day.principal.name == "A"
    expect is_its_date == feast.dates(easter).has(day.date)
    expect is_its_date == sheet.daily(day).contains("B (great) gives way to A")
  }
}
