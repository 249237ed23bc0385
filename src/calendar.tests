import ./date_rule { DateRule, MonthDay }
import ./samples {
  Church, SampleYear, Soon, counted_date, offers_in, on, plus, praying_for, rule, small_tradition,
  undated, with_seasons,
}
import ./sheet

fn Day.outcomes(self) -> List<(Text, Outcome)> {
  @yielded.map(other => (other.observance.name, other.outcome))
}

test "a transfer and an eve cross the new year" {
  calendar =
    Calendar(small_tradition([("A", "December 31", "great"), ("B", "December 31", "great")]))
  expect calendar.day(on("2027-12-31")).outcomes()[0] == ("B", :transferred(on("2028-01-01")))

  first = calendar.day(on("2027-01-01"))
  expect first.principal.name == "B"
  expect first.arrival is some(arrival)
    and arrival.from == on("2026-12-31")
    and arrival.gave_way_to.name == "A"

  last = calendar.day(on("2028-12-31"))
  expect last.evening.tomorrow.name == "B" and last.evening.reason == :tie_goes_to_today
}

const abc = ["a", "b", "c"]

test "intentions wait over feasts and Sundays, and carry on into the new year" {
  feasts = [("A", "December 31", "feast"), ("B", "January 1", "memorial")]
  calendar = Calendar(praying_for(abc, "2027-12-30", feasts))
  days = calendar.days(Span { first: on("2027-12-29"), last: on("2028-01-04") })
  expect days.map(day => day.prayer) == [
    none,
    :offered("a"),
    :waits("b", on("2028-01-01")),
    :offered("b"),
    :waits("c", on("2028-01-03")),
    :offered("c"),
    :offered("a"),
  ]
}

test "an edit repeats an intention, unless the cycle is begun again as README.md says" {
  today = on("2027-06-04")
  before = Calendar(praying_for(abc, "2027-06-01"))
  expect before.day(plus(today, -1)).prayer == :offered("c")

  var edited = praying_for(abc, "2027-06-01", [("A", "June 2", "feast")])
  expect Calendar(edited).day(today).prayer == :offered("c")

  edited.intentions = Intentions { begin: today, cycle: undated(abc) }
  month = Span { first: today, last: plus(today, 30) }
  expect Calendar(edited).days(month) == before.days(month)
}

test "adding or ending an intention from a date changes no earlier turn" (
  stays: [(Soon?, Soon?); 4],
  entry: u8,
  days_later: Soon,
) {
  begin = on("2027-12-24")
  var cycle = List.filled_by(4, i => {
    (delay, length) = stays[i]
    from = delay.map(days => plus(begin, days - 2))
    Intention { name: "{i}", from, until: length.map(days => plus(from else begin, days)) }
  })

  feasts = [("A", "December 26", "feast"), ("B", "January 1", "great")]
  before = Tradition { ..small_tradition(feasts), intentions: Intentions { begin, cycle } }
  last = plus(begin, days_later)
  if each(true, false) {
    cycle.insert(entry % 5, Intention { name: "Anna", from: plus(last, 1) })
  } else {
    edit ended = cycle[entry % 4]
    if not ended.period().has(last) { return }
    ended.until = last
  }

  earlier = Span { first: begin, last }
  after = Tradition { ..before, intentions: Intentions { begin, cycle } }
  expect offers_in(Calendar(after).days(earlier)) == offers_in(Calendar(before).days(earlier))
}

test "bringing someone back changes no earlier turn, and gives nobody a turn too soon" {
  (begin, last) =
    (on("2027-06-01"), on(each("2027-06-01", "2027-06-04", "2027-06-05", "2027-06-07")))
  var cycle = undated(["Anna", "The sick", "Peace"])
  cycle[0].until = last
  before = Tradition { ..small_tradition(), intentions: Intentions { begin, cycle } }
  cycle.insert(each(0..4), Intention { name: "Anna", from: plus(last, 1) })
  after = Tradition { ..before, intentions: Intentions { begin, cycle } }
  earlier = Span { first: begin, last }
  expect offers_in(Calendar(after).days(earlier)) == offers_in(Calendar(before).days(earlier))

  // She's never off the list, so wherever she's put, only one order is fair.
  june = Span { first: begin, last: on("2027-06-30") }
  for i, offer in offers_in(Calendar(after).days(june)) {
    expect offer.name == ["Anna", "The sick", "Peace"][i % 3]
  }
}

test "a new feast can change an earlier wait or eve, and a turn if it's transferred earlier" {
  (saturday, sunday, monday) = (on("2027-06-05"), on("2027-06-06"), on("2027-06-07"))
  var tradition = praying_for(abc, "2027-06-04")
  was = Calendar(tradition).day(sunday)
  expect was.prayer == :waits("c", monday) and not was.evening.reason.is_eve

  visit = Feast { name: "A", date: :once(monday), rank: "great" }
  tradition.feasts.push(visit)
  now = Calendar(tradition).day(sunday)
  expect now.prayer == :waits("c", plus(monday, 1)) and now.evening.reason.is_eve
  expect Calendar(tradition).day(saturday).prayer == :offered("b")

  tradition.feasts.push(Feast {
    ..visit,
    name: "B",
    rank: "feast",
    on_collision: :transfer_earlier,
  })

  expect Calendar(tradition).day(saturday).prayer == :waits("b", plus(monday, 1))
}

test "intentions can't be counted from before the calendar" {
  expect Calendar(praying_for(abc, "2026-12-31")) fails :intentions_begin_too_early(_)
  expect Calendar(praying_for(abc, "9999-12-31")).day(on("2027-01-01")).prayer is none
}

test "intentions that have no ordinary day aren't silently dropped" {
  var tradition = praying_for(abc, "2027-01-01")
  tradition.ranks[4].is_ordinary = false
  expect Calendar(tradition).day(on("2027-01-01")).prayer == :waits("a", none)

  tradition.ranks[3].is_ordinary = false
  expect Calendar(tradition) fails :no_ordinary_rank
}

const western: [u8] = embed "../examples/western.json"

// These are the dates on which the Roman calendar kept these feasts.
test "the example repeats transfers that really happened" {
  var tradition = Tradition.from_json(western)
  tradition.easter += ["2021-04-04", "2022-04-17", "2023-04-09", "2024-03-31", "2025-04-20"].map(on)
  calendar = Calendar(tradition)
  expect calendar.day(on("2022-06-23")).principal.name == "The Birth of John the Baptist"
  expect calendar.day(on("2022-06-24")).principal.name == "The Sacred Heart"
  expect calendar.day(on("2023-03-20")).principal.name == "St Joseph"
  expect calendar.day(on("2024-04-08")).principal.name == "The Annunciation"
  expect calendar.day(on("2024-12-09")).principal.name == "The Immaculate Conception"
}

test "adding Anna to the example from June 1 leaves each earlier turn alone" {
  tradition = Tradition.from_json(western)
  var edited = copy tradition
  edit intentions = edited.intentions else panic("the example has intentions")
  intentions.cycle.insert(each(0..8), Intention { name: "Anna", from: on("2027-06-01") })

  earlier = Span { first: on("2026-11-29"), last: on("2027-05-31") }
  expect offers_in(Calendar(tradition).days(earlier)).size == 129
  expect offers_in(Calendar(edited).days(earlier)) == offers_in(Calendar(tradition).days(earlier))

  june = Span { first: on("2027-06-01"), last: on("2027-06-30") }
  expect Set.of(offers_in(Calendar(edited).days(june))[..8].map(offer => offer.name)).size == 8
}

test "each of the example's feasts is accounted for once in each year" {
  tradition = Tradition.from_json(western)
  days = Calendar(tradition).year(each(2027..2036))
  fallen = days.filter(day => day.arrival is none).map(day => day.principal.name)
    + days.flat_map(day => day.yielded.map(other => other.observance.name))
  for feast in tradition.feasts {
    // Advent begins on either side of St Andrew's day, so a church year may hold two, or none.
    expected = if feast.name == "St Andrew" {
      days.count(day => day.date.month == 11 and day.date.day == 30)
    } else {
      1
    }

    expect fallen.count(name => name == feast.name) == expected
  }
}

test "giving more Easters doesn't change the example's year" {
  tradition = Tradition.from_json(western)
  fewer = Tradition { ..tradition, easter: tradition.easter[..3] }
  more = Tradition { ..tradition, easter: tradition.easter + [on("2025-04-20")] }
  expect Calendar(fewer).year(2027) == Calendar(more).year(2027)
}

// These are the first years that a date can have, ordinary ones and the last.
type Era = first | modern | last

type Gap = Int where 50 <= it <= 55

// Easters aren't checked against any way of computing them, so one may be any Sunday of its year.
test "odd Easters and rules are refused or settled, and never panic" (
  era: Era,
  months: [time.Month; 3],
  is_late: Bool,
  gaps: [Gap; 2],
  year_begins: DateRule,
  season: DateRule,
  feast: DateRule,
) {
  first_year = [0, 2026, 9997][Int(era)]
  var easter = List.filled_by(3, i => {
    from = Date { year: first_year + i, month: months[i], day: if is_late { 22 } else { 1 } }
    plus(from, 7 - from.weekday())
  })

  // Few of those are 50 to 55 weeks apart, so the middle one is also tried with neighbors that are.
  if each(false, true) {
    easter = [-gaps[0], 0, gaps[1]].filter_map(weeks => easter[1].plus_days(7 * weeks))
    if easter.map(date => date.year - first_year) != [0, 1, 2] { return }
  }

  is_spaced = [1, 2].all(i => time.days_between(easter[i - 1], easter[i]) is 350..=385)
  var tradition = small_tradition([("A", "{feast}", "great"), ("B", "{feast}", "great")])
  tradition.easter = easter
  tradition.year_begins = year_begins
  tradition.seasons[1].begins = season
  calendar = Calendar(tradition) catch problem {
    if is_spaced {
      expect problem is :year_needs_one_easter(_, _) | :first_season_unknown(_)
    } else {
      expect problem is :easters_are_misspaced(_, _)
    }

    return
  }

  expect is_spaced
  days = calendar.year(first_year + 1)
  expect days.any(day => day.date == easter[1])
  for day in days {
    is_its_date = day.principal.name == "A"
    expect is_its_date == feast.dates(easter).has(day.date)
    expect is_its_date == sheet.daily(day).contains("B (great) gives way to A")
  }
}
