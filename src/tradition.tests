import ./samples {
  Church, SampleYear, counted_date, on, plus, praying_for, problem_of, rule, small_tradition,
  undated,
}

fn check_with_easters(dates: [Str]) {
  Tradition { ..small_tradition(), easter: dates.map(on) }.check()
}

test "Easters are Sundays of years in a row, in any order" {
  check_with_easters(["2028-04-16", "2026-04-05", "2027-03-28"])
  expect check_with_easters([]) fails :too_few_easters
  expect check_with_easters(["2026-04-05", "2027-03-28"]) fails :too_few_easters
  expect check_with_easters(["2026-04-05", "2027-03-29", "2028-04-16"]) fails :easter_is_not_sunday(
    _
  )
  expect check_with_easters([
    "2026-04-05",
    "2027-03-28",
    each("2027-05-02", "2029-04-01"),
  ]) fails :easters_are_not_yearly(_, _)
}

test "real Easters are never refused" {
  church = each(Church.all)
  Tradition {
    ..small_tradition(),
    easter: List.filled_by(10_000, year => church.easter(year)),
  }.check()
}

type Gap = Int where 48 <= it <= 57

test "Easters are refused for the earliest pair that isn't 50 to 55 weeks apart" (
  year: SampleYear,
  gaps: [Gap; 3],
) {
  var easters: List<Date> = [Church.eastern.easter(year)]
  for i, weeks in gaps { easters.push(plus(easters[i], 7 * weeks)) }

  tradition = Tradition { ..small_tradition(), easter: easters.reversed() }
  wrong = gaps.find_where(weeks => weeks is not 50..=55)
  tradition.check() catch problem {
    expect wrong is some(i) and problem == :easters_are_misspaced(easters[i], easters[i + 1])
    return
  }

  expect wrong is none
}

test "an Easter that isn't a Sunday, or a missing year, is named before an earlier gap" {
  mistyped: List<Str> = ["2026-04-05", "2027-02-28", "2028-04-16"]
  expect check_with_easters(mistyped + ["2029-04-02"]) fails :easter_is_not_sunday(_)
  expect check_with_easters(mistyped + ["2030-04-21"]) fails :easters_are_not_yearly(_, _)
}

test "there has to be a season" {
  expect Tradition { ..small_tradition(), seasons: [] }.check() fails :no_seasons
}

test "a rank is listed once" {
  var tradition = small_tradition()
  tradition.ranks.push(Rank { name: "sunday", on_collision: :omit })
  expect tradition.check() fails :repeated_rank("sunday")
}

test "an intention is listed once, however it's capitalized" {
  praying_for(["The sick", "Peace"]).check()
  expect praying_for([]).check() fails :no_intentions
  expect praying_for(["Émile", "Peace", " émile"]).check() fails :repeated_intention(" émile")
}

// Rows with the same number are ways to write one name, or one date.
table Spelling | written: Str | number: Int {
  plain        | "Émile"      | 0
  loose        | " éMILE "    | 0
  unaccented   | "Emile"      | 1
}

table Wording         | written: Str               | number: Int {
  month_first         | "October 18"               | 0
  day_first           | "18 october"               | 0
  sunday_before       | "Sunday before Easter"     | 1
  first_sunday_before | "1st Sunday before Easter" | 1
  week_before         | "7 days before Easter"     | 2
  this_year           | "2027-10-18"               | 3
  next_year           | "2028-10-18"               | 4
}

data Listing { name: Spelling, date: Wording, is_great: Bool }

test "feasts are refused just when two share a name and a date" (listings: [Listing; 4]) {
  tradition = small_tradition(listings.map(listing => {
    (listing.name.written, listing.date.written, if listing.is_great { "great" } else { "feast" })
  }))

  feasts = listings.map(listing => (listing.name.number, listing.date.number))
  on_a_yearly_date = listings.find_where(listing => {
    listing.date is :this_year | :next_year
      and feasts.has((listing.name.number, Wording.month_first.number))
  })

  repeat = [1, 2, 3].first_where(i => feasts[..i].has(feasts[i])) else on_a_yearly_date
  tradition.check() catch problem {
    expect repeat is some(i) and problem == :repeated_feast(listings[i].name.written)
    return
  }

  expect repeat is none
}

type NearEasters = Int where 2025 <= it <= 2030
type Slip = Int where -1 <= it <= 1

// A date that's at most a day from one of a yearly feast's.
data NearDate { year: NearEasters, slip: Slip }

fn NearDate.of(self, yearly: DateRule) -> Date {
  plus(counted_date(yearly, :western, @year), @slip)
}

test "a full date is refused just when a yearly feast of that name falls on it" (
  drawn: DateRule,
  ends: (NearDate?, NearDate?),
  listings: [(Spelling, NearDate); 4],
  position: u8,
) {
  written = each(drawn, rule("February 29"), rule("Sunday after December 29"))
  (from, until) = (ends.0.map(near => near.of(written)), ends.1.map(near => near.of(written)))
  yearly = Feast { name: "Émile", date: :yearly(written), rank: "feast", from, until }
  if yearly.period().ends_before_it_begins() { return }

  // Two with one name and one full date are refused anyway, as the test above shows.
  singles = listings
    .group_by(((name, near)) => (name.number, near.of(written)))
    .values()
    .map(same => same[0])
  var tradition = small_tradition()
  tradition.feasts = singles.map(((name, near)) => {
    Feast { name: name.written, date: :once(near.of(written)), rank: "great" }
  })

  tradition.feasts.insert(Int(position) % (singles.size + 1), yearly)
  repeat = singles.first_where(((name, near)) => {
    name.number == 0
      and near.slip == 0
      and near.of(written).year is 2026..=2029
      and (written.anchor is :fixed(_) or near.year is 2026..=2029)
      and yearly.period().has(near.of(written))
  })

  tradition.check() catch problem {
    expect repeat is some((name, _)) and problem == :repeated_feast(name.written)
    return
  }

  expect repeat is none
}

test "a day that a yearly feast is transferred to isn't its date" {
  // 2026-10-18 is a Sunday.
  small_tradition([("St Luke", "October 18", "feast"), ("St Luke", "2026-10-19", "memorial")])
    .check()
}

type JuneDay = Int where 1 <= it <= 7

// June 1 stands for no `from`, and June 7 for no `until`.
fn june_period(one: JuneDay, other: JuneDay) -> Period {
  (first, last) = (min(one, other), max(one, other))
  Period {
    from: if first > 1 { on("2027-06-0{first}") } else { none },
    until: if last < 7 { on("2027-06-0{last}") } else { none },
  }
}

// The first of these periods to have a day that an earlier one took, found a day at a time.
fn first_to_share_a_day(ends: [(JuneDay, JuneDay)]) -> Size? {
  var taken = Set<Int>()
  for i, (one, other) in ends {
    for day in min(one, other)..=max(one, other) {
      if not taken.add(day) { return i }
    }
  }

  none
}

test "a feast or an intention may be listed again just when the periods share no day" (
  ends: [(JuneDay, JuneDay); 3],
) {
  var with_feasts =
    small_tradition(["chad", "Chad", "CHAD"].map(name => (name, "March 2", "feast")))
  var cycle = undated(["anna", "Anna ", "ANNA", "Peace"])
  for i, (one, other) in ends {
    Period { from, until } = june_period(one, other)
    with_feasts.feasts[i] = Feast { ..with_feasts.feasts[i], from, until }
    cycle[i] = Intention { ..cycle[i], from, until }
  }

  intentions = Intentions { begin: on("2027-01-01"), cycle }
  repeat = first_to_share_a_day(ends)
  expect problem_of(with_feasts)
    == repeat.map(i => Problem.repeated_feast(with_feasts.feasts[i].name))
  expect problem_of(Tradition { ..small_tradition(), intentions })
    == repeat.map(i => Problem.repeated_intention(cycle[i].name))
}

test "a feast follows its rank's rule unless it has its own" {
  tradition = small_tradition([("Joseph", "March 19", "Feast")])
  joseph = tradition.feasts[0]
  expect tradition.feast_observance(joseph) is Observance { level: 2, remedy: :transfer_later, .. }
  expect tradition.feast_observance(Feast { ..joseph, on_collision: :omit }).remedy == :omit
  expect tradition.feast_observance(Feast { ..joseph, rank: "double" }) fails :unknown_rank(
    "Joseph",
    "double",
  )
}

test "a season's day is never transferred" {
  tradition = small_tradition()
  eastertide = tradition.seasons[0]
  expect tradition.season_observance(eastertide, sunday)
    is Observance { name: "Sunday in Eastertide", level: 0, remedy: :mention, .. }
  expect tradition.season_observance(eastertide, 1)
    is Observance { name: "Monday in Eastertide", level: 4, remedy: :omit, .. }
  expect tradition.season_observance(
    Season { ..eastertide, weekdays: "feria" },
    1,
  ) fails :unknown_rank("Eastertide", "feria")
}

test "a mistake in the file is refused" {
  written = json.encode(small_tradition())
  expect Tradition.from_json(written) == small_tradition()

  (right, wrong) = each(
    ("has_eve", "has_evening"),
    ("Eastertide", " "),
    ("Eastertide", `a\nb`),
    ("50 days", "fifty days"),
    (":365", ":0"),
  )
  expect Tradition.from_json(written.replace(right, wrong)) fails json.Error { .. }
}

test "the dates of feasts and intentions read back" (date: FeastDate, from: Date?, until: Date?) {
  tradition = Tradition {
    ..small_tradition(),
    feasts: [Feast { name: "A", date, rank: "feast", from, until }],
    intentions: Intentions {
      begin: on("2027-01-01"),
      cycle: [Intention { name: "a", from, until }],
    },
  }

  expect Tradition.from_json(json.encode(tradition)) == tradition
}
