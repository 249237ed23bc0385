import ./calendar { Calendar }
import ./date_rule { MonthDay }
import ./samples { Church, SampleYear, on, plus, rule, small_tradition, with_seasons }

test "a church year runs from its beginning, through its Easter" {
  (begins, first, last) = each(
    ("January 1", "2027-01-01", "2027-12-31"),
    ("September 1", "2026-09-01", "2027-08-31"),
    ("4th Sunday before December 25", "2026-11-29", "2027-11-27"),
    ("Easter", "2027-03-28", "2028-04-15"),
  )
  year = Calendar(Tradition { ..small_tradition(), year_begins: rule(begins) }).year(2027)
  expect year.map(day => day.date) == on(first).through(on(last))
}

test "a year with no Easter or with two is refused" {
  expect Calendar(Tradition {
    ..small_tradition(),
    year_begins: rule("April 1"),
  }) fails :year_needs_one_easter(_, _)
}

test "a year isn't guessed without the Easters on both sides" {
  calendar = Calendar(small_tradition())
  covered = Span { first: on("2027-01-01"), last: on("2028-12-31") }
  expect calendar.covered == covered
  expect calendar.year(each(2026, 2029, Int.max_value())) fails NotCovered { .. }
  expect calendar.day(on(each("2026-12-31", "2029-01-01"))) fails NotCovered { .. }
}

test "a year isn't guessed if its first season depends on an Easter that wasn't given" {
  // Which of these began last in 2025 depends on whether Easter was before March 23.
  rules = ["June 29", "14th Sunday after Easter"].map(rule)
  easters = small_tradition().easter
  expect Calendar(with_seasons(rules, "May 1", easters[..3])) fails :first_season_unknown(_)

  calendar = Calendar(with_seasons(rules, "May 1", easters))
  expect calendar.covered == Span { first: on("2027-05-01"), last: on("2028-04-30") }
  expect calendar.year(2027) fails NotCovered { .. }

  earlier = Calendar(with_seasons(rules, "May 1", easters + [on("2025-04-20")]))
  expect earlier.day(on("2026-05-01")).season == "14th Sunday after Easter"
}

test "a year isn't guessed if only the Easter before the first can say whether a season began" {
  rules = ["May 10", "57 days after Easter"].map(rule)
  var tradition = with_seasons(rules, "May 1", small_tradition().easter)
  expect Calendar(tradition).day(on("2026-05-01")).season == "57 days after Easter"

  // In 2025 it would have begun on June 16.
  tradition.seasons[1].begins_by = MonthDay { month: 6, day: 10 }
  expect Calendar(tradition).covered.first == on("2027-05-01")

  tradition.easter.push(on("2025-04-20"))
  expect Calendar(tradition).day(on("2026-05-01")).season == "May 10"
}

// Why a calendar refuses a request, or none if it answers.
fn refusal(tradition: Tradition, ask: fn(Calendar) fails NotCovered) -> Text? {
  calendar = Calendar(tradition) catch problem { return "{problem}" }
  ask(calendar) catch outside { return "{outside}" }
  none
}

type NearEaster = Int where 75 <= it <= 110

test "a refusal asks for the Easter that's really missing" (
  church: Church,
  year: SampleYear,
  days_after_easter: NearEaster,
) {
  // These seasons may begin in either order, so the first year's is often unknown.
  rules = ["June 29", "{days_after_easter} days after Easter"].map(rule)
  count = each(3, 4)
  tradition = with_seasons(rules, "June 1", List.filled_by(count, i => church.easter(year + i)))
  first = Date { year, month: 6, day: 1 }
  june_29 = Date { year: year - 1, month: 6, day: 29 }
  movable = plus(church.easter(year), days_after_easter)
  is_unknown = plus(movable, -55 * 7) < june_29 <= plus(movable, -50 * 7)
  reason =
    "the season of {first} depends on the Easter before the first that's given: give that one too"
  if is_unknown and count == 3 {
    expect refusal(tradition, _ => {}) == reason
    return
  }

  for asked in year..=year + count {
    begins = Date { year: asked - 1, month: 6, day: 1 }
    ends = Date { year: asked, month: 5, day: 31 }
    refusals = [
      refusal(tradition, calendar => _ = calendar.year(asked)),
      refusal(tradition, calendar => _ = calendar.day(begins)),
      refusal(tradition, calendar => _ = calendar.day(ends)),
      refusal(tradition, calendar => _ = calendar.days(Span { first: begins, last: ends })),
    ]
    has_its_easters = year < asked < year + count - 1
    for told in refusals {
      if not has_its_easters {
        expect told is some(text)
          and text.ends_with("its own Easter, the one before and the one after")
      } else if is_unknown and asked == year + 1 {
        expect told == reason
      } else {
        expect told is none
      }
    }
  }

  // Doing as she's told is enough.
  earlier = Tradition { ..tradition, easter: tradition.easter + [church.easter(year - 1)] }
  expect refusal(earlier, calendar => _ = calendar.year(year + 1)) is none
}
