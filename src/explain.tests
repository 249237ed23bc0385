import ./calendar { Calendar }
import ./date_rule { DateRule }
import ./evening { EveningRule }
import ./intention { Intention }
import ./observance { Remedy, TransferDays }
import ./samples { Church, SampleYear, on, plus, praying_for, rule, small_tradition }
import ./tradition { Feast, Intentions, Season, Tradition }

fn moves_on(date: Str, tradition: Tradition) -> List<Text> {
  moves(Calendar(tradition).day(on(date)))
}

test "a quiet day needs no explanation" {
  expect moves_on("2027-06-01", small_tradition()).is_empty()
}

test "a transfer is explained at both ends" {
  var tradition = small_tradition([("A", "June 1", "great"), ("B", "June 1", "great")])
  expect moves_on("2027-06-01", tradition)[0]
    == "B (great) gives way to A, which has the same rank but is listed first, "
      + "and is transferred to the next open day, Wednesday 2 June 2027."
  expect moves_on("2027-06-02", tradition)
    == ["B is transferred from Tuesday 1 June 2027, where it gave way to A (great)."]

  tradition.feasts[1].on_collision = :transfer_earlier
  expect moves_on("2027-06-01", tradition)[0]
    .ends_with("the previous open day, Monday 31 May 2027.")
}

test "a feast that a transfer displaces is said to have given way to that transfer" {
  tradition =
    small_tradition([("A", "June 1", "great"), ("B", "June 1", "great"), ("C", "June 2", "feast")])
  expect moves_on("2027-06-03", tradition)
    == ["C is transferred from Wednesday 2 June 2027, where it gave way to B (great)."]
}

test "a feast with nowhere to go is told why" {
  tradition = small_tradition([
    ("A", "June 1", "great"),
    ("B", "June 1", "feast"),
    ("C", "June 2", "feast"),
    ("D", "June 3", "feast"),
  ])
  expect moves_on("2027-06-01", tradition)[0]
    == "B (feast) gives way to A, which ranks higher, and is omitted, since the day allows no "
      + "mentions. It can't be transferred, since no day is open in the next 2 days."
}

fn open_from(begins: DateRule) -> Season {
  Season { name: "Open", begins, sundays: "weekday", weekdays: "weekday" }
}

fn closed_from(begins: DateRule) -> Season {
  Season { name: "Closed", begins, sundays: "great", weekdays: "great" }
}

test "a feast isn't told that days after the last Easter are closed" {
  var tradition = small_tradition([("A", "March 25", "great"), ("B", "March 25", "great")])
  tradition.year_begins = rule("Easter")
  tradition.seasons = [open_from(rule("January 7")), closed_from(rule("February 2"))]
  expect moves_on("2029-03-25", tradition)[0]
    .ends_with("no day is open before the calendar ends. Give a later Easter to look further.")

  tradition.easter.push(on("2030-04-21"))
  expect moves_on("2029-03-25", tradition)[0].ends_with("next open day, Monday 7 January 2030.")
}

test "a feast isn't told that days are closed if their season depends on an earlier Easter" {
  var tradition = small_tradition([("A", "May 1", "feast")])
  tradition.year_begins = rule("May 1")
  tradition.feasts[0].on_collision = :transfer_earlier
  tradition.seasons = [
    closed_from(rule("May 1")),
    closed_from(rule("June 29")),
    open_from(rule("11th Sunday after Easter")),
  ]
  expect moves_on("2026-05-01", tradition)[0]
    .ends_with("no day is open after the calendar begins. Give an earlier Easter to look further.")

  tradition.easter.push(on("2025-04-20"))
  expect moves_on("2026-05-01", tradition)[0].ends_with("open day, Thursday 30 April 2026.")
}

type Opening = Int where 0 <= it <= 300

test "the days that a feast is told are closed really are, whatever Easters lie beyond" (
  church: Church,
  year: SampleYear,
  opening: Opening,
  drawn_limit: TransferDays,
) {
  limit = each(drawn_limit, 365)
  (remedy, step, side) =
    each((Remedy.transfer_later, 1, "next"), (Remedy.transfer_earlier, -1, "previous"))

  // Each month has a feast, and only one short season in the year is open to them.
  var tradition = small_tradition()
  tradition.easter = List.filled_by(3, i => church.easter(year + i))
  tradition.year_begins = rule(each("Easter", "Monday after Easter", "September 1", "January 1"))
  tradition.ranks[2].transfer_within_days = limit
  tradition.feasts = List.filled_by(12, i => {
    date = rule("{time.month_names[i]} 1")
    Feast { name: "Feast {i}", date: :yearly(date), rank: "feast", on_collision: remedy }
  })

  season_rule = each("after Easter", "before Easter", "after January 1")
  ends = [opening, opening + 40].map(days => rule("{days} days {season_rule}"))
  (opens, closes) = if season_rule == "before Easter" {
    (ends[1], ends[0])
  } else {
    (ends[0], ends[1])
  }

  tradition.seasons = [open_from(opens), closed_from(closes)]

  calendar = Calendar(tradition)
  wider =
    Calendar(Tradition { ..tradition, easter: List.filled_by(7, i => church.easter(year - 2 + i)) })
  for day in calendar.days(calendar.covered) {
    if not day.yielded.any(other => other.outcome is :omitted(:no_mentions_allowed)) { continue }
    sentence = moves(day)[0]
    var dates = List.filled_by(limit, i => plus(day.date, step * (i + 1)))
    if sentence.ends_with("Easter to look further.") {
      expect not dates.all(date => calendar.covered.has(date))
      dates.retain(date => calendar.covered.has(date))
    } else {
      expect sentence.ends_with("no day is open in the {side} {limit.with_noun("day", "days")}.")
    }

    expect dates.all(date => wider.day(date).principal.rank.name != "weekday")
  }
}

test "a Sunday gives way to a feast of its own rank" {
  expect moves_on("2027-06-06", small_tradition([("A", "June 6", "Sunday")])) == [
    "Sunday in Ordinary Time (Sunday) gives way to A, a feast of the same rank, "
      + "and is mentioned.",
  ]
}

test "an omitted feast or Sunday is explained, but not an omitted weekday" {
  var tradition = small_tradition([
    ("A", "June 1", "feast"),
    ("B", "June 1", "weekday"),
    ("C", "June 6", "great"),
  ])
  tradition.ranks[1].on_collision = :omit
  ending = "which ranks higher, and is omitted, as its rule says."
  expect moves_on("2027-06-01", tradition) == ["B (weekday) gives way to A, {ending}"]
  expect moves_on("2027-06-06", tradition)
    == ["Sunday in Ordinary Time (Sunday) gives way to C, {ending}"]
}

test "an eve is explained whether it's kept or not" {
  tradition = small_tradition([("A", "June 4", "great"), ("B", "June 5", "great")])
  expect moves_on("2027-06-03", tradition)
    == ["The evening goes to the eve of A (great), which ranks higher."]
  expect moves_on("2027-06-05", tradition).last()
    == "The eve of Sunday in Ordinary Time (Sunday) isn't kept, since B ranks higher."

  (evenings, ending) = each(
    (
      EveningRule.higher_or_today,
      "B (great) isn't kept, since a tie goes to the day that's ending.",
    ),
    (EveningRule.higher_or_tomorrow, "B (great), since a tie goes to the day that's coming."),
    (EveningRule.always_tomorrow, "B (great), since an eve is always kept."),
  )
  expect moves_on("2027-06-04", Tradition { ..tradition, evenings })[0].ends_with(ending)
}

test "an intention's wait is explained" {
  expect moves_on("2027-06-06", praying_for(["Peace"], "2027-06-06"))
    == [`This isn't an ordinary day, so "Peace" waits until Monday 7 June 2027.`]
}

test "when no ordinary day is left, the intention that waits is the one whose turn it is" {
  // Only the memorial makes an ordinary day, and it falls on a Sunday in 2029.
  var tradition = praying_for(["a", "b", "c"], feasts: [("A", "April 1", "memorial")])
  tradition.ranks[4].is_ordinary = false
  expect moves_on("2028-06-01", tradition)
    == [`This isn't an ordinary day, so "c" waits beyond the end of the calendar.`]
}

test "an intention only misses its turn if it leaves the list before the calendar ends" {
  (until, fate) =
    each(("2029-12-31", "misses its turn"), ("2030-01-01", "waits beyond the end of the calendar"))
  var tradition = small_tradition()
  tradition.ranks[4].is_ordinary = false
  tradition.intentions = Intentions {
    begin: on("2027-01-01"),
    cycle: [Intention { name: "a", until: on(until) }],
  }

  expect moves_on("2028-06-01", tradition) == ["This isn't an ordinary day, so \"a\" {fate}."]
}

test "a feast of February 29 is explained only in a common year" {
  tradition = small_tradition([("Cassian", "February 29", "great")])
  expect moves_on("2027-02-28", tradition)[0]
    == "Cassian falls here, since 2027 has no February 29."
  expect not moves_on(each("2028-02-28", "2028-02-29"), tradition).join(" ").contains("falls here")
}

test "in a common year, it's February 28 that has to be within a leap day feast's dates" {
  var tradition = small_tradition([("Cassian", "February 29", "great")])
  tradition.feasts[0].until = on("2027-02-28")
  expect moves_on("2027-02-28", tradition)[0].starts_with("Cassian falls here")

  tradition.feasts[0].until = on("2027-02-27")
  expect moves_on("2027-02-28", tradition).is_empty()
}

test "a single feast of February 29 has no stand-in in another year" {
  expect moves_on("2027-02-28", small_tradition([("A", "2028-02-29", "great")])).is_empty()
}
