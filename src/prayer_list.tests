import ./calendar { Calendar }
import ./samples { Soon, offers_in, on, plus, praying_for, small_tradition, undated }
import ./tradition { Feast, Tradition }

const abc = ["a", "b", "c"]

test "intentions wait over feasts and Sundays, and carry on into the new year" {
  feasts = [("A", "December 31", "feast"), ("B", "January 1", "memorial")]
  calendar = Calendar(praying_for(abc, "2027-12-30", feasts))
  days = calendar.days(Span { first: on("2027-12-29"), last: on("2028-01-04") })
  expect days.map(day => day.prayer) == [
    none,
    :offered("a"),
    :waits("b", on("2028-01-01")),
    :offered("b"),
    :waits("c", on("2028-01-03")),
    :offered("c"),
    :offered("a"),
  ]
}

test "intentions can't be counted from before the calendar" {
  expect Calendar(praying_for(abc, "2026-12-31")) fails :intentions_begin_too_early(_)
  expect Calendar(praying_for(abc, "9999-12-31")).day(on("2027-01-01")).prayer is none
}

test "intentions that have no ordinary day aren't silently dropped" {
  var tradition = praying_for(abc, "2027-01-01")
  tradition.ranks[4].is_ordinary = false
  expect Calendar(tradition).day(on("2027-01-01")).prayer == :waits("a", none)

  tradition.ranks[3].is_ordinary = false
  expect Calendar(tradition) fails :no_ordinary_rank
}

test "an edit repeats an intention, unless the cycle is begun again as README.md says" {
  today = on("2027-06-04")
  before = Calendar(praying_for(abc, "2027-06-01"))
  expect before.day(plus(today, -1)).prayer == :offered("c")

  var edited = praying_for(abc, "2027-06-01", [("A", "June 2", "feast")])
  expect Calendar(edited).day(today).prayer == :offered("c")

  edited.intentions = Intentions { begin: today, cycle: undated(abc) }
  month = Span { first: today, last: plus(today, 30) }
  expect Calendar(edited).days(month) == before.days(month)
}

test "adding or ending an intention from a date changes no earlier turn" (
  stays: [(Soon?, Soon?); 4],
  entry: u8,
  days_later: Soon,
) {
  begin = on("2027-12-24")
  var cycle = List.filled_by(4, i => {
    (delay, length) = stays[i]
    from = delay.map(days => plus(begin, days - 2))
    Intention { name: "{i}", from, until: length.map(days => plus(from else begin, days)) }
  })

  feasts = [("A", "December 26", "feast"), ("B", "January 1", "great")]
  before = Tradition { ..small_tradition(feasts), intentions: Intentions { begin, cycle } }
  last = plus(begin, days_later)
  if each(true, false) {
    cycle.insert(entry % 5, Intention { name: "Anna", from: plus(last, 1) })
  } else {
    edit ended = cycle[entry % 4]
    if not ended.period().has(last) { return }
    ended.until = last
  }

  earlier = Span { first: begin, last }
  after = Tradition { ..before, intentions: Intentions { begin, cycle } }
  expect offers_in(Calendar(after).days(earlier)) == offers_in(Calendar(before).days(earlier))
}

test "bringing someone back changes no earlier turn, and gives nobody a turn too soon" {
  (begin, last) =
    (on("2027-06-01"), on(each("2027-06-01", "2027-06-04", "2027-06-05", "2027-06-07")))
  var cycle = undated(["Anna", "The sick", "Peace"])
  cycle[0].until = last
  before = Tradition { ..small_tradition(), intentions: Intentions { begin, cycle } }
  cycle.insert(each(0..4), Intention { name: "Anna", from: plus(last, 1) })
  after = Tradition { ..before, intentions: Intentions { begin, cycle } }
  earlier = Span { first: begin, last }
  expect offers_in(Calendar(after).days(earlier)) == offers_in(Calendar(before).days(earlier))

  // She's never off the list, so wherever she's put, only one order is fair.
  june = Span { first: begin, last: on("2027-06-30") }
  for i, offer in offers_in(Calendar(after).days(june)) {
    expect offer.name == ["Anna", "The sick", "Peace"][i % 3]
  }
}

test "a new feast can change an earlier wait or eve, and a turn if it's transferred earlier" {
  (saturday, sunday, monday) = (on("2027-06-05"), on("2027-06-06"), on("2027-06-07"))
  var tradition = praying_for(abc, "2027-06-04")
  was = Calendar(tradition).day(sunday)
  expect was.prayer == :waits("c", monday) and not was.evening.reason.is_eve

  visit = Feast { name: "A", date: :once(monday), rank: "great" }
  tradition.feasts.push(visit)
  now = Calendar(tradition).day(sunday)
  expect now.prayer == :waits("c", plus(monday, 1)) and now.evening.reason.is_eve
  expect Calendar(tradition).day(saturday).prayer == :offered("b")

  tradition.feasts.push(Feast {
    ..visit,
    name: "B",
    rank: "feast",
    on_collision: :transfer_earlier,
  })

  expect Calendar(tradition).day(saturday).prayer == :waits("b", plus(monday, 1))
}
