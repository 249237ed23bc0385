// Tests what the circle relies on, with lists that people keep leaving and coming back to.
import time { Date }
import ./calendar { Calendar }
import ./day { Day, Leaving }
import ./explain
import ./intention { Intention }
import ./samples {
  DrawnEntry, Offer, Soon, crowded_cycle, offers_in, on, plus, small_tradition, undated,
}
import ./span { Span }
import ./tradition { Intentions, Tradition }

const july_5 = on("2027-07-05")

// The periods start just before `begin`. A name's earliest may have no `from`, and its latest no
// `until`.
fn intentions_of(drawn: [DrawnEntry]) -> Intentions {
  cycle = crowded_cycle(drawn, lengths: [0, 1, 2, 5]).map(crowded => {
    is_open = crowded.drawn.is_open_ended
    Intention {
      name: "{crowded.drawn.name}",
      from: if is_open and crowded.is_earliest {
        none
      } else {
        plus(july_5, crowded.stay.first - 2)
      },
      until: if is_open and crowded.is_latest { none } else { plus(july_5, crowded.stay.last - 2) },
    }
  })

  Intentions { begin: july_5, cycle }
}

// The days from `begin` to the end of September.
fn days_of(intentions: Intentions) -> List<Day> {
  tradition = Tradition { ..small_tradition(), intentions }
  Calendar(tradition).days(Span { first: intentions.begin, last: on("2027-09-30") })
}

test "none repeats before another who could have had any of those turns" (drawn: [DrawnEntry; 12]) {
  intentions = intentions_of(drawn)
  offers = offers_in(days_of(intentions))
  for again, repeat in offers {
    first = offers[..again].find_last_where(offer => offer.name == repeat.name) else continue
    round = offers[first..again + 1]
    for name, namesakes in intentions.cycle.group_by(intention => intention.name) {
      if round.all(offer => namesakes.any(intention => intention.period().has(offer.date))) {
        expect round.any(offer => offer.name == name)
      }
    }
  }
}

fn is_earliest(intention: Intention, cycle: [Intention]) -> Bool {
  from = intention.from else return true
  not cycle.any(
    other => other.name == intention.name and other.until is some(until) and until < from
  )
}

test "where a name is listed again makes no difference to any turn" (drawn: [DrawnEntry; 12]) {
  intentions = intentions_of(drawn)
  cycle = intentions.cycle.sorted_by(intention => not is_earliest(intention, intentions.cycle))
  expect days_of(Intentions { ..intentions, cycle }).map(day => day.prayer)
    == days_of(intentions).map(day => day.prayer)
}

// Follows README.md's steps for moving `begin`.
fn begun_again(intentions: Intentions, begin: Date) -> Intentions {
  cycle = intentions.cycle
  last = offers_in(days_of(intentions)).last_where(offer => offer.date < begin)
    else return Intentions { begin, cycle }
  place = cycle.find_where(
    intention => intention.name == last.name and is_earliest(intention, cycle)
  ) else panic("each name has an earliest intention")
  Intentions { begin, cycle: cycle[place + 1..] + cycle[..place + 1] }
}

test "beginning again repeats nobody, though someone has come back" {
  var cycle = undated(["The sick", "Anna", "Peace", "Children", "Prisoners", "Travelers", "Anna"])
  cycle[1].until = on("2027-07-06")
  cycle[6].from = on("2027-07-08")
  (begin, round) = each(
    ("2027-09-03", "Prisoners, Travelers, The sick, Anna, Peace, Children"),
    ("2027-09-07", "Anna, Peace, Children, Prisoners, Travelers, The sick"),
  )
  again = begun_again(Intentions { begin: july_5, cycle }, on(begin))
  expect offers_in(days_of(again))[..6].map(offer => offer.name).join(", ") == round
}

test "beginning again on a Sunday doesn't cost a newcomer her only turn" {
  var cycle = undated(["The sick", "Peace", "Anna", "Children", "Travelers"])
  cycle[2].from = on("2027-07-12")
  cycle[2].until = on("2027-07-14")
  again = begun_again(Intentions { begin: july_5, cycle }, on("2027-07-11"))
  expect offers_in(days_of(again))[0] == Offer { date: on("2027-07-12"), name: "Anna" }
}

test "beginning again on any day changes no turn or wait from that day on" (
  drawn: [DrawnEntry; 12],
  days_later: Soon,
) {
  intentions = intentions_of(drawn)
  again = begun_again(intentions, plus(july_5, days_later))
  expect days_of(again).map(day => day.prayer)
    == days_of(intentions)[days_later..].map(day => day.prayer)
}

test "nobody who had a turn is said to leave without one, even after beginning again" (
  drawn: [DrawnEntry; 12],
  days_later: Soon,
) {
  intentions = intentions_of(drawn)
  offers = offers_in(days_of(intentions))
  for day in days_of(begun_again(intentions, plus(july_5, days_later))) {
    for intention in intentions.cycle.filter(intention => intention.until == day.date) {
      if offers.any(offer => offer.name == intention.name and intention.period().has(offer.date)) {
        expect explain.moves(day).has("\"{intention.name}\" leaves the list after today.")
        expect not day.list_changes.leaving.has(Leaving {
          intention: intention.name,
          had_a_turn: false,
        })
      }
    }
  }
}
