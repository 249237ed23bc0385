// Tests what the circle relies on, with lists that people keep leaving and coming back to.
import time { Date }
import ./calendar { Calendar, Day, Leaving, Span }
import ./explain
import ./intention { Intention }
import ./samples { on, plus, small_tradition, undated }
import ./tradition { Intentions, Tradition }

const july_5 = on("2027-07-05")

type Few = Int where 0 <= it <= 3

data DrawnEntry { name: Few, gap: Few, length: Few, is_open_ended: Bool, position: u8 }

// Each name's periods follow one another closely, from just before `begin`, anywhere in the cycle.
fn crowded_list(drawn: [DrawnEntry]) -> Intentions {
  var free_from = [plus(july_5, -2); 4], entries = List<(u8, Intention)>()
  for i, entry in drawn {
    from = plus(free_from[entry.name], [0, 0, 1, 3][entry.gap])
    until = plus(from, [0, 1, 2, 5][entry.length])
    free_from[entry.name] = plus(until, 1)

    var intention = Intention { name: "{entry.name}", from, until }
    if entry.is_open_ended {
      if drawn[..i].all(other => other.name != entry.name) { intention.from = none }
      if drawn[i + 1..].all(other => other.name != entry.name) { intention.until = none }
    }

    entries.push((entry.position, intention))
  }

  Intentions { begin: july_5, cycle: entries.sorted_by(entry => entry.0).map(entry => entry.1) }
}

// The days from `begin` to the end of September.
fn days_of(intentions: Intentions) -> List<Day> {
  tradition = Tradition { ..small_tradition(), intentions }
  Calendar(tradition).days(Span { first: intentions.begin, last: on("2027-09-30") })
}

data Offer { date: Date, name: Text }

fn offers_of(intentions: Intentions) -> List<Offer> {
  days_of(intentions).filter_map(day => {
    :offered(name) = try day.prayer else return none
    some(Offer { date: day.date, name })
  })
}

test "none repeats before another who could have had any of those turns" (drawn: [DrawnEntry; 12]) {
  intentions = crowded_list(drawn)
  offers = offers_of(intentions)
  for again, repeat in offers {
    first = offers[..again].find_last_where(offer => offer.name == repeat.name) else continue
    round = offers[first..again + 1]
    for name, entries in intentions.cycle.group_by(entry => entry.name) {
      if round.all(offer => entries.any(entry => entry.period().has(offer.date))) {
        expect round.any(offer => offer.name == name)
      }
    }
  }
}

fn is_earliest(entry: Intention, cycle: [Intention]) -> Bool {
  from = entry.from else return true
  not cycle.any(other => other.name == entry.name and other.until is some(until) and until < from)
}

test "where a name is listed again makes no difference to any turn" (drawn: [DrawnEntry; 12]) {
  intentions = crowded_list(drawn)
  cycle = intentions.cycle.sorted_by(entry => not is_earliest(entry, intentions.cycle))
  expect days_of(Intentions { ..intentions, cycle }).map(day => day.prayer)
    == days_of(intentions).map(day => day.prayer)
}

// Follows README.md's steps for moving `begin`.
fn begun_again(intentions: Intentions, begin: Date) -> Intentions {
  cycle = intentions.cycle
  last = offers_of(intentions).last_where(offer => offer.date < begin)
    else return Intentions { begin, cycle }
  place = cycle.find_where(entry => entry.name == last.name and is_earliest(entry, cycle))
    else panic("each name has an earliest entry")
  Intentions { begin, cycle: cycle[place + 1..] + cycle[..place + 1] }
}

test "beginning again repeats nobody, though someone has come back" {
  var cycle = undated(["The sick", "Anna", "Peace", "Children", "Prisoners", "Travelers", "Anna"])
  cycle[1].until = on("2027-07-06")
  cycle[6].from = on("2027-07-08")
  (begin, round) = each(
    ("2027-09-03", "Prisoners, Travelers, The sick, Anna, Peace, Children"),
    ("2027-09-07", "Anna, Peace, Children, Prisoners, Travelers, The sick"),
  )
  again = begun_again(Intentions { begin: july_5, cycle }, on(begin))
  expect offers_of(again)[..6].map(offer => offer.name).join(", ") == round
}

test "beginning again on a Sunday doesn't cost a newcomer her only turn" {
  var cycle = undated(["The sick", "Peace", "Anna", "Children", "Travelers"])
  cycle[2].from = on("2027-07-12")
  cycle[2].until = on("2027-07-14")
  again = begun_again(Intentions { begin: july_5, cycle }, on("2027-07-11"))
  expect offers_of(again)[0] == Offer { date: on("2027-07-12"), name: "Anna" }
}

type Soon = Int where 0 <= it <= 15

test "beginning again on any day changes no turn or wait from that day on" (
  drawn: [DrawnEntry; 12],
  days_later: Soon,
) {
  intentions = crowded_list(drawn)
  again = begun_again(intentions, plus(july_5, days_later))
  expect days_of(again).map(day => day.prayer)
    == days_of(intentions)[days_later..].map(day => day.prayer)
}

test "nobody who had a turn is said to leave without one, even after beginning again" (
  drawn: [DrawnEntry; 12],
  days_later: Soon,
) {
  intentions = crowded_list(drawn)
  offers = offers_of(intentions)
  for day in days_of(begun_again(intentions, plus(july_5, days_later))) {
    for entry in intentions.cycle.filter(entry => entry.until == day.date) {
      if offers.any(offer => offer.name == entry.name and entry.period().has(offer.date)) {
        expect explain.moves(day).has("\"{entry.name}\" leaves the list after today.")
        expect not day.list_changes.leaving.has(Leaving {
          intention: entry.name,
          had_a_turn: false,
        })
      }
    }
  }
}
