// Helpers that several modules' tests share.
import time { Date }
import ./calendar { Calendar }
import ./date_rule { DateRule }
import ./day { Day }
import ./feast_date { FeastDate }
import ./intention { Intention }
import ./observance { Observance, Rank, Remedy }
import ./roster { Stay }
import ./tradition { Feast, Intentions, Problem, Season, Tradition }

pub fn ranked(level: Size, remedy: Remedy = :omit) -> Observance {
  rank = Rank { name: "rank {level}", on_collision: remedy }
  Observance { name: "feast {level}", rank, level, remedy }
}

pub fn on(text: Str) -> Date { Date.parse(text) else panic("a test's date is valid") }

pub fn rule(text: Str) -> DateRule { DateRule.read(text) else panic("a test's rule is valid") }

fn falling(text: Str) -> FeastDate { FeastDate.read(text) else panic("a test's date is valid") }

pub fn plus(date: Date, days: Int) -> Date {
  date.plus_days(days) else panic("a test's date is far from the years 0 and 9999")
}

pub fn undated(names: [Str]) -> List<Intention> { names.map(name => Intention { name }) }

pub type Church = western | eastern

// These years include 2100, which has no February 29.
pub type SampleYear = Int where 2000 <= it <= 2110

// The real date of Easter, by Meeus's methods.
pub fn Church.easter(self, year: Int) -> Date {
  golden = year % 19
  century = year / 100
  full_moon = match self {
    :western => {
      age = (19 * golden + century - century / 4 - (8 * century + 13) / 25 + 15) % 30
      if age == 29 or (age == 28 and golden > 10) { age - 1 } else { age }
    }
    :eastern => (19 * golden + 15) % 30 + century - century / 4 - 2
  }

  moon = plus(Date { year, month: 3, day: 21 }, full_moon)
  plus(moon, 7 - moon.weekday() % 7)
}

expect [2008, 2011, 2027, 2038, 2049].map(year => Church.western.easter(year))
  == ["2008-03-23", "2011-04-24", "2027-03-28", "2038-04-25", "2049-04-18"].map(on)

expect [2010, 2024, 2027].map(year => Church.eastern.easter(year))
  == ["2010-04-04", "2024-05-05", "2027-05-02"].map(on)

// Finds a rule's date a day at a time, with none of the library's arithmetic.
pub fn counted_date(written: DateRule, church: Church, year: Int) -> Date {
  var date = match written.anchor {
    :easter => church.easter(year)
    :fixed(fixed) => Date.of(year, fixed.month, fixed.day) else Date { year, month: 2, day: 28 }
  }

  step = if written.direction is :after { 1 } else { -1 }
  match written.distance {
    :days(days) => plus(date, step * days)
    :to_weekday(sought) => {
      var seen = if sought.counts_anchor and date.weekday() == sought.weekday { 1 } else { 0 }
      while seen < sought.nth {
        date = plus(date, step)
        if date.weekday() == sought.weekday { seen += 1 }
      }

      date
    }
  }
}

const small_json = """
  \{
    "easter": ["2026-04-05", "2027-03-28", "2028-04-16", "2029-04-01"],
    "ranks": [
      \{"name": "great", "on_collision": "transfer_later", "has_eve": true, "allows_mentions": false},
      \{"name": "Sunday", "on_collision": "mention", "has_eve": true},
      \{"name": "feast", "on_collision": "transfer_later", "transfer_within_days": 2},
      \{"name": "memorial", "on_collision": "mention", "is_ordinary": true},
      \{"name": "weekday", "on_collision": "omit", "is_ordinary": true}
    ],
    "seasons": [
      \{"name": "Eastertide", "begins": "Easter", "sundays": "great", "weekdays": "weekday"},
      \{"name": "Ordinary Time", "begins": "50 days after Easter", "sundays": "Sunday", "weekdays": "weekday"}
    ]
  }
  """

// A tradition for 2027 and 2028, whose feasts are given by name, date and rank.
pub fn small_tradition(feasts: [(Str, Str, Str)] = []) -> Tradition {
  Tradition {
    ..Tradition.from_json(small_json),
    feasts: feasts.map(((name, date, rank)) => Feast { name, date: falling(date), rank }),
  }
}

// The small tradition with other seasons, each of which is named by its rule.
pub fn with_seasons(rules: [DateRule], year_begins: Str, take easter: List<Date>) -> Tradition {
  seasons =
    rules.map(begins => Season { name: "{begins}", begins, sundays: "Sunday", weekdays: "weekday" })
  Tradition { ..small_tradition(), easter, year_begins: rule(year_begins), seasons }
}

// The small tradition, with a cycle of plain names.
pub fn praying_for(
  names: [Str],
  begin: Str = "2027-01-01",
  feasts: [(Str, Str, Str)] = [],
) -> Tradition {
  intentions = Intentions { begin: on(begin), cycle: undated(names) }
  Tradition { ..small_tradition(feasts), intentions }
}

pub fn problem_of(tradition: Tradition) -> Problem? {
  _ = Calendar(tradition) catch problem { return problem }
  none
}

pub data Offer { date: Date, name: Text }

pub fn offers_in(days: [Day]) -> List<Offer> {
  days.filter_map(day => {
    :offered(name) = try day.prayer else return none
    some(Offer { date: day.date, name })
  })
}

pub type Few = Int where 0 <= it <= 3
pub type Soon = Int where 0 <= it <= 15

pub data DrawnEntry { name: Few, gap: Few, length: Few, is_open_ended: Bool, sort_key: u8 }

// `is_earliest` and `is_latest` compare an entry with the others of its name.
pub data CrowdedEntry { drawn: DrawnEntry, stay: Stay, is_earliest: Bool, is_latest: Bool }

// Each name's stays follow one another closely from day 0, and are listed anywhere in the cycle.
// A stay's last day is one of the `lengths` after its first.
pub fn crowded_cycle(drawn: [DrawnEntry], lengths: [Int; 4]) -> List<CrowdedEntry> {
  var free_from = [0; 4], cycle = List<CrowdedEntry>()
  for i, one in drawn {
    first = free_from[one.name] + [0, 0, 1, 3][one.gap]
    last = first + lengths[one.length]
    free_from[one.name] = last + 1
    cycle.push(CrowdedEntry {
      drawn: one,
      stay: Stay { first, last },
      is_earliest: drawn[..i].all(other => other.name != one.name),
      is_latest: drawn[i + 1..].all(other => other.name != one.name),
    })
  }

  cycle.sorted_by(crowded => crowded.drawn.sort_key)
}
