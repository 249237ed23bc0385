// Helpers that several modules' tests share.
import time { Date }
import ./date_rule { DateRule }
import ./feast_date { FeastDate }
import ./intention { Intention }
import ./observance { Observance, Rank, Remedy }
import ./tradition { Feast, Tradition }

pub fn ranked(level: Size, remedy: Remedy = :omit) -> Observance {
  rank = Rank { name: "rank {level}", on_collision: remedy }
  Observance { name: "feast {level}", rank, level, remedy }
}

pub fn on(text: Str) -> Date { Date.parse(text) else panic("a test's date is valid") }

pub fn rule(text: Str) -> DateRule { DateRule.read(text) else panic("a test's rule is valid") }

fn falling(text: Str) -> FeastDate { FeastDate.read(text) else panic("a test's date is valid") }

pub fn plus(date: Date, days: Int) -> Date {
  date.plus_days(days) else panic("a test's date is far from the years 0 and 9999")
}

pub fn undated(names: [Str]) -> List<Intention> { names.map(name => Intention { name }) }

pub type Church = western | eastern

// These years include 2100, which has no February 29.
pub type SampleYear = Int where 2000 <= it <= 2110

// The real date of Easter, by Meeus's methods.
pub fn Church.easter(self, year: Int) -> Date {
  golden = year % 19
  century = year / 100
  full_moon = match self {
    :western => {
      age = (19 * golden + century - century / 4 - (8 * century + 13) / 25 + 15) % 30
      if age == 29 or (age == 28 and golden > 10) { age - 1 } else { age }
    }
    :eastern => (19 * golden + 15) % 30 + century - century / 4 - 2
  }

  moon = plus(Date { year, month: 3, day: 21 }, full_moon)
  plus(moon, 7 - moon.weekday() % 7)
}

expect [2008, 2011, 2027, 2038, 2049].map(year => Church.western.easter(year))
  == ["2008-03-23", "2011-04-24", "2027-03-28", "2038-04-25", "2049-04-18"].map(on)

expect [2010, 2024, 2027].map(year => Church.eastern.easter(year))
  == ["2010-04-04", "2024-05-05", "2027-05-02"].map(on)

// Finds a rule's date a day at a time, with none of the library's arithmetic.
pub fn counted_date(written: DateRule, church: Church, year: Int) -> Date {
  var date = match written.anchor {
    :easter => church.easter(year)
    :fixed(fixed) => Date.of(year, fixed.month, fixed.day) else Date { year, month: 2, day: 28 }
  }

  step = if written.direction is :after { 1 } else { -1 }
  match written.distance {
    :days(days) => plus(date, step * days)
    :to_weekday(sought) => {
      var seen = if sought.counts_anchor and date.weekday() == sought.weekday { 1 } else { 0 }
      while seen < sought.nth {
        date = plus(date, step)
        if date.weekday() == sought.weekday { seen += 1 }
      }

      date
    }
  }
}

const small_json = """
  \{
    "easter": ["2026-04-05", "2027-03-28", "2028-04-16", "2029-04-01"],
    "ranks": [
      \{"name": "great", "on_collision": "transfer_later", "has_eve": true, "allows_mentions": false},
      \{"name": "Sunday", "on_collision": "mention", "has_eve": true},
      \{"name": "feast", "on_collision": "transfer_later", "transfer_within_days": 2},
      \{"name": "memorial", "on_collision": "mention", "is_ordinary": true},
      \{"name": "weekday", "on_collision": "omit", "is_ordinary": true}
    ],
    "seasons": [
      \{"name": "Eastertide", "begins": "Easter", "sundays": "great", "weekdays": "weekday"},
      \{"name": "Ordinary Time", "begins": "50 days after Easter", "sundays": "Sunday", "weekdays": "weekday"}
    ]
  }
  """

// A tradition for 2027 and 2028, whose feasts are given by name, date and rank.
pub fn small_tradition(feasts: [(Str, Str, Str)] = []) -> Tradition {
  Tradition {
    ..Tradition.from_json(small_json),
    feasts: feasts.map(((name, date, rank)) => Feast { name, date: falling(date), rank }),
  }
}
