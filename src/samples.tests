// Helpers that several modules' tests share.
import time { Date }
import ./date_rule { DateRule }
import ./observance { Observance, Rank, Remedy }
import ./tradition { Feast, Tradition }

pub fn ranked(level: Size, remedy: Remedy = :omit) -> Observance {
  rank = Rank { name: "rank {level}", on_collision: remedy }
  Observance { name: "feast {level}", rank, level, remedy }
}

pub fn on(text: Str) -> Date { Date.parse(text) else panic("a test's date is valid") }

pub fn rule(text: Str) -> DateRule { DateRule.read(text) else panic("a test's rule is valid") }

const small_json = """
  \{
    "easter": ["2026-04-05", "2027-03-28", "2028-04-16", "2029-04-01"],
    "ranks": [
      \{"name": "great", "on_collision": "transfer_later", "has_eve": true, "allows_mentions": false},
      \{"name": "Sunday", "on_collision": "mention", "has_eve": true},
      \{"name": "feast", "on_collision": "transfer_later", "transfer_within_days": 2},
      \{"name": "memorial", "on_collision": "mention", "is_ordinary": true},
      \{"name": "weekday", "on_collision": "omit", "is_ordinary": true}
    ],
    "seasons": [
      \{"name": "Eastertide", "begins": "Easter", "sundays": "great", "weekdays": "weekday"},
      \{"name": "Ordinary Time", "begins": "50 days after Easter", "sundays": "Sunday", "weekdays": "weekday"}
    ]
  }
  """

// A tradition for 2027 and 2028, whose feasts are given by name, date and rank.
pub fn small_tradition(feasts: [(Str, Str, Str)] = []) -> Tradition {
  Tradition {
    ..Tradition.from_json(small_json),
    feasts: feasts.map(((name, date, rank)) => Feast { name, date: rule(date), rank }),
  }
}
