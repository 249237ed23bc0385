// Helpers that several modules' tests share.
import time { Date }
import ./date_rule { DateRule }
import ./observance { Observance, Rank, Remedy }

pub fn ranked(level: Size, remedy: Remedy = :omit) -> Observance {
  rank = Rank { name: "rank {level}", on_collision: remedy }
  Observance { name: "feast {level}", rank, level, remedy }
}

pub fn on(text: Str) -> Date { Date.parse(text) else panic("a test's date is valid") }

pub fn rule(text: Str) -> DateRule { DateRule.read(text) else panic("a test's rule is valid") }
