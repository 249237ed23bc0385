// The traditions that the command's tests share, and the pieces that they're written from.
import json
import ../samples { praying_for }

// A tradition for 2027 and 2028, with three feasts and two intentions.
pub fn circle() -> Text {
  feasts = [
    ("Visitation", "May 31", "feast"),
    ("Petronilla", "May 31", "memorial"),
    ("Joan", "May 30", "feast"),
  ]
  json.encode(praying_for(["The sick", "Peace"], "2027-05-31", feasts))
}

// A tradition's file, with these further fields. It covers 2027, unless it's given other Easters.
pub fn parish(
  fields: [Str] = [],
  easters: Str = western_easters,
  ranks: Str = parish_ranks,
  seasons: Str = one_season,
) -> Text {
  "\{{easters}, {ranks}, {seasons}{fields.map(field => ", {field}").join("")}}"
}

pub fn feasts_field(entries: [Str]) -> Text { "\"feasts\": [{entries.join(", ")}]" }

pub fn intentions_field(begin: Str, cycle: [Str]) -> Text {
  "\"intentions\": \{\"begin\": \"{begin}\", \"cycle\": [{cycle.join(", ")}]}"
}

pub const western_easters = `"easter": ["2026-04-05", "2027-03-28", "2028-04-16"]`

const parish_ranks = """
  "ranks": [
    \{"name": "solemnity", "on_collision": "transfer_later", "has_eve": true},
    \{"name": "Sunday", "on_collision": "mention"},
    \{"name": "feast", "on_collision": "transfer_later", "blocks_transfers": true},
    \{"name": "memorial", "on_collision": "mention", "is_ordinary": true},
    \{"name": "weekday", "on_collision": "omit", "is_ordinary": true}
  ]
  """

pub const plain_ranks = """
  "ranks": [
    \{"name": "Sunday", "on_collision": "mention"},
    \{"name": "feast", "on_collision": "transfer_later"},
    \{"name": "fast day", "on_collision": "mention"},
    \{"name": "weekday", "on_collision": "omit", "is_ordinary": true}
  ]
  """

// A solemnity allows no mentions, and a feast is only transferred by one day.
pub const strict_ranks = """
  "ranks": [
    \{"name": "solemnity", "on_collision": "transfer_later", "allows_mentions": false},
    \{"name": "Sunday", "on_collision": "mention"},
    \{"name": "feast", "on_collision": "transfer_later", "transfer_within_days": 1},
    \{"name": "memorial", "on_collision": "mention"},
    \{"name": "weekday", "on_collision": "omit", "is_ordinary": true}
  ]
  """

pub const one_season = """
  "seasons": [
    \{"name": "Ordinary Time", "begins": "January 1", "sundays": "Sunday", "weekdays": "weekday"}
  ]
  """

pub const apostles_fast = """
  "seasons": [
    \{"name": "Pascha", "begins": "Easter", "sundays": "Sunday", "weekdays": "weekday"},
    \{"name": "the Apostles' Fast", "begins": "57 days after Easter", "begins_by": "June 28",
      "sundays": "Sunday", "weekdays": "fast day"},
    \{"name": "Summer", "begins": "June 29", "sundays": "Sunday", "weekdays": "weekday"}
  ]
  """

pub const st_luke = `{"name": "St Luke", "date": "October 18", "rank": "feast"}`

pub const st_luke_raised = `{"name": "St Luke", "date": "2027-10-18", "rank": "solemnity"}`
