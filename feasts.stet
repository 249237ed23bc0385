// Builds a church's year. This is all that the library's users see, and src/ has the code.

pub module

import ./src/calendar
import ./src/coverage
import ./src/date_rule
import ./src/day
import ./src/evening
import ./src/explain
import ./src/feast_date
import ./src/intention
import ./src/observance
import ./src/settlement
import ./src/sheet
import ./src/span
import ./src/tradition

// What you supply.
pub type Tradition = tradition.Tradition
pub type Season = tradition.Season
pub type Feast = tradition.Feast
pub type FeastDate = feast_date.FeastDate
pub type Intentions = tradition.Intentions
pub type Intention = intention.Intention
pub type Rank = observance.Rank
pub type Remedy = observance.Remedy
pub type Name = observance.Name
pub type TransferDays = observance.TransferDays
pub type EveningRule = evening.EveningRule

// A yearly date, and its parts.
pub type DateRule = date_rule.DateRule
pub type Anchor = date_rule.Anchor
pub type MonthDay = date_rule.MonthDay
pub type Direction = date_rule.Direction
pub type Distance = date_rule.Distance
pub type NthWeekday = date_rule.NthWeekday
pub type Weekday = date_rule.Weekday
pub type Weeks = date_rule.Weeks
pub type Days = date_rule.Days

// What you get.
pub type Calendar = calendar.Calendar
pub type Span = span.Span
pub type Day = day.Day
pub type Observance = observance.Observance
pub type Arrival = day.Arrival
pub type Yielded = day.Yielded
pub type Outcome = day.Outcome
pub type Omission = settlement.Omission
pub type Evening = day.Evening
pub type EveningReason = evening.EveningReason
pub type Prayer = day.Prayer
pub type ListChanges = day.ListChanges
pub type Leaving = day.Leaving

// Why a tradition or a date is refused.
pub type Problem = tradition.Problem
pub type NotCovered = coverage.NotCovered

// A sentence for each of the day's moves.
pub fn sentences(day: Day) -> List<Text> { explain.moves(day) }

// What the commands sheet, year and moves print for a day.
pub fn daily_sheet(day: Day) -> Text { sheet.daily(day) }
pub fn summary_line(day: Day) -> Text { sheet.summary(day) }
pub fn dated_moves(day: Day) -> Text { sheet.moves(day) }
