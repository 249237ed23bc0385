// All that a calendar decides for one date, as plain data.
import time { Date }
import ./evening { EveningReason }
import ./observance { Observance }
import ./settlement { Omission }

pub data Day {
  date: Date,
  season: Text,
  principal: Frozen<Observance>,
  arrival: Arrival?,            // This is none unless the principal was transferred here.
  yielded: List<Yielded>,       // all else that fell on this date, in order of precedence
  leap_day_feasts: List<Text>,  // the feasts that fell here because the year has no February 29
  evening: Evening,
  prayer: Prayer?,                             // This is none until the intentions begin.
  list_changes: ListChanges = ListChanges {},  // These are empty until then.
}

pub data Arrival { from: Date, gave_way_to: Frozen<Observance> }

pub data Yielded {
  observance: Frozen<Observance>,
  outcome: Outcome,
  needs_more_easters: Bool,  // It found no open day, but another Easter might give it one.
}

pub type Outcome = transferred(to: Date) | mentioned | omitted(Omission)

// The evening is tomorrow's if `reason.is_eve`, and otherwise today's principal keeps it.
pub data Evening { reason: EveningReason, tomorrow: Frozen<Observance> }

// What becomes of the intention that's due. It's offered if the day is ordinary.
pub type Prayer =
  | offered(Text)
  | waits(intention: Text, until: Date?)  // `until` is none if the calendar ends first.
  | misses(Text)                          // It leaves the list before its turn comes.
  | list_is_empty

// The intentions whose `from` is today, and those whose `until` is, each in the cycle's order.
pub data ListChanges { joining: List<Text> = [], leaving: List<Leaving> = [] }

// `had_a_turn` is about her present period. It's none if it isn't known: that period began before
// `begin`, with no turn since then.
pub data Leaving { intention: Text, had_a_turn: Bool? }
