// An entry in the cycle of prayer intentions, and how it's written.
import json { Json }
import time { Date }
import ./observance { Name, name_key }
import ./period { Period }

// It's on the list from `from` through `until`.
pub data Intention { name: Name, from: Date? = none, until: Date? = none }

internal fn Intention.period(self) -> Period { Period { from: @from, until: @until } }

// Entries with the same key are one intention.
internal fn Intention.key(self) -> Text { name_key(@name) }

// An intention without dates may be written as just its name.
type Written = plain(Name) | dated(Dated)

pub Written is Json { tag = :untagged }

data Dated { name: Name, from: Date? = none, until: Date? = none }

pub Intention is StandIn {
  fn stand_in(self) -> Written {
    if @from is none and @until is none { return :plain(@name) }
    :dated(Dated { name: @name, from: @from, until: @until })
  }

  fn from_stand_in(take written: Written) -> Intention? {
    match written {
      :plain(name) => Intention { name }
      :dated(Dated { name, from, until }) => Intention { name, from, until }
    }
  }
}
