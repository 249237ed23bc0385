// What can keep a day, and the tradition's rules for when two of them collide.

// A feast isn't carried further than a year, since by then it has come round again.
pub type TransferDays = Int where 1 <= it <= 365

// What a tradition does with an observance that loses its date.
pub type Remedy = transfer_later | transfer_earlier | mention | omit

pub fn Remedy.is_transfer(self) -> Bool { self is :transfer_later | :transfer_earlier }

pub data Rank {
  name: Text,
  on_collision: Remedy,
  transfer_within_days: TransferDays = 365,
  blocks_transfers: Bool = false,  // No feast is transferred to a date on which this rank falls.
  allows_mentions: Bool = true,    // Others may be mentioned on a day that this rank keeps.
  has_eve: Bool = false,           // It begins on the evening before its day.
}

// A feast, or the Sunday or weekday of a season.
pub data Observance {
  name: Text,
  rank: Rank,
  level: Size,     // The rank's position in the tradition's list, where 0 is the highest.
  remedy: Remedy,  // This is usually the rank's `on_collision`, but needn't be.
}

pub fn Observance.outranks(self, other: Observance) -> Bool { @level < other.level }
