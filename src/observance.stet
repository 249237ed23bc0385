// What can keep a day, and the tradition's rules for when two of them collide.
import unicode

// A name has to fit on its line of a sheet.
pub type Name = Text where is_name(it), "can't be blank or hold a control character"

fn is_name(text: Str) -> Bool {
  text.chars.any(c => not c.is_space() and not unicode.is_default_ignorable(c))
    and not text.chars.any(c => Int(c) is 0..=31 | 127..=159 | 0x2028 | 0x2029)
}

// Names with the same key are one name. It ignores invisible characters, case, surrounding space,
// how a space inside was typed, and whether an apostrophe is curly.
pub fn name_key(name: Str) -> Text {
  var plain = ""
  plain.reserve(name.size)
  for c in name.chars {
    if c.is_space() {
      if not plain.ends_with(" ") { plain.push(' ') }
    } else if not unicode.is_default_ignorable(c) {
      plain.push_char(if c == '’' { '\'' } else { c })
    }
  }

  unicode.name_key(plain)
}

// A feast isn't carried further than a year, since by then it has come round again.
pub type TransferDays = Int where 1 <= it <= 365

// What a tradition does with an observance that loses its date.
pub type Remedy = transfer_later | transfer_earlier | mention | omit

pub fn Remedy.is_transfer(self) -> Bool { self is :transfer_later | :transfer_earlier }

pub data Rank {
  name: Name,
  on_collision: Remedy,
  transfer_within_days: TransferDays = 365,
  blocks_transfers: Bool = false,  // No feast is transferred to a date on which this rank falls.
  allows_mentions: Bool = true,    // Others may be mentioned on a day that this rank keeps.
  has_eve: Bool = false,           // It begins on the evening before its day.
  is_ordinary: Bool = false,       // A day that it keeps takes a prayer intention.
}

// A feast, or the Sunday or weekday of a season.
pub data Observance {
  name: Text,
  rank: Rank,
  level: Size,     // The rank's position in the tradition's list, where 0 is the highest.
  remedy: Remedy,  // This is usually the rank's `on_collision`, but needn't be.
  is_seasonal: Bool = false,
}

pub fn Observance.outranks(self, other: Observance) -> Bool { @level < other.level }

pub fn Observance.title(self) -> Text {
  // The claims about sentences rely on this to name a feast.
  claim result.starts_with(@name)

  "{@name} ({@rank.name})"
}
