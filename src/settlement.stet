// Decides which observance keeps each day, and what becomes of the others. Days are numbered from
// 0, and nothing here knows about dates.
import ./observance { Observance }

// All that falls on one day before anything is moved, in order of precedence.
pub type Appointed { pub readonly observances: List<Frozen<Observance>> }
  claim @observances.size > 0
  claim every other in @observances { @observances[0].level <= other.level }

// Between equal ranks, an earlier feast comes before a later one, and the season's day comes last.
pub fn Appointed.new(
  take feasts: List<Frozen<Observance>>,
  take seasonal: Frozen<Observance>,
) -> Appointed {
  claim is_permutation(result.observances, old feasts + [old seasonal])

  feasts.push(seasonal)
  feasts.sort_by(feast => feast.level)
  Appointed { observances: feasts }
}

// Names one observance by the day that it's appointed for, and its position in that day's list.
pub data Place { day: Size, position: Size }

pub type Omission = by_its_own_rule | no_mentions_allowed
pub type Fate = kept | mentioned | omitted(Omission)

pub type Settlement { pub readonly days: List<Appointed> }

pub fn Settlement.new(take days: List<Appointed>) -> Settlement {
  claim result.days == old days

  Settlement { days }
}

pub fn Settlement.at(self, place: Place) -> read Frozen<Observance> {
  @days[place.day].observances[place.position]
}

pub fn Settlement.principal(self, day: Size) -> Place {
  require day < @days.size

  Place { day, position: 0 }
}

pub fn Settlement.fate(self, place: Place) -> Fate {
  principal = @principal(place.day)
  if principal == place { return :kept }
  if @at(place).remedy is :omit { return :omitted(:by_its_own_rule) }
  if @at(principal).rank.allows_mentions { :mentioned } else { :omitted(:no_mentions_allowed) }
}
