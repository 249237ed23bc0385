// Decides which observance keeps each day, and what becomes of the others. Days are numbered from
// 0, and nothing here knows about dates.
import ./observance { Observance }

// All that falls on one day before anything is moved, in order of precedence.
pub type Appointed { pub readonly observances: List<Frozen<Observance>> }
  claim @observances.size > 0
  claim every other in @observances { @observances[0].level <= other.level }

// Between equal ranks, an earlier feast comes before a later one, and the season's day comes last.
pub fn Appointed.new(
  take feasts: List<Frozen<Observance>>,
  take seasonal: Frozen<Observance>,
) -> Appointed {
  claim is_permutation(result.observances, old feasts + [old seasonal])

  feasts.push(seasonal)
  feasts.sort_by(feast => feast.level)
  Appointed { observances: feasts }
}

// Names one observance by the day that it's appointed for, and its position in that day's list.
pub data Place { day: Size, position: Size }

pub type Omission = by_its_own_rule | no_mentions_allowed
pub type Fate = kept | transferred(to: Size) | mentioned | omitted(Omission)

pub type Settlement {
  pub readonly days: List<Appointed>,
  departures: Map<Place, Size>,  // the day that each transferred feast went to
  arrivals: Map<Size, Place>,    // the same transfers, by that day
}
  claim every day, place in @arrivals { @departures.get(place) == day }
  claim every place, day in @departures {
    @has(place)
      and day < @days.size
      and @arrivals.get(day) == place
      and (place.position > 0 or @arrivals.has(place.day))
      and gives_way(@days[day], @at(place))
      and @reaches(place, day)
  }
  claim every place, day in @departures { @has(place) and @is_nearest(place, day) }

pub spec fn Settlement.has(self, place: Place) -> Bool {
  place.day < @days.size and place.position < @days[place.day].observances.size
}

// Everything appointed for the day ranks below the feast, and none of it blocks transfers.
pub spec fn gives_way(appointed: Appointed, feast: Observance) -> Bool {
  every other in appointed.observances {
    other.level > feast.level and not other.rank.blocks_transfers
  }
}

// The day is in the direction that the feast's rule gives, and within its limit.
pub spec fn Settlement.reaches(self, place: Place, day: Int) -> Bool {
  feast = @at(place)
  match feast.remedy {
    :transfer_later => place.day < day <= place.day + feast.rank.transfer_within_days
    :transfer_earlier => place.day - feast.rank.transfer_within_days <= day < place.day
    :mention | :omit => false
  }
}

// Another transfer only closes the day if it ranks at least as high, so a feast is never passed
// over for a lesser one.
pub spec fn Settlement.could_take(self, day: Size, place: Place) -> Bool {
  @reaches(place, day)
    and gives_way(@days[day], @at(place))
    and not (@arrivals.get(day) is some(rival)
      and @has(rival)
      and @at(rival).level <= @at(place).level)
}

// No feast of a lower rank than this one has been transferred yet.
spec fn Settlement.is_turn_of(self, place: Place) -> Bool {
  every _, earlier in @arrivals { @has(earlier) and @at(earlier).level <= @at(place).level }
}

pub spec fn Settlement.is_nearest(self, place: Place, to: Size) -> Bool {
  every day in 0..@days.size {
    if place.day < day < to or to < day < place.day { not @could_take(day, place) }
  }
}

// The observance keeps a day, or else there's none that its rule would let it have.
pub spec fn Settlement.is_settled(self, place: Place) -> Bool {
  @principal(place.day) == place
    or @departures.has(place)
    or every day in 0..@days.size { not @could_take(day, place) }
}

// Higher ranks choose first. So a feast that has been transferred is never displaced, and one that
// it displaces still has its turn to come.
pub fn Settlement.new(take days: List<Appointed>) -> Settlement {
  claim result.days == old days
  claim every place: Place {
    if result.has(place) { result.is_settled(place) }
  }

  var settled = Settlement { days, departures: Map(), arrivals: Map() }
  queue = settled.transferable()
  for turn, place in queue {
    invariant every earlier in 0..turn { settled.is_settled(queue[earlier]) }

    // The queue is by rank, so no feast that's still waiting outranks one that has moved.
    invariant every later in turn..queue.size { settled.is_turn_of(queue[later]) }

    settled.transfer_if_impeded(place)
  }

  settled
}

// Lists the feasts that would be transferred if they lost their dates, by rank and then by date.
fn Settlement.transferable(self) -> List<Place> {
  claim every place: Place {
    result.has(place) == (@has(place) and @at(place).remedy.is_transfer())
  }

  claim every later in 0..result.size {
    every earlier in 0..later { @at(result[earlier]).level <= @at(result[later]).level }
  }

  var places = List<Place>()
  for day, appointed in @days {
    invariant every place: Place {
      places.has(place) == (@has(place) and place.day < day and @at(place).remedy.is_transfer())
    }

    for position, feast in appointed.observances {
      invariant every place: Place {
        places.has(place)
          == (@has(place)
            and (place.day < day or (place.day == day and place.position < position))
            and @at(place).remedy.is_transfer())
      }

      if feast.remedy.is_transfer() { places.push(Place { day, position }) }
    }
  }

  places.sorted_by(place => @at(place).level)
}

fn Settlement.transfer_if_impeded(edit self, place: Place) {
  proved require @has(place), @is_turn_of(place)
  claim @days == old @days
  claim @is_turn_of(place)
  claim @is_settled(place)
  claim every other: Place {
    if @has(other) and @at(other).level <= @at(place).level and (old self).is_settled(other) {
      @is_settled(other)
    }
  }

  if @principal(place.day) == place or @departures.has(place) { return }
  day = @nearest_open_day(place) else return
  @departures[place] = day
  @arrivals[day] = place
}

fn Settlement.nearest_open_day(self, place: Place) -> Size? {
  proved require @has(place), @is_turn_of(place)
  claim match result {
    some(day) => day < @days.size
      and not @arrivals.has(day)
      and @could_take(day, place)
      and @is_nearest(place, day)
    none => every day in 0..@days.size { not @could_take(day, place) }
  }

  feast = @at(place)
  for distance in 1..feast.rank.transfer_within_days + 1 {
    day = match feast.remedy {
      :transfer_later => place.day + distance
      :transfer_earlier => place.day - distance
      :mention | :omit => return none
    }

    if 0 <= day < @days.size and @is_open(day, feast) { return day }
  }

  none
}

// This looks at all of the day's observances and not just its principal, so that a Sunday still
// blocks transfers when a feast keeps it.
fn Settlement.is_open(self, day: Size, feast: Observance) -> Bool {
  @days[day].observances.all(other => feast.outranks(other) and not other.rank.blocks_transfers)
    and not @arrivals.has(day)
}

pub fn Settlement.at(self, place: Place) -> read Frozen<Observance> {
  @days[place.day].observances[place.position]
}

pub fn Settlement.principal(self, day: Size) -> Place {
  require day < @days.size
  claim @has(result)

  @arrivals.get(day) else Place { day, position: 0 }
}

// A feast that should be transferred, but has nowhere to go, is mentioned if it can be.
pub fn Settlement.fate(self, place: Place) -> Fate {
  principal = @principal(place.day)
  if principal == place { return :kept }
  if @departures.get(place) is some(day) { return :transferred(day) }
  if @at(place).remedy is :omit { return :omitted(:by_its_own_rule) }
  if @at(principal).rank.allows_mentions { :mentioned } else { :omitted(:no_mentions_allowed) }
}

// Exactly one observance is said to keep each day, so none keeps two.
pub proof fn each_day_has_one_principal(settled: Settlement, day: Size, place: Place) {
  require day < settled.days.size, settled.has(place)
  claim (settled.principal(day) == place) == match settled.fate(place) {
    :kept => place.day == day
    :transferred(to) => to == day
    :mentioned | :omitted(_) => false
  }
}

pub proof fn a_transfer_only_displaces_lower_ranks(settled: Settlement, displaced: Place) {
  require settled.has(displaced)

  spec principal = settled.principal(displaced.day)
  claim if principal.day != displaced.day {
    settled.at(principal).level < settled.at(displaced).level
      and not settled.at(displaced).rank.blocks_transfers
  }
}

// An observance only loses its date to one of equal or higher rank, and what's said of it is true.
pub proof fn every_reason_is_true(settled: Settlement, place: Place) {
  require settled.has(place)

  spec own = settled.at(place)
  spec principal = settled.at(settled.principal(place.day))
  claim principal.level <= own.level
  claim (settled.fate(place) is :kept) == (settled.principal(place.day) == place)
  claim match settled.fate(place) {
    :kept => true
    :transferred(to) =>
      to < settled.days.size and settled.reaches(place, to) and settled.is_nearest(place, to)
    :mentioned => own.remedy is not :omit and principal.rank.allows_mentions
    :omitted(:by_its_own_rule) => own.remedy is :omit
    :omitted(:no_mentions_allowed) => not principal.rank.allows_mentions
  }
}
