// Decides which observance keeps each day, and what becomes of the others. Days are numbered from
// 0, and nothing here knows about dates.
import ./observance { Observance }

// All that falls on one day before anything is moved, in order of precedence.
pub type Appointed { pub readonly observances: List<Frozen<Observance>> }
  claim @observances.size > 0
  claim every other in @observances { @observances[0].level <= other.level }

// Between equal ranks, an earlier feast comes before a later one, and the season's day comes last.
pub fn Appointed.new(
  take feasts: List<Frozen<Observance>>,
  take seasonal: Frozen<Observance>,
) -> Appointed {
  claim is_permutation(result.observances, old feasts + [old seasonal])

  feasts.push(seasonal)
  feasts.sort_by(feast => feast.level)
  Appointed { observances: feasts }
}

// Names one observance by the day that it's appointed for, and its position in that day's list.
pub data Slot { day: Size, position: Size }

pub type Omission = by_its_own_rule | no_mentions_allowed
pub type Fate = kept | transferred(to: Size) | mentioned | omitted(Omission)

pub type Settlement {
  pub readonly days: List<Appointed>,
  departures: Map<Slot, Size>,  // the day that each transferred feast went to
  arrivals: Map<Size, Slot>,    // the same transfers, by that day
}
  claim every day, slot in @arrivals { @departures.get(slot) == day }
  claim every slot, day in @departures {
    @has(slot)
      and day < @days.size
      and @arrivals.get(day) == slot
      and (slot.position > 0 or @arrivals.has(slot.day))
      and gives_way(@days[day], @at(slot))
      and @reaches(slot, day)
  }
  claim every slot, day in @departures { @has(slot) and @is_nearest(slot, day) }

pub spec fn Settlement.has(self, slot: Slot) -> Bool {
  slot.day < @days.size and slot.position < @days[slot.day].observances.size
}

// Everything appointed for the day ranks below the feast, and none of it blocks transfers.
pub spec fn gives_way(appointed: Appointed, feast: Observance) -> Bool {
  every other in appointed.observances {
    other.level > feast.level and not other.rank.blocks_transfers
  }
}

// The day is in the direction that the feast's rule gives, and within its limit.
pub spec fn Settlement.reaches(self, slot: Slot, day: Int) -> Bool {
  feast = @at(slot)
  match feast.remedy {
    :transfer_later => slot.day < day <= slot.day + feast.rank.transfer_within_days
    :transfer_earlier => slot.day - feast.rank.transfer_within_days <= day < slot.day
    :mention | :omit => false
  }
}

// Another transfer only closes the day if it ranks at least as high, so a feast is never passed
// over for a lesser one.
pub spec fn Settlement.could_take(self, day: Size, slot: Slot) -> Bool {
  @reaches(slot, day)
    and gives_way(@days[day], @at(slot))
    and not (@arrivals.get(day) is some(rival)
      and @has(rival)
      and @at(rival).level <= @at(slot).level)
}

// No feast of a lower rank than this one has been transferred yet.
spec fn Settlement.is_before_lower_ranks(self, slot: Slot) -> Bool {
  every _, earlier in @arrivals { @has(earlier) and @at(earlier).level <= @at(slot).level }
}

pub spec fn Settlement.is_nearest(self, slot: Slot, to: Size) -> Bool {
  every day in 0..@days.size {
    if slot.day < day < to or to < day < slot.day { not @could_take(day, slot) }
  }
}

// The observance keeps a day, or else there's none that its rule would let it have.
pub spec fn Settlement.is_settled(self, slot: Slot) -> Bool {
  @principal(slot.day) == slot
    or @departures.has(slot)
    or every day in 0..@days.size { not @could_take(day, slot) }
}

// Higher ranks choose first. So a feast that has been transferred is never displaced, and one that
// it displaces still has its turn to come.
pub fn Settlement.new(take days: List<Appointed>) -> Settlement {
  claim result.days == old days
  claim every slot: Slot {
    if result.has(slot) { result.is_settled(slot) }
  }

  var settled = Settlement { days, departures: Map(), arrivals: Map() }
  queue = settled.transferable()
  for done, slot in queue {
    invariant every earlier in 0..done { settled.is_settled(queue[earlier]) }

    // The queue is by rank, so no feast that's still waiting outranks one that has moved.
    invariant every later in done..queue.size { settled.is_before_lower_ranks(queue[later]) }

    settled.transfer_if_impeded(slot)
  }

  settled
}

// Lists the feasts that would be transferred if they lost their dates, by rank and then by date.
fn Settlement.transferable(self) -> List<Slot> {
  claim every slot: Slot {
    result.has(slot) == (@has(slot) and @at(slot).remedy.is_transfer())
  }

  claim every later in 0..result.size {
    every earlier in 0..later { @at(result[earlier]).level <= @at(result[later]).level }
  }

  var slots = List<Slot>()
  for day, appointed in @days {
    invariant every slot: Slot {
      slots.has(slot) == (@has(slot) and slot.day < day and @at(slot).remedy.is_transfer())
    }

    for position, feast in appointed.observances {
      invariant every slot: Slot {
        slots.has(slot)
          == (@has(slot)
            and (slot.day < day or (slot.day == day and slot.position < position))
            and @at(slot).remedy.is_transfer())
      }

      if feast.remedy.is_transfer() { slots.push(Slot { day, position }) }
    }
  }

  slots.sorted_by(slot => @at(slot).level)
}

fn Settlement.transfer_if_impeded(edit self, slot: Slot) {
  proved require @has(slot), @is_before_lower_ranks(slot)
  claim @days == old @days
  claim @is_before_lower_ranks(slot)
  claim @is_settled(slot)
  claim every other: Slot {
    if @has(other) and @at(other).level <= @at(slot).level and (old self).is_settled(other) {
      @is_settled(other)
    }
  }

  if @principal(slot.day) == slot or @departures.has(slot) { return }
  day = @nearest_open_day(slot) else return
  @departures[slot] = day
  @arrivals[day] = slot
}

fn Settlement.nearest_open_day(self, slot: Slot) -> Size? {
  proved require @has(slot), @is_before_lower_ranks(slot)
  claim match result {
    some(day) => day < @days.size
      and not @arrivals.has(day)
      and @could_take(day, slot)
      and @is_nearest(slot, day)
    none => every day in 0..@days.size { not @could_take(day, slot) }
  }

  feast = @at(slot)
  for distance in 1..feast.rank.transfer_within_days + 1 {
    day = match feast.remedy {
      :transfer_later => slot.day + distance
      :transfer_earlier => slot.day - distance
      :mention | :omit => return none
    }

    if 0 <= day < @days.size and @is_open(day, feast) { return day }
  }

  none
}

// This looks at all of the day's observances and not just its principal, so that a Sunday still
// blocks transfers when a feast keeps it.
fn Settlement.is_open(self, day: Size, feast: Observance) -> Bool {
  @days[day].observances.all(other => feast.outranks(other) and not other.rank.blocks_transfers)
    and not @arrivals.has(day)
}

pub fn Settlement.at(self, slot: Slot) -> read Frozen<Observance> {
  @days[slot.day].observances[slot.position]
}

pub fn Settlement.principal(self, day: Size) -> Slot {
  require day < @days.size
  claim @has(result)

  @arrivals.get(day) else Slot { day, position: 0 }
}

// The position from which a day's observances give way. The one at 0 keeps the day, unless a feast
// was transferred there.
pub spec fn Settlement.first_to_yield(self, day: Size) -> Int {
  if @principal(day).day == day { 1 } else { 0 }
}

// A feast that should be transferred, but has nowhere to go, is mentioned if it can be.
pub fn Settlement.fate(self, slot: Slot) -> Fate {
  principal = @principal(slot.day)
  if principal == slot { return :kept }
  if @departures.get(slot) is some(day) { return :transferred(day) }
  if @at(slot).remedy is :omit { return :omitted(:by_its_own_rule) }
  if @at(principal).rank.allows_mentions { :mentioned } else { :omitted(:no_mentions_allowed) }
}

// Exactly one observance is said to keep each day, so none keeps two.
pub proof fn each_day_has_one_principal(settled: Settlement, day: Size, slot: Slot) {
  require day < settled.days.size, settled.has(slot)
  claim (settled.principal(day) == slot) == match settled.fate(slot) {
    :kept => slot.day == day
    :transferred(to) => to == day
    :mentioned | :omitted(_) => false
  }
}

pub proof fn a_transfer_only_displaces_lower_ranks(settled: Settlement, displaced: Slot) {
  require settled.has(displaced)

  spec principal = settled.principal(displaced.day)
  claim if principal.day != displaced.day {
    settled.at(principal).level < settled.at(displaced).level
      and not settled.at(displaced).rank.blocks_transfers
  }
}

// An observance only loses its date to one of equal or higher rank, and what's said of it is true.
pub proof fn every_reason_is_true(settled: Settlement, slot: Slot) {
  require settled.has(slot)

  spec own = settled.at(slot)
  spec principal = settled.at(settled.principal(slot.day))
  claim principal.level <= own.level
  claim (settled.fate(slot) is :kept) == (settled.principal(slot.day) == slot)
  claim match settled.fate(slot) {
    :kept => true
    :transferred(to) =>
      to < settled.days.size and settled.reaches(slot, to) and settled.is_nearest(slot, to)
    :mentioned => own.remedy is not :omit and principal.rank.allows_mentions
    :omitted(:by_its_own_rule) => own.remedy is :omit
    :omitted(:no_mentions_allowed) => not principal.rank.allows_mentions
  }
}
