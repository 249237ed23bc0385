// Fits a cycle of intentions into the ordinary days. Days and intentions are both numbered from 0.
part fairness, roster_edits, rotation_terms

import ./roster { Roster, Stay, is_named_on }

// `intention` is the entry that's offered, and `place` is where the cycle goes on from. That's just
// after the entry, unless it was offered out of its place.
pub data Turn { day: Size, intention: Size, place: Size }

pub type Rota {
  pub readonly roster: Roster,
  pub readonly turns: List<Turn>,
  turns_by_origin: List<List<Size>>,  // the numbers of each intention's turns
}
  claim is_index_of(@turns_by_origin, @turns, @roster.origins)

// Gives a turn to each day that's open to one, unless the list is empty then.
pub fn fit(is_open: [Bool], take roster: Roster) -> Rota {
  claim result.roster == roster
  claim every turn in result.turns { turn.day < is_open.size and is_open[turn.day] }
  claim every day in 0..is_open.size {
    if is_open[day] and not is_empty_on(roster.stays, day) {
      any turn in result.turns { turn.day == day }
    }
  }

  claim is_by_day(result.turns)
  claim is_in_order(result.turns, roster)

  turns_by_origin = List.filled(roster.stays.size, List<Size>())
  var rota = Rota { roster, turns: [], turns_by_origin }
  for day, open in is_open {
    invariant every turn in rota.turns { turn.day < day and is_open[turn.day] }

    if open and rota.due(rota.turns.size, day) is some(turn) { rota.add(turn) }
  }

  rota
}

fn Rota.add(edit self, turn: Turn) {
  claim @roster == old @roster and @turns == old @turns + [turn]

  @turns_by_origin[@roster.origins[turn.intention]].push(@turns.size)
  @turns.push(turn)
}

// The place in the cycle once `count` turns have been taken.
pub fn place_after(turns: [Turn], count: Size) -> Size {
  if count == 0 { 0 } else { turns[count - 1].place }
}

// The turn that this day would take, once `count` have been taken.
//
// Going round the cycle is fair to those who keep one place. One who comes back at another can be
// reached too soon, and is then passed over, or too late, and then goes out of her place.
pub fn Rota.due(self, count: Size, day: Size) -> Turn? {
  require count <= @turns.size
  claim match result {
    some(turn) => turn.day == day and follows(@roster, @turns[..count], turn)
    none => is_empty_on(@roster.stays, day)
  }

  proof someone_is_ready(@roster, @turns[..count], day)
  next = try @next_in_line(count, day)
  match @longest_owed(count, day, next) {
    some(owed) => Turn { day, intention: owed, place: place_after(@turns, count) }
    none => Turn { day, intention: next, place: next + 1 }
  }
}

// Goes round the cycle, to the first entry that's on the list and isn't back too soon.
fn Rota.next_in_line(self, count: Size, day: Size) -> Size? {
  require count <= @turns.size
  claim match result {
    some(next) => is_next(@roster, @turns[..count], day, next)
    none => every entry in 0..@roster.stays.size {
      not is_ready(@roster, @turns[..count], day, entry)
    }
  }

  place = place_after(@turns, count)
  @first_ready(count, day, place, @roster.stays.size) else @first_ready(count, day, 0, place)
}

fn Rota.first_ready(self, count: Size, day: Size, from: Size, to: Size) -> Size? {
  require count <= @turns.size
  claim if result is some(entry) {
    from <= entry < to and is_ready(@roster, @turns[..count], day, entry)
  }

  claim every entry in from..(result else to) { not is_ready(@roster, @turns[..count], day, entry) }

  for passed, stay in @roster.stays[from..to] {
    if stay.has(day) and not @is_too_soon(count, day, from + passed) { return from + passed }
  }

  none
}

fn Rota.is_too_soon(self, count: Size, day: Size, entry: Size) -> Bool {
  require count <= @turns.size
  claim result == is_back_too_soon(@roster, @turns[..count], day, entry)

  if @roster.origins[entry] == entry { return false }
  last = @last_turn(count, entry)
  if last < 0 or @turns[last].place == entry + 1 { return false }
  for other, stay in @roster.stays {
    if stay.has(day) and @is_owed(count, other, entry) { return true }
  }

  false
}

// Of those who have come back and are owed a turn before `next`, the one whose last was earliest.
fn Rota.longest_owed(self, count: Size, day: Size, next: Size) -> Size? {
  require count <= @turns.size
  claim result != next and goes_first(@roster, @turns[..count], day, result else next, next)

  owed =
    @roster.returns.filter(entry => @roster.stays[entry].has(day) and @is_owed(count, entry, next))
  owed.min_by(entry => (@last_turn(count, entry), entry))
}

// `entry`, which is on the list, has been on it without a turn ever since the last turn of `next`.
fn Rota.is_owed(self, count: Size, entry: Size, next: Size) -> Bool {
  last = @last_turn(count, next)
  @last_turn(count, entry) < last and @roster.unbroken_since[entry] <= @turns[last].day
}

// The number of the intention's last turn among the first `count`, in any period, or else -1.
fn Rota.last_turn(self, count: Size, entry: Size) -> Int {
  require count <= @turns.size
  claim result == last_turn_of(@roster, @turns[..count], entry)

  numbers = @turns_by_origin[@roster.origins[entry]]
  taken = numbers.partition_point(number => number < count)
  if taken == 0 { -1 } else { numbers[taken - 1] }
}

pub fn count_before(turns: [Turn], day: Size) -> Size {
  claim if is_by_day(turns) { result == turns_before(turns, day) }

  turns.partition_point(turn => turn.day < day)
}

// The day of the intention's own next turn, once `count` turns have been taken.
pub fn next_day_of(turns: [Turn], count: Size, intention: Size, stay: Stay) -> Size? {
  spec later = turns[count..]
  claim if result is some(day) {
    any turn in later { turn.day == day and turn.intention == intention }
  }

  claim if is_by_day(turns) {
    every turn in later {
      if turn.intention == intention and turn.day <= stay.last {
        result is some(day) and day <= turn.day
      }
    }
  }

  for turn in turns[count..] {
    if turn.day > stay.last { return none }
    if turn.intention == intention { return turn.day }
  }

  none
}
