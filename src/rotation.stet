// Fits a cycle of intentions into the ordinary days. Days and intentions are both numbered from 0.
import ./roster { Roster, Stay }

// `intention` is the entry that's offered, and `place` is where the cycle goes on from. That's just
// after the entry, unless it was offered out of its place.
pub data Turn { day: Size, intention: Size, place: Size }

pub type Rota {
  pub readonly roster: Roster,
  pub readonly turns: List<Turn>,
  turns_by_origin: List<List<Size>>,  // the numbers of each intention's turns
}

// Gives a turn to each day that's open to one, unless the list is empty then.
pub fn fit(is_open: [Bool], take roster: Roster) -> Rota {
  claim every turn in result.turns { turn.day < is_open.size and is_open[turn.day] }
  claim every day in 0..is_open.size {
    if is_open[day] and not is_empty_on(roster.stays, day) {
      any turn in result.turns { turn.day == day }
    }
  }

  claim is_by_day(result.turns)
  claim is_in_order(result.turns, roster.stays)

  turns_by_origin = List.filled(roster.stays.size, List<Size>())
  var rota = Rota { roster, turns: [], turns_by_origin }
  for day, open in is_open {
    if open and rota.due(rota.turns.size, day) is some(turn) {
      rota.turns_by_origin[rota.roster.origins[turn.intention]].push(rota.turns.size)
      rota.turns.push(turn)
    }
  }

  rota
}

// The place in the cycle once `count` turns have been taken.
pub fn place_after(turns: [Turn], count: Size) -> Size {
  if count == 0 { 0 } else { turns[count - 1].place }
}

// The turn that this day would take, once `count` have been taken.
//
// Going round the cycle is fair to those who keep one place. One who comes back at another can be
// reached too soon, and is then passed over, or too late, and then goes out of her place.
pub fn Rota.due(self, count: Size, day: Size) -> Turn? {
  next = try @next_in_line(count, day)
  match @longest_owed(count, day, next) {
    some(owed) => Turn { day, intention: owed, place: place_after(@turns, count) }
    none => Turn { day, intention: next, place: next + 1 }
  }
}

// Goes round the cycle, to the first entry that's on the list and isn't back too soon.
fn Rota.next_in_line(self, count: Size, day: Size) -> Size? {
  place = place_after(@turns, count)
  @first_ready(count, day, place, @roster.stays.size) else @first_ready(count, day, 0, place)
}

fn Rota.first_ready(self, count: Size, day: Size, from: Size, to: Size) -> Size? {
  for passed, stay in @roster.stays[from..to] {
    if stay.has(day) and not @is_too_soon(count, day, from + passed) { return from + passed }
  }

  none
}

fn Rota.is_too_soon(self, count: Size, day: Size, entry: Size) -> Bool {
  if @roster.origins[entry] == entry { return false }
  last = @last_turn(count, entry)
  if last < 0 or @turns[last].place == entry + 1 { return false }
  for other, stay in @roster.stays {
    if stay.has(day) and @is_owed(count, other, entry) { return true }
  }

  false
}

// Of those who have come back and are owed a turn before `next`, the one whose last was earliest.
fn Rota.longest_owed(self, count: Size, day: Size, next: Size) -> Size? {
  owed =
    @roster.returns.filter(entry => @roster.stays[entry].has(day) and @is_owed(count, entry, next))
  owed.min_by(entry => @last_turn(count, entry))
}

// `entry`, which is on the list, has been on it without a turn ever since the last turn of `next`.
fn Rota.is_owed(self, count: Size, entry: Size, next: Size) -> Bool {
  last = @last_turn(count, next)
  @last_turn(count, entry) < last and @roster.unbroken_since[entry] <= @turns[last].day
}

// The number of the intention's last turn among the first `count`, in any period, or else -1.
fn Rota.last_turn(self, count: Size, entry: Size) -> Int {
  numbers = @turns_by_origin[@roster.origins[entry]]
  taken = numbers.partition_point(number => number < count)
  if taken == 0 { -1 } else { numbers[taken - 1] }
}

pub fn count_before(turns: [Turn], day: Size) -> Size {
  claim if is_by_day(turns) { result == turns_before(turns, day) }

  turns.partition_point(turn => turn.day < day)
}

// The day of the intention's own next turn, once `count` turns have been taken.
pub fn next_day_of(turns: [Turn], count: Size, intention: Size, stay: Stay) -> Size? {
  spec later = turns[count..]
  claim if result is some(day) {
    any turn in later { turn.day == day and turn.intention == intention }
  }

  claim if is_by_day(turns) {
    every turn in later {
      if turn.intention == intention and turn.day <= stay.last {
        result is some(day) and day <= turn.day
      }
    }
  }

  for turn in turns[count..] {
    if turn.day > stay.last { return none }
    if turn.intention == intention { return turn.day }
  }

  none
}

pub spec fn turns_before(turns: [Turn], day: Int) -> Int {
  claim 0 <= result <= turns.size
  claim if is_by_day(turns) {
    every i, turn in turns { (turn.day < day) == (i < result) }
  }

  last = turns.last() else return 0
  if last.day < day { turns.size } else { turns_before(turns[..turns.size - 1], day) }
}

pub spec fn is_by_day(turns: [Turn]) -> Bool {
  every later in 0..turns.size {
    every earlier in 0..later { turns[earlier].day < turns[later].day }
  }
}

pub spec fn is_empty_on(stays: [Stay], day: Int) -> Bool {
  every stay in stays { not (stay.first <= day <= stay.last) }
}

// How many intentions are passed in going round a cycle of this size, from `place` to `intention`.
pub spec fn steps(place: Int, intention: Int, size: Int) -> Int {
  if place <= intention { intention - place } else { size - place + intention }
}

// The intention is on the list, and no other that's on it is nearer to `place`.
pub spec fn is_next(stays: [Stay], place: Int, day: Size, intention: Int) -> Bool {
  0 <= intention < stays.size and stays[intention].has(day) and every other, stay in stays {
    if stay.has(day) {
      steps(place, intention, stays.size) <= steps(place, other, stays.size)
    }
  }
}

pub spec fn is_in_order(turns: [Turn], stays: [Stay]) -> Bool {
  every number, turn in turns {
    place = if number == 0 { 0 } else { turns[number - 1].intention + 1 }
    is_next(stays, place, turn.day, turn.intention)
  }
}

// Between two turns of one intention, each that was on the list at both has had a turn.
pub proof fn none_repeats_until_all_have_had_a_turn(
  turns: [Turn],
  stays: [Stay],
  first: Size,
  again: Size,
  other: Size,
) {
  require is_in_order(turns, stays), is_by_day(turns), other < stays.size
  require first < again < turns.size, turns[first].intention == turns[again].intention
  require stays[other].has(turns[first].day), stays[other].has(turns[again].day)
  claim any between in first..again { turns[between].intention == other }

  none_is_passed_over(turns, stays, first, again, other)
}

// An intention that has stayed on the list has had a turn since `first`, or is still ahead.
proof fn none_is_passed_over(turns: [Turn], stays: [Stay], first: Size, last: Size, other: Size) {
  require is_in_order(turns, stays), is_by_day(turns), other < stays.size
  require first < last < turns.size
  require stays[other].has(turns[first].day), stays[other].has(turns[last].day)

  spec place = turns[first].intention + 1
  claim (any between in first + 1..last + 1 { turns[between].intention == other })
    or steps(place, turns[last].intention, stays.size) < steps(place, other, stays.size)

  if last > first + 1 { none_is_passed_over(turns, stays, first, last - 1, other) }
}

// While an intention is on the list and waiting, the turns of others only bring it nearer.
pub proof fn a_turn_comes_nearer(
  turns: [Turn],
  stays: [Stay],
  from: Size,
  to: Size,
  waiting: Size,
) {
  require is_in_order(turns, stays), from <= to <= turns.size, waiting < stays.size
  require every i in from..to {
    turns[i].intention != waiting and stays[waiting].has(turns[i].day)
  }

  claim steps(place_after(turns, to), waiting, stays.size)
    <= steps(place_after(turns, from), waiting, stays.size)

  if to > from { a_turn_comes_nearer(turns, stays, from, to - 1, waiting) }
}

// Between one turn of an intention and its next, the later of two turns is further round the cycle.
pub proof fn a_round_is_in_order(
  turns: [Turn],
  stays: [Stay],
  first: Size,
  again: Size,
  earlier: Size,
  later: Size,
) {
  require is_in_order(turns, stays), is_by_day(turns), first < earlier < later <= again < turns.size

  spec repeated = turns[first].intention

  require turns[again].intention == repeated
  require every between in first + 1..again { turns[between].intention != repeated }

  claim steps(repeated + 1, turns[earlier].intention, stays.size)
    < steps(repeated + 1, turns[later].intention, stays.size)

  if later > earlier + 1 {
    a_round_is_in_order(turns, stays, first, again, earlier, later - 1)
  }
}
