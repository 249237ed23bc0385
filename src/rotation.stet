// Fits a cycle of intentions into the ordinary days. Days and intentions are both numbered from 0.

pub type CycleSize = Size where it > 0

pub data Turn { day: Size, intention: Size }

// Lists a turn for each day that's open to one.
pub fn fit(is_open: [Bool], cycle_size: CycleSize) -> List<Turn> {
  claim every turn in result { turn.day < is_open.size and is_open[turn.day] }
  claim every day in 0..is_open.size {
    if is_open[day] {
      any turn in result { turn.day == day }
    }
  }

  claim is_by_day(result)
  claim is_in_order(result, cycle_size)

  var turns = List<Turn>()
  for day, open in is_open {
    if open { turns.push(Turn { day, intention: turns.size % cycle_size }) }
  }

  turns
}

// Returns the turn on this day, or else the one that has to wait for a later day.
pub fn next_turn(turns: [Turn], day: Size) -> Turn? {
  claim if is_by_day(turns) { result == turns.get(turns_before(turns, day)) }
  claim if is_by_day(turns) {
    match result {
      some(next) => turns.has(next)
        and next.day >= day
        and every turn in turns { turn.day < day or turn.day >= next.day }
      none => every turn in turns { turn.day < day }
    }
  }

  turns.get(turns.partition_point(turn => turn.day < day))
}

pub spec fn turns_before(turns: [Turn], day: Int) -> Int {
  claim 0 <= result <= turns.size
  claim if is_by_day(turns) {
    every i, turn in turns { (turn.day < day) == (i < result) }
  }

  last = turns.last() else return 0
  if last.day < day { turns.size } else { turns_before(turns[..turns.size - 1], day) }
}

pub spec fn is_by_day(turns: [Turn]) -> Bool {
  every later in 0..turns.size {
    every earlier in 0..later { turns[earlier].day < turns[later].day }
  }
}

pub spec fn is_in_order(turns: [Turn], cycle_size: CycleSize) -> Bool {
  every number, turn in turns { turn.intention == number % cycle_size }
}

// Between two turns of one intention, every intention has had a turn.
pub proof fn none_repeats_until_all_have_had_a_turn(
  turns: [Turn],
  cycle_size: CycleSize,
  first: Size,
  again: Size,
  other: Size,
) {
  require is_in_order(turns, cycle_size), other < cycle_size
  require first < again < turns.size, turns[first].intention == turns[again].intention
  claim any between in first..again { turns[between].intention == other }

  // The two turns are at least a whole round apart, so the other's next turn comes between them.
  prove again >= first + cycle_size

  spec round = first / cycle_size + if other < first % cycle_size { 1 } else { 0 }
  spec own = round * cycle_size + other
  prove turns[own].intention == other
}
