// Fits a cycle of intentions into the ordinary days. Days are numbered from 0, and roster.stet
// says what entries, places and the cursor are.
part fairness, rotation_terms

import ./roster { Roster, Stay }

pub data Turn { day: Size, entry: Size }

pub data Rota { roster: Roster, turns: List<Turn> }

// Gives a turn to each day that's open to one, unless the list is empty then.
pub fn fit(is_open: [Bool], take roster: Roster) -> Rota {
  claim result.roster == roster
  claim every turn in result.turns { turn.day < is_open.size and is_open[turn.day] }
  claim every day in 0..is_open.size {
    if is_open[day] and not roster.is_empty_on(day) {
      any turn in result.turns { turn.day == day }
    }
  }

  claim is_by_day(result.turns)
  claim is_in_order(result.turns, roster)

  var rota = Rota { roster, turns: [] }
  for day, open in is_open {
    if open and rota.due(rota.turns.size, day) is some(entry) {
      rota.turns.push(Turn { day, entry })
    }
  }

  rota
}

// The entry that's due on this day, once `count` turns have been taken.
pub fn Rota.due(self, count: Size, day: Size) -> Size? {
  require count <= @turns.size
  claim match result {
    some(entry) => @roster.is_next(cursor_at(@turns, @roster, count), day, entry)
    none => @roster.is_empty_on(day)
  }

  cursor = if count == 0 { 0 } else { @roster.places[@turns[count - 1].entry] + 1 }
  @roster.next_listed(cursor, day)
}

pub fn count_before(turns: [Turn], day: Size) -> Size {
  claim if is_by_day(turns) { result == turns_before(turns, day) }

  turns.partition_point(turn => turn.day < day)
}

// The day of the entry's own next turn, once `count` turns have been taken.
pub fn next_day_of(turns: [Turn], count: Size, entry: Size, stay: Stay) -> Size? {
  spec later = turns[count..]
  claim if result is some(day) {
    any turn in later { turn.day == day and turn.entry == entry }
  }

  claim if is_by_day(turns) {
    every turn in later {
      if turn.entry == entry and turn.day <= stay.last { result is some(day) and day <= turn.day }
    }
  }

  for turn in turns[count..] {
    if turn.day > stay.last { return none }
    if turn.entry == entry { return turn.day }
  }

  none
}
