// Puts the intentions on a calendar's dates: who is due on each day, who joins and who leaves.
part prayer_list_terms

import time { Date }
import ./day { Day, Leaving, ListChanges, Prayer }
import ./intention { Intention }
import ./roster { Roster, Stay }
import ./rotation { Rota, Turn }
import ./settlement { Settlement }
import ./span { Span }
import ./tradition { Intentions, has_separate_periods }

pub type PrayerList {
  pub readonly intentions: ProofOnly<Intentions>,  // The tradition has them, so they aren't copied.
  pub readonly span: Span,                         // the dates by which days are numbered
  pub readonly rota: Rota,
  changes: Map<Date, ListChanges>,
}
  claim @intentions.cycle.size > 0 and has_separate_periods(@intentions.cycle)
  claim is_roster_of(@rota.roster, @intentions.cycle, @span)
  claim rotation.is_by_day(@rota.turns) and rotation.is_in_order(@rota.turns, @rota.roster)
  claim are_from_begin(@rota.turns, @intentions.begin, @span)
  claim has_true_farewells(@changes, @intentions, @rota.turns)

// The settlement has the span's days, and says which of them are ordinary.
pub fn PrayerList.new(intentions: Intentions, settlement: Settlement, span: Span) -> PrayerList {
  proved require intentions.cycle.size > 0, has_separate_periods(intentions.cycle)
  proved require settlement.days.size == span.offset(span.last) + 1
  claim result.intentions == intentions and result.span == span
  claim result.fills_ordinary_days(settlement)

  first = span.number_of(intentions.begin)
  is_open = List.filled_by(settlement.days.size, number => {
    number >= first and settlement.at(settlement.principal(number)).rank.is_ordinary
  })

  rota = rotation.fit(is_open, roster_of(intentions.cycle, span))
  changes = changes_by_date(intentions, rota.turns)
  PrayerList { intentions: proof_only(intentions), span, rota, changes }
}

fn roster_of(cycle: [Intention], span: Span) -> Roster {
  proved require has_separate_periods(cycle)
  claim is_roster_of(result, cycle, span)

  stays = cycle.map(intention => Stay {
    first: intention.from.map(date => time.days_between(span.first, date)) else Int.min_value(),
    last: intention.until.map(date => time.days_between(span.first, date)) else Int.max_value(),
  })

  Roster(cycle.map(intention => intention.key()), stays)
}

fn changes_by_date(intentions: Intentions, turns: [Turn]) -> Map<Date, ListChanges> {
  claim has_true_farewells(result, intentions, turns)

  // An entry's turns are those of its own period, so all of them count, and no other entry's do.
  var was_offered = List.filled(intentions.cycle.size, false)
  for turn in turns { was_offered[turn.entry] = true }

  var changes = Map<Date, ListChanges>()
  for entry, intention in intentions.cycle {
    invariant has_true_farewells(changes, intentions, turns)

    if intention.from is some(date) and date >= intentions.begin {
      changes.get_or_insert(date, ListChanges {}).joining.push(intention.name)
    }

    if intention.until is some(date) and date >= intentions.begin {
      is_known = was_offered[entry] or (intention.from is some(from) and from >= intentions.begin)
      had_a_turn = if is_known { some(was_offered[entry]) } else { none }
      leaving = Leaving { intention: intention.name, had_a_turn }
      prove is_true_farewell(leaving, date, intentions, turns)
      changes.get_or_insert(date, ListChanges {}).leaving.push(leaving)
    }
  }

  changes
}

// This is none until the intentions begin.
pub fn PrayerList.prayer_on(self, number: Size, intentions: Intentions) -> Prayer? {
  proved require intentions == @intentions
  claim @is_prayer(result, number)

  if number < @span.number_of(intentions.begin) { return none }

  taken = rotation.count_before(@rota.turns, number)
  due = @rota.due(taken, number) else return :list_is_empty
  name = intentions.cycle[due].name
  match rotation.next_day_of(@rota.turns, taken, due, @rota.roster.stays[due]) {
    some(day) if day == number => :offered(name)
    some(day) => :waits(name, @span.date_of(day))
    none if @rota.roster.stays[due].last < @span.size() => :misses(name)
    none => :waits(name, none)
  }
}

pub fn PrayerList.changes_on(self, date: Date) -> ListChanges {
  @changes.get(date) else ListChanges {}
}
