// The promise that compares two calendars: editing the list from a date leaves the past alone.
part of calendar

// An edit of the cycle, which inserts `added` intentions at the position `at`. That may be none.
pub spec data CycleEdit { before: Intentions, after: Intentions, at: Size, added: Size }

spec fn CycleEdit.new_position(self, position: Int) -> Int {
  if position < @at { position } else { position + @added }
}

// Each new intention has a `from` after this date. The others only differ in their `until`, and
// don't end before this date if they do.
spec fn CycleEdit.takes_effect_after(self, date: Date) -> Bool {
  @after.begin == @before.begin
    and @at <= @before.cycle.size
    and @after.cycle.size == @before.cycle.size + @added
    and (every position in @at..@at + @added {
      @after.cycle[position].from is some(from) and time.days_between(date, from) > 0
    })
    and every position, was in @before.cycle {
      now = @after.cycle[@new_position(position)]
      now.name == was.name
        and now.from == was.from
        and (now.until == was.until
          or (is_within(date, none, was.until) and is_within(date, none, now.until)))
    }
}

// Adding an intention `from` a date, or ending one `until` a date, never changes which intention
// an earlier day offers, so long as the same days are ordinary.
pub proof fn a_dated_edit_changes_no_earlier_offer(
  change: CycleEdit,
  before: Calendar,
  after: Calendar,
  were: [Day],
  are: [Day],
  day: Size,
) {
  require are_days_before(change, before, after, were, are), day < were.size
  claim offer_alike(were[day], are[day])

  the_past_is_the_same(change, before, after, were, are, day)
  one_day_is_the_same(change, before, after, were[day], are[day], were[were.size - 1].date)
}

// These are the two calendars' days, from when the intentions begin to a date before the edit.
spec fn are_days_before(
  change: CycleEdit,
  before: Calendar,
  after: Calendar,
  were: [Day],
  are: [Day],
) -> Bool {
  before.tradition.intentions == change.before
    and after.tradition.intentions == change.after
    and before.gives_run(were)
    and after.gives_run(are)
    and were.size == are.size
    and were[0].date == change.before.begin
    and change.takes_effect_after(were[were.size - 1].date)
    and every i, was in were { are_kept_alike(was, are[i]) }
}

spec fn are_kept_alike(was: Day, now: Day) -> Bool {
  was.date == now.date and was.principal.rank.is_ordinary == now.principal.rank.is_ordinary
}

spec fn offer_alike(was: Day, now: Day) -> Bool {
  if was.prayer is some(:offered(_)) or now.prayer is some(:offered(_)) { now.prayer == was.prayer }
}

spec fn CycleEdit.of_rosters(self, before: Calendar, after: Calendar) -> RosterEdit {
  RosterEdit {
    before: before.rota.roster,
    after: after.rota.roster,
    at: @at,
    added: @added,
    shift: after.settled.offset(before.settled.first),
  }
}

proof fn the_past_is_the_same(
  change: CycleEdit,
  before: Calendar,
  after: Calendar,
  were: [Day],
  are: [Day],
  day: Size,
) {
  require are_days_before(change, before, after, were, are), day < were.size
  claim change.of_rosters(before, after)
    .keeps_turns(before.past_of(were[day]), after.past_of(are[day]))

  if day > 0 {
    the_past_is_the_same(change, before, after, were, are, day - 1)
    one_day_is_the_same(
      change,
      before,
      after,
      were[day - 1],
      are[day - 1],
      were[were.size - 1].date,
    )
    only_an_offer_moves_the_place(before, change.before, were[day - 1], were[day])
    only_an_offer_moves_the_place(after, change.after, are[day - 1], are[day])
  }
}

proof fn one_day_is_the_same(
  change: CycleEdit,
  before: Calendar,
  after: Calendar,
  was: Day,
  now: Day,
  last: Date,
) {
  spec rosters = change.of_rosters(before, after)

  require before.tradition.intentions == change.before, after.tradition.intentions == change.after
  require before.gives(was), after.gives(now), are_kept_alike(was, now)
  require change.takes_effect_after(last), time.days_between(was.date, last) >= 0
  require rosters.keeps_turns(before.past_of(was), after.past_of(now))

  claim offer_alike(was, now)
  claim if was.prayer is some(:offered(_)) {
    rosters.keeps_turn(before.rota.turns[before.turn_of(was)], after.rota.turns[after.turn_of(now)])
  }

  intentions_fall_on_just_the_ordinary_days(before, was)
  intentions_fall_on_just_the_ordinary_days(after, now)
  the_list_is_the_same(change, was, last)
  an_offer_is_a_turn(before, change.before, was)
  an_offer_is_a_turn(after, change.after, now)
  prove (was.prayer is some(:offered(_))) == (now.prayer is some(:offered(_)))
  if was.prayer is some(:offered(_)) {
    the_rosters_agree(change, before, after, was.date)
    rotation.the_place_is_in_the_cycle(before.rota.turns, before.rota.roster, before.turn_of(was))
    rotation.the_same_turn_follows(
      rosters,
      before.past_of(was),
      after.past_of(now),
      before.rota.turns[before.turn_of(was)],
      after.rota.turns[after.turn_of(now)],
    )
  }
}

proof fn the_rosters_agree(change: CycleEdit, before: Calendar, after: Calendar, date: Date) {
  require before.tradition.intentions == change.before, after.tradition.intentions == change.after
  require change.takes_effect_after(date)
  claim change.of_rosters(before, after).takes_effect_after(before.settled.offset(date))

  spec rosters = change.of_rosters(before, after)
  spec day = before.settled.offset(date)
  prove every position in 0..change.before.cycle.size { rosters.keeps_entry(position, day) } by {
    spec moved = change.new_position(position)
    spec was = change.before.cycle[position]
    spec now = change.after.cycle[moved]
    prove was.name == now.name and was.from == now.from
    prove rosters.after.names[moved] == rosters.before.names[position]
    prove if is_within(date, was.from, none) {
      rosters.after.is_return(moved) == rosters.before.is_return(position)
    } by {
      returns_are_the_rosters(before, change.before)
      returns_are_the_rosters(after, change.after)
      the_returns_are_the_same(change, date)
    }
  }
}

proof fn the_returns_are_the_same(change: CycleEdit, date: Date) {
  require change.takes_effect_after(date), has_separate_periods(change.after.cycle)
  claim every position, was in change.before.cycle {
    if is_within(date, was.from, none) {
      is_return(was, change.before.cycle)
        == is_return(change.after.cycle[change.new_position(position)], change.after.cycle)
    }
  }

  prove every position, now in change.after.cycle {
    if not is_within(date, none, now.until) {
      change.before.cycle.get(if position < change.at { position } else { position - change.added })
        == now
    }
  }
}

proof fn the_list_is_the_same(change: CycleEdit, day: Day, last: Date) {
  require change.takes_effect_after(last), time.days_between(day.date, last) >= 0
  claim every position, now in change.after.cycle {
    is_listed(now, day)
      == if position < change.at {
        is_listed(change.before.cycle[position], day)
      } else {
        position >= change.at + change.added
          and is_listed(change.before.cycle[position - change.added], day)
      }
  }
}
