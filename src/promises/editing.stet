// The promise that compares two calendars: editing the list from a date leaves the past alone.
part of calendar

// An edit of the cycle, which inserts `added` entries before the entry `at`. That may be none.
pub spec data CycleEdit { before: Intentions, after: Intentions, at: Size, added: Size }

spec fn CycleEdit.new_entry(self, entry: Int) -> Int {
  if entry < @at { entry } else { entry + @added }
}

// Each new entry has a `from` after this date. The others only differ in their `until`, and
// don't end before this date if they do.
spec fn CycleEdit.takes_effect_after(self, date: Date) -> Bool {
  @after.begin == @before.begin
    and @at <= @before.cycle.size
    and @after.cycle.size == @before.cycle.size + @added
    and (every entry in @at..@at + @added {
      @after.cycle[entry].from is some(from) and time.days_between(date, from) > 0
    })
    and every entry, was in @before.cycle {
      now = @after.cycle[@new_entry(entry)]
      now.name == was.name
        and now.from == was.from
        and (now.until == was.until
          or (is_within(date, none, was.until) and is_within(date, none, now.until)))
    }
}

// Adding an intention `from` a date, or ending one `until` a date, never changes which intention
// an earlier day offers, so long as the same days are ordinary.
pub proof fn a_dated_edit_changes_no_earlier_offer(
  change: CycleEdit,
  before: Calendar,
  after: Calendar,
  were: [Day],
  are: [Day],
  day: Size,
) {
  require are_days_before(change, before, after, were, are), day < were.size
  claim offer_alike(were[day], are[day])

  the_cursor_is_the_same(change, before, after, were, are, day)
  one_day_is_the_same(change, before, after, were[day], are[day], were[were.size - 1].date)
}

// These are the two calendars' days, from when the intentions begin to a date before the edit.
spec fn are_days_before(
  change: CycleEdit,
  before: Calendar,
  after: Calendar,
  were: [Day],
  are: [Day],
) -> Bool {
  before.tradition.intentions == change.before
    and after.tradition.intentions == change.after
    and before.gives_run(were)
    and after.gives_run(are)
    and were.size == are.size
    and were[0].date == change.before.begin
    and change.takes_effect_after(were[were.size - 1].date)
    and every i, was in were { are_kept_alike(was, are[i]) }
}

spec fn are_kept_alike(was: Day, now: Day) -> Bool {
  was.date == now.date and was.principal.rank.is_ordinary == now.principal.rank.is_ordinary
}

spec fn offer_alike(was: Day, now: Day) -> Bool {
  if was.prayer is some(:offered(_)) or now.prayer is some(:offered(_)) { now.prayer == was.prayer }
}

// Both calendars have just offered the same name, or else neither has offered any.
spec fn CycleEdit.keeps_cursor(self, was: Int, now: Int) -> Bool { now - 1 == @new_entry(was - 1) }

proof fn the_cursor_is_the_same(
  change: CycleEdit,
  before: Calendar,
  after: Calendar,
  were: [Day],
  are: [Day],
  day: Size,
) {
  require are_days_before(change, before, after, were, are), day < were.size
  claim change.keeps_cursor(before.cursor_before(were[day]), after.cursor_before(are[day]))

  if day > 0 {
    the_cursor_is_the_same(change, before, after, were, are, day - 1)
    one_day_is_the_same(
      change,
      before,
      after,
      were[day - 1],
      are[day - 1],
      were[were.size - 1].date,
    )
  }
}

proof fn one_day_is_the_same(
  change: CycleEdit,
  before: Calendar,
  after: Calendar,
  was: Day,
  now: Day,
  last: Date,
) {
  require before.tradition.intentions == change.before, after.tradition.intentions == change.after
  require before.gives(was), after.gives(now), are_kept_alike(was, now)
  require change.takes_effect_after(last), time.days_between(was.date, last) >= 0
  require change.keeps_cursor(before.cursor_before(was), after.cursor_before(now))
  claim offer_alike(was, now)
  claim change.keeps_cursor(before.cursor_after(was), after.cursor_after(now))

  intentions_fall_on_just_the_ordinary_days(before, was)
  intentions_fall_on_just_the_ordinary_days(after, now)
  the_list_is_the_same(change, was, last)
  an_offer_is_a_turn(before, change.before, was)
  only_an_offer_moves_the_cursor(before, change.before, was)
  only_an_offer_moves_the_cursor(after, change.after, now)
  prove (was.prayer is some(:offered(_))) == (now.prayer is some(:offered(_)))
  if was.prayer is some(:offered(_)) {
    spec due = before.rota.turns[before.turns_before(was)].entry
    the_turn_is_due(before, change.before, was, due)
    the_same_is_next(change, before, after, was, now, due)
    a_name_keeps_its_place(change, before, after, was.date, due)
    the_turn_is_due(after, change.after, now, change.new_entry(due))
  }
}

proof fn the_same_is_next(
  change: CycleEdit,
  before: Calendar,
  after: Calendar,
  was: Day,
  now: Day,
  due: Size,
) {
  require before.tradition.intentions == change.before, after.tradition.intentions == change.after
  require before.gives(was), after.gives(now), was.date == now.date
  require change.takes_effect_after(was.date), before.is_next(was, due)
  require change.keeps_cursor(before.cursor_before(was), after.cursor_before(now))
  claim after.is_next(now, change.new_entry(due))

  the_list_is_the_same(change, was, was.date)
  stays_are_the_list(before, change.before, was)
  stays_are_the_list(after, change.after, now)
  a_name_keeps_its_place(change, before, after, was.date, due)
  spec roster = after.rota.roster
  spec cursor = after.cursor_before(now)
  prove every other in 0..roster.stays.size {
    if roster.lists(other, after.settled.offset(now.date)) {
      roster.distance(cursor, change.new_entry(due)) <= roster.distance(cursor, other)
    }
  } by {
    spec entry = if other < change.at { other } else { other - change.added }
    prove is_listed(change.after.cycle[other], was)
    prove change.new_entry(entry) == other and is_listed(change.before.cycle[entry], was)
    prove before.rota.roster.lists(entry, before.settled.offset(was.date))
    a_name_keeps_its_place(change, before, after, was.date, entry)
  }
}

// A new entry can't be the earliest of a name that has already been on the list.
proof fn a_name_keeps_its_place(
  change: CycleEdit,
  before: Calendar,
  after: Calendar,
  date: Date,
  entry: Size,
) {
  require before.tradition.intentions == change.before, after.tradition.intentions == change.after
  require change.takes_effect_after(date), entry < change.before.cycle.size
  require is_within(date, change.before.cycle[entry].from, none)

  spec was = before.rota.roster.place_of(entry)
  spec now = after.rota.roster.place_of(change.new_entry(entry))
  claim now == change.new_entry(was)

  prove not (change.at <= now < change.at + change.added)
  spec other = if now < change.at { now } else { now - change.added }
  prove change.new_entry(other) == now
  prove every i in 0..change.before.cycle.size {
    after.rota.roster.names[change.new_entry(i)] == before.rota.roster.names[i]
  }

  prove before.rota.roster.names[other] == before.rota.roster.names[entry]
  prove after.rota.roster.stays[now].first <= after.rota.roster.stays[change.new_entry(was)].first
  prove before.rota.roster.stays[other].first <= before.rota.roster.stays[was].first
}

proof fn the_list_is_the_same(change: CycleEdit, day: Day, last: Date) {
  require change.takes_effect_after(last), time.days_between(day.date, last) >= 0
  claim every entry, now in change.after.cycle {
    is_listed(now, day)
      == if entry < change.at {
        is_listed(change.before.cycle[entry], day)
      } else {
        entry >= change.at + change.added
          and is_listed(change.before.cycle[entry - change.added], day)
      }
  }
}
