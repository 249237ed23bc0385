// The one argument behind the promises in editing.stet and restarting.stet, and the terms that they
// share. If two calendars have the same list, only numbered differently, and their cursors agree on
// one day, then they offer the same name and their cursors agree on the next.
part of calendar

spec fn are_kept_alike(was: Day, now: Day) -> Bool {
  was.date == now.date and was.principal.rank.is_ordinary == now.principal.rank.is_ordinary
}

spec fn offer_alike(was: Day, now: Day) -> Bool {
  if was.prayer is some(:offered(_)) or now.prayer is some(:offered(_)) { now.prayer == was.prayer }
}

// Takes the cycle's first `cut` entries to its end, and then inserts `added` before the entry `at`.
// Beginning again only does the first, and an edit only does the second.
spec data Renumbering { before: Intentions, after: Intentions, cut: Size, at: Size, added: Size }

spec fn Renumbering.new_entry(self, entry: Int) -> Int {
  rotated = steps(@cut, entry, @before.cycle.size)
  if rotated < @at { rotated } else { rotated + @added }
}

spec fn Renumbering.old_entry(self, entry: Int) -> Int {
  rotated = if entry < @at { entry } else { entry - @added }
  steps(@before.cycle.size - @cut, rotated, @before.cycle.size)
}

// Through this date, each old entry has the same name and the same days, and no new one has begun.
spec fn Renumbering.keeps_list_through(self, date: Date) -> Bool {
  @cut <= @before.cycle.size
    and @at <= @before.cycle.size
    and @after.cycle.size == @before.cycle.size + @added
    and (every entry in @at..@at + @added { not is_within(date, @after.cycle[entry].from, none) })
    and every entry, was in @before.cycle {
      now = @after.cycle[@new_entry(entry)]
      now.name == was.name
        and now.from == was.from
        and (now.until == was.until
          or (is_within(date, none, was.until) and is_within(date, none, now.until)))
    }
}

// Both cursors are where they started, or both calendars have just offered the same name.
spec fn Renumbering.keeps_cursor(self, was: Int, now: Int) -> Bool {
  (was == @cut and now == 0) or (was > 0 and now - 1 == @new_entry(was - 1))
}

spec fn Renumbering.leads(self, before: Calendar, after: Calendar) -> Bool {
  before.tradition.intentions == @before and after.tradition.intentions == @after
}

// The days are those of the same dates, on which both calendars' intentions have begun.
proof fn a_run_stays_in_step(
  change: Renumbering,
  before: Calendar,
  after: Calendar,
  were: [Day],
  are: [Day],
  day: Size,
) {
  require change.leads(before, after), before.gives_run(were), after.gives_run(are)
  require day < were.size,
    were.size == are.size,
    every i, was in were { are_kept_alike(was, are[i]) }
  require were[0].prayer is not none, are[0].prayer is not none
  require change.keeps_list_through(were[were.size - 1].date)
  require before.cursor_before(were[0]) == change.cut, after.cursor_before(are[0]) == 0
  claim offer_alike(were[day], are[day])
  claim change.keeps_cursor(before.cursor_after(were[day]), after.cursor_after(are[day]))

  if day > 0 {
    a_run_stays_in_step(change, before, after, were, are, day - 1)
  }

  one_day_stays_in_step(change, before, after, were[day], are[day])
}

proof fn one_day_stays_in_step(
  change: Renumbering,
  before: Calendar,
  after: Calendar,
  was: Day,
  now: Day,
) {
  require change.leads(before, after), before.gives(was), after.gives(now)
  require are_kept_alike(was, now), was.prayer is not none, now.prayer is not none
  require change.keeps_list_through(was.date)
  require change.keeps_cursor(before.cursor_before(was), after.cursor_before(now))
  claim offer_alike(was, now)
  claim change.keeps_cursor(before.cursor_after(was), after.cursor_after(now))

  intentions_fall_on_just_the_ordinary_days(before, was)
  intentions_fall_on_just_the_ordinary_days(after, now)
  the_list_is_the_same(change, was)
  an_offer_is_a_turn(before, change.before, was)
  only_an_offer_moves_the_cursor(before, change.before, was)
  only_an_offer_moves_the_cursor(after, change.after, now)
  prove (was.prayer is some(:offered(_))) == (now.prayer is some(:offered(_)))
  if was.prayer is some(:offered(_)) {
    spec due = before.rota.turns[before.turns_before(was)].entry
    the_turn_is_due(before, change.before, was, due)
    the_same_is_next(change, before, after, was, now, due)
    a_name_keeps_its_place(change, before, after, was.date, due)
    the_turn_is_due(after, change.after, now, change.new_entry(due))
  }
}

proof fn the_same_is_next(
  change: Renumbering,
  before: Calendar,
  after: Calendar,
  was: Day,
  now: Day,
  due: Size,
) {
  require change.leads(before, after), before.gives(was), after.gives(now), was.date == now.date
  require change.keeps_list_through(was.date), before.is_next(was, due)
  require change.keeps_cursor(before.cursor_before(was), after.cursor_before(now))
  claim after.is_next(now, change.new_entry(due))

  the_list_is_the_same(change, was)
  stays_are_the_list(before, change.before, was)
  stays_are_the_list(after, change.after, now)
  a_name_keeps_its_place(change, before, after, was.date, due)
  spec roster = after.rota.roster
  spec cursor = after.cursor_before(now)
  prove every other in 0..roster.stays.size {
    if roster.lists(other, after.settled.offset(now.date)) {
      roster.distance(cursor, change.new_entry(due)) <= roster.distance(cursor, other)
    }
  } by {
    spec entry = change.old_entry(other)
    prove is_listed(change.after.cycle[other], was)
    prove change.new_entry(entry) == other and is_listed(change.before.cycle[entry], was)
    prove before.rota.roster.lists(entry, before.settled.offset(was.date))
    a_name_keeps_its_place(change, before, after, was.date, entry)
  }
}

// A new entry can't be the earliest of a name that has already been on the list.
proof fn a_name_keeps_its_place(
  change: Renumbering,
  before: Calendar,
  after: Calendar,
  date: Date,
  entry: Size,
) {
  require change.leads(before, after), change.keeps_list_through(date)
  require entry < change.before.cycle.size, is_within(date, change.before.cycle[entry].from, none)

  spec was = before.rota.roster.place_of(entry)
  spec now = after.rota.roster.place_of(change.new_entry(entry))
  claim now == change.new_entry(was)

  prove not (change.at <= now < change.at + change.added)
  spec other = change.old_entry(now)
  prove change.new_entry(other) == now
  prove every i in 0..change.before.cycle.size {
    after.rota.roster.names[change.new_entry(i)] == before.rota.roster.names[i]
  }

  prove before.rota.roster.names[other] == before.rota.roster.names[entry]
  prove after.rota.roster.stays[now].first <= after.rota.roster.stays[change.new_entry(was)].first
  prove before.rota.roster.stays[other].first <= before.rota.roster.stays[was].first
}

proof fn the_list_is_the_same(change: Renumbering, day: Day) {
  require change.keeps_list_through(day.date)
  claim every entry, now in change.after.cycle {
    is_new = change.at <= entry < change.at + change.added
    is_listed(now, day)
      == (not is_new and is_listed(change.before.cycle[change.old_entry(entry)], day))
  }
}
