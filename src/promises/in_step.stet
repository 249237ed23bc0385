// The one argument behind the promises in editing.stet and restarting.stet, and the terms that they
// share. If two calendars have the same list, only numbered differently, and their cursors agree on
// one day, then they offer the same name and their cursors agree on the next.
part of calendar

spec fn are_kept_alike(was: Day, now: Day) -> Bool {
  was.date == now.date and was.principal.rank.is_ordinary == now.principal.rank.is_ordinary
}

spec fn offer_alike(was: Day, now: Day) -> Bool {
  if was.prayer is some(:offered(_)) or now.prayer is some(:offered(_)) { now.prayer == was.prayer }
}

// Takes the cycle's first `cut` entries to its end, and then inserts `added` before the entry `at`.
// Beginning again only does the first, and an edit only does the second.
spec data Renumbering { before: PrayerList, after: PrayerList, cut: Size, at: Size, added: Size }

spec fn Renumbering.new_entry(self, entry: Int) -> Int {
  rotated = steps(@cut, entry, @before.intentions.cycle.size)
  if rotated < @at { rotated } else { rotated + @added }
}

spec fn Renumbering.old_entry(self, entry: Int) -> Int {
  rotated = if entry < @at { entry } else { entry - @added }
  steps(@before.intentions.cycle.size - @cut, rotated, @before.intentions.cycle.size)
}

// Through this date, each old entry has the same name and the same days, and no new one has begun.
spec fn Renumbering.keeps_list_through(self, date: Date) -> Bool {
  @cut <= @before.intentions.cycle.size
    and @at <= @before.intentions.cycle.size
    and @after.intentions.cycle.size == @before.intentions.cycle.size + @added
    and (every entry in @at..@at + @added {
      not is_within(date, @after.intentions.cycle[entry].from, none)
    })
    and every entry, was in @before.intentions.cycle {
      now = @after.intentions.cycle[@new_entry(entry)]
      now.name == was.name
        and now.from == was.from
        and (now.until == was.until
          or (is_within(date, none, was.until) and is_within(date, none, now.until)))
    }
}

// Both cursors are where they started, or both calendars have just offered the same name.
spec fn Renumbering.keeps_cursor(self, was: Int, now: Int) -> Bool {
  (was == @cut and now == 0) or (was > 0 and now - 1 == @new_entry(was - 1))
}

// The day is one of the list's, from `begin` on, and has an offer if it's ordinary and lists
// anyone.
spec fn is_prayer_day(list: PrayerList, day: Day) -> Bool {
  has_list = any intention in list.intentions.cycle { is_listed(intention, day) }
  list.gives(day)
    and day.prayer is not none
    and (day.prayer is some(:offered(_))) == (day.principal.rank.is_ordinary and has_list)
}

spec fn are_prayer_days(list: PrayerList, days: [Day]) -> Bool {
  list.gives_run(days) and every day in days { is_prayer_day(list, day) }
}

proof fn days_from_begin_are_prayer_days(calendar: Calendar, list: PrayerList, days: [Day]) {
  require calendar.prayer_list is some(own) and identical(own, list)
  require calendar.gives_run(days), days[0].date == list.intentions.begin
  claim are_prayer_days(list, days)

  prove every day in days { is_prayer_day(list, day) } by {
    intentions_fall_on_just_the_ordinary_days(calendar, day)
  }
}

proof fn a_run_stays_in_step(change: Renumbering, were: [Day], are: [Day], day: Size) {
  require are_prayer_days(change.before, were), are_prayer_days(change.after, are)
  require day < were.size,
    were.size == are.size,
    every i, was in were { are_kept_alike(was, are[i]) }
  require change.keeps_list_through(were[were.size - 1].date)
  require change.before.cursor_before(were[0]) == change.cut,
    change.after.cursor_before(are[0]) == 0
  claim offer_alike(were[day], are[day])
  claim change.keeps_cursor(
    change.before.cursor_after(were[day]),
    change.after.cursor_after(are[day]),
  )

  if day > 0 { a_run_stays_in_step(change, were, are, day - 1) }
  one_day_stays_in_step(change, were[day], are[day])
}

proof fn one_day_stays_in_step(change: Renumbering, was: Day, now: Day) {
  require is_prayer_day(change.before, was), is_prayer_day(change.after, now)
  require are_kept_alike(was, now), change.keeps_list_through(was.date)
  require change.keeps_cursor(change.before.cursor_before(was), change.after.cursor_before(now))
  claim offer_alike(was, now)
  claim change.keeps_cursor(change.before.cursor_after(was), change.after.cursor_after(now))

  the_list_is_the_same(change, was)
  an_offer_is_a_turn(change.before, was)
  only_an_offer_moves_the_cursor(change.before, was)
  only_an_offer_moves_the_cursor(change.after, now)
  prove (was.prayer is some(:offered(_))) == (now.prayer is some(:offered(_)))
  if was.prayer is some(:offered(_)) {
    spec due = change.before.rota.turns[change.before.turns_before(was)].entry
    the_turn_is_due(change.before, was, due)
    the_same_is_next(change, was, now, due)
    a_name_keeps_its_place(change, was.date, due)
    the_turn_is_due(change.after, now, change.new_entry(due))
  }
}

proof fn the_same_is_next(change: Renumbering, was: Day, now: Day, due: Size) {
  require change.before.gives(was), change.after.gives(now), was.date == now.date
  require change.keeps_list_through(was.date), change.before.is_next(was, due)
  require change.keeps_cursor(change.before.cursor_before(was), change.after.cursor_before(now))
  claim change.after.is_next(now, change.new_entry(due))

  the_list_is_the_same(change, was)
  stays_are_the_list(change.before, was)
  stays_are_the_list(change.after, now)
  a_name_keeps_its_place(change, was.date, due)
  spec roster = change.after.rota.roster
  spec cursor = change.after.cursor_before(now)
  prove every other in 0..roster.stays.size {
    if roster.lists(other, change.after.span.offset(now.date)) {
      roster.distance(cursor, change.new_entry(due)) <= roster.distance(cursor, other)
    }
  } by {
    spec entry = change.old_entry(other)
    prove is_listed(change.after.intentions.cycle[other], was)
    prove change.new_entry(entry) == other and is_listed(change.before.intentions.cycle[entry], was)
    prove change.before.rota.roster.lists(entry, change.before.span.offset(was.date))
    a_name_keeps_its_place(change, was.date, entry)
  }
}

// A new entry can't be the earliest of a name that has already been on the list.
proof fn a_name_keeps_its_place(change: Renumbering, date: Date, entry: Size) {
  require change.keeps_list_through(date)
  require entry < change.before.intentions.cycle.size,
    is_within(date, change.before.intentions.cycle[entry].from, none)

  spec was = change.before.rota.roster.place_of(entry)
  spec now = change.after.rota.roster.place_of(change.new_entry(entry))
  claim now == change.new_entry(was)

  prove not (change.at <= now < change.at + change.added)
  spec other = change.old_entry(now)
  prove change.new_entry(other) == now
  prove every i in 0..change.before.intentions.cycle.size {
    change.after.rota.roster.names[change.new_entry(i)] == change.before.rota.roster.names[i]
  }

  prove change.before.rota.roster.names[other] == change.before.rota.roster.names[entry]
  prove change.after.rota.roster.stays[now].first
    <= change.after.rota.roster.stays[change.new_entry(was)].first
  prove change.before.rota.roster.stays[other].first <= change.before.rota.roster.stays[was].first
}

proof fn the_list_is_the_same(change: Renumbering, day: Day) {
  require change.keeps_list_through(day.date)
  claim every entry, now in change.after.intentions.cycle {
    is_new = change.at <= entry < change.at + change.added
    is_listed(now, day)
      == (not is_new and is_listed(change.before.intentions.cycle[change.old_entry(entry)], day))
  }
}
