// Why two rosters that agree up to some day give the same turns until then.
part of rotation

// `after` has `added` more entries at the position `at`, and its days' numbers are `shift` higher.
pub spec data RosterEdit { before: Roster, after: Roster, at: Size, added: Size, shift: Int }

pub spec fn RosterEdit.moved(self, entry: Int) -> Int {
  if entry < @at { entry } else { entry + @added }
}

pub spec fn RosterEdit.takes_effect_after(self, day: Int) -> Bool {
  @at <= @before.stays.size
    and @after.stays.size == @before.stays.size + @added
    and (every entry in @at..@at + @added { @after.stays[entry].first > day + @shift })
    and every entry in 0..@before.stays.size { @keeps_entry(entry, day) }
}

pub spec fn RosterEdit.keeps_entry(self, entry: Size, day: Int) -> Bool {
  was = @before.stays.get(entry) else return false
  now = @after.stays.get(@moved(entry)) else return false
  @after.names[@moved(entry)] == @before.names[entry]
    and (now.first == was.first + @shift or (now.first < 0 and was.first < 0))
    and (now.last == was.last + @shift or (now.last >= day + @shift and was.last >= day))
    and if was.first <= day { @after.is_return(@moved(entry)) == @before.is_return(entry) }
}

pub spec fn RosterEdit.keeps_turn(self, was: Turn, now: Turn) -> Bool {
  was.intention < @before.stays.size
    and now.day == was.day + @shift
    and now.intention == @moved(was.intention)
    and now.place - 1 == @moved(was.place - 1)
}

pub spec fn RosterEdit.keeps_turns(self, were: [Turn], are: [Turn]) -> Bool {
  were.size == are.size and every i, was in were { @keeps_turn(was, are[i]) }
}

// The edit is still to come on this day, and the turns so far are the same.
pub spec fn RosterEdit.is_unfelt(self, were: [Turn], are: [Turn], day: Int) -> Bool {
  day >= 0
    and day + @shift >= 0
    and @takes_effect_after(day)
    and @keeps_turns(were, are)
    and every turn in were { turn.day < day }
}

proof fn the_same_names_are_listed(change: RosterEdit, day: Int, name: Text, earlier: Int) {
  require change.takes_effect_after(day), 0 <= earlier <= day, earlier + change.shift >= 0
  claim is_named_on(change.before.names, change.before.stays, name, earlier)
    == is_named_on(change.after.names, change.after.stays, name, earlier + change.shift)

  the_same_entries_are_listed(change, day, earlier)
}

proof fn the_same_entries_are_listed(change: RosterEdit, day: Int, earlier: Int) {
  require change.takes_effect_after(day), 0 <= earlier <= day, earlier + change.shift >= 0
  claim every entry in 0..change.before.stays.size {
    change.before.lists(entry, earlier)
      == change.after.lists(change.moved(entry), earlier + change.shift)
  }

  claim every entry in 0..change.after.stays.size {
    was = if entry < change.at { entry } else { entry - change.added }
    if change.after.lists(entry, earlier + change.shift) {
      change.before.lists(was, earlier) and change.moved(was) == entry
    }
  }
}

proof fn the_last_turn_is_the_same(
  change: RosterEdit,
  were: [Turn],
  are: [Turn],
  day: Int,
  entry: Size,
) {
  require change.is_unfelt(were, are, day), entry < change.before.stays.size
  claim last_turn_of(change.before, were, entry)
    == last_turn_of(change.after, are, change.moved(entry))
}

proof fn the_same_is_owed(
  change: RosterEdit,
  were: [Turn],
  are: [Turn],
  day: Int,
  entry: Size,
  next: Size,
) {
  spec before = change.before
  spec after = change.after

  require change.is_unfelt(were, are, day), entry < before.stays.size, next < before.stays.size

  claim is_owed_before(before, were, day, entry, next)
    == is_owed_before(after, are, day + change.shift, change.moved(entry), change.moved(next))

  the_last_turn_is_the_same(change, were, are, day, entry)
  spec last = last_turn_of(before, were, next)
  if before.lists(entry, day) and last >= 0 {
    spec since =
      max(before.unbroken_since[entry], after.unbroken_since[change.moved(entry)] - change.shift)
    if since > were[last].day {
      the_same_names_are_listed(change, day, before.names[entry], since - 1)
    }
  }
}

proof fn the_same_is_ready(change: RosterEdit, were: [Turn], are: [Turn], day: Int, entry: Size) {
  require change.is_unfelt(were, are, day), entry < change.before.stays.size
  claim is_ready(change.before, were, day, entry)
    == is_ready(change.after, are, day + change.shift, change.moved(entry))

  the_same_entries_are_listed(change, day, day)
  the_last_turn_is_the_same(change, were, are, day, entry)
  prove every other in 0..change.before.stays.size {
    is_owed_before(change.before, were, day, other, entry) == is_owed_before(
      change.after,
      are,
      day + change.shift,
      change.moved(other),
      change.moved(entry),
    )
  } by {
    the_same_is_owed(change, were, are, day, other, entry)
  }
}

proof fn the_same_is_next(change: RosterEdit, were: [Turn], are: [Turn], day: Int, next: Size) {
  require change.is_unfelt(were, are, day), is_next(change.before, were, day, next)
  require place_of(were) <= change.before.stays.size
  claim is_next(change.after, are, day + change.shift, change.moved(next))

  the_same_entries_are_listed(change, day, day)
  prove place_of(are) - 1 == change.moved(place_of(were) - 1)
  prove every other in 0..change.before.stays.size {
    is_ready(change.before, were, day, other)
      == is_ready(change.after, are, day + change.shift, change.moved(other))
  } by {
    the_same_is_ready(change, were, are, day, other)
  }
}

proof fn the_same_goes_first(
  change: RosterEdit,
  were: [Turn],
  are: [Turn],
  day: Int,
  entry: Size,
  next: Size,
) {
  require change.is_unfelt(were, are, day), next < change.before.stays.size
  require goes_first(change.before, were, day, entry, next)
  claim goes_first(change.after, are, day + change.shift, change.moved(entry), change.moved(next))

  the_same_entries_are_listed(change, day, day)
  prove every other in 0..change.before.stays.size {
    last_turn_of(change.before, were, other) == last_turn_of(change.after, are, change.moved(other))
      and is_owed_before(change.before, were, day, other, next) == is_owed_before(
        change.after,
        are,
        day + change.shift,
        change.moved(other),
        change.moved(next),
      )
  } by {
    the_last_turn_is_the_same(change, were, are, day, other)
    the_same_is_owed(change, were, are, day, other, next)
  }
}

pub proof fn the_same_turn_follows(
  change: RosterEdit,
  were: [Turn],
  are: [Turn],
  was: Turn,
  now: Turn,
) {
  require change.is_unfelt(were, are, was.day), now.day == was.day + change.shift
  require follows(change.before, were, was), follows(change.after, are, now)
  require place_of(were) <= change.before.stays.size
  claim change.keeps_turn(was, now)

  prove every next in 0..change.before.stays.size {
    if is_next(change.before, were, was.day, next)
        and goes_first(change.before, were, was.day, was.intention, next) {
      change.keeps_turn(was, now)
    }
  } by {
    the_same_is_next(change, were, are, was.day, next)
    the_same_goes_first(change, were, are, was.day, was.intention, next)
  }
}
