// Who is on the prayer list on which days, and which of the cycle's entries are one intention. Days
// and entries are both numbered from 0.

// The days on which an entry is on the list. Either end may lie outside the calendar.
pub data Stay { first: Int, last: Int }

pub fn Stay.has(self, day: Size) -> Bool { @first <= day <= @last }

// An intention's *origin* is its entry with the earliest dates. Each of its others is a *return*.
pub type Roster {
  pub readonly names: List<Text>,
  pub readonly stays: List<Stay>,
  pub readonly origins: List<Size>,
  // each stay's first day, or that of stays that it adjoins
  pub readonly unbroken_since: List<Int>,
  pub readonly returns: List<Size>,
}
  claim are_separate(@names, @stays) and are_origins(@origins, @names, @stays)
  claim are_starts_of_runs(@unbroken_since, @names, @stays)
  claim every entry: Size {
    @returns.has(entry) == (entry < @origins.size and @origins[entry] != entry)
  }

pub fn Roster.new(take names: List<Text>, take stays: List<Stay>) -> Roster {
  proved require are_separate(names, stays)
  claim result.names == names and result.stays == stays

  origins = origins_of(names, stays)
  unbroken_since = starts_of_runs(names, stays)
  var returns = List<Size>()
  for entry, origin in origins {
    if origin != entry { returns.push(entry) }
  }

  Roster { names, stays, origins, unbroken_since, returns }
}

fn origins_of(names: [Text], stays: [Stay]) -> List<Size> {
  proved require are_separate(names, stays)
  claim are_origins(result, names, stays)

  var earliest = Map<Text, Size>()
  for entry, name in names {
    invariant every key, found in earliest { found < entry and names[found] == key }
    invariant every done in 0..entry {
      earliest.get(names[done]) is some(found) and stays[found].first <= stays[done].first
    }

    if earliest.get(name) is some(other) and stays[other].first <= stays[entry].first { continue }
    earliest[name] = entry
  }

  names.map(name => earliest[name])
}

fn starts_of_runs(names: [Text], stays: [Stay]) -> List<Int> {
  proved require are_separate(names, stays)
  claim are_starts_of_runs(result, names, stays)

  var by_end = Map<(Text, Int), Size>()
  for entry, stay in stays {
    invariant every (name, last), found in by_end {
      found < entry and names[found] == name and stays[found].last == last
    }

    invariant every done in 0..entry { by_end.has((names[done], stays[done].last)) }

    by_end[(names[entry], stay.last)] = entry
  }

  var starts = stays.map(stay => stay.first)
  by_date = List.filled_by(stays.size, entry => entry).sorted_by(entry => stays[entry].first)
  prove every entry in 0..stays.size { by_date.has(entry) }
  for at, entry in by_date {
    invariant starts.size == stays.size
    invariant every other, start in starts {
      start == stays[other].first or is_start_of_run(start, other, names, stays)
    }

    invariant every done in by_date[..at] { is_start_of_run(starts[done], done, names, stays) }

    first = stays[entry].first
    if first > 0 and by_end.get((names[entry], first - 1)) is some(adjoining) {
      prove by_date.has(adjoining)

      // That stay begins earlier, so its own start has been found.
      prove by_date[..at].has(adjoining)
      starts[entry] = starts[adjoining]
    }
  }

  starts
}

pub spec fn Roster.lists(self, entry: Int, day: Int) -> Bool {
  0 <= entry < @stays.size and @stays[entry].first <= day <= @stays[entry].last
}

pub spec fn Roster.is_return(self, entry: Int) -> Bool {
  0 <= entry < @origins.size and @origins[entry] != entry
}

// Each stay has a day, and no two of one name share any.
pub spec fn are_separate(names: [Text], stays: [Stay]) -> Bool {
  names.size == stays.size and every i, one in stays {
    one.first <= one.last and every j, other in stays {
      i == j or names[i] != names[j] or one.last < other.first or other.last < one.first
    }
  }
}

pub spec fn are_origins(origins: [Size], names: [Text], stays: [Stay]) -> Bool {
  origins.size == names.size and names.size == stays.size and every entry, origin in origins {
    origin < names.size and names[origin] == names[entry] and every other, name in names {
      if name == names[entry] {
        origins[other] == origin and stays[origin].first <= stays[other].first
      }
    }
  }
}

pub spec fn is_named_on(names: [Text], stays: [Stay], name: Text, day: Int) -> Bool {
  names.size == stays.size
    and any entry, stay in stays { names[entry] == name and stay.first <= day <= stay.last }
}

pub spec fn are_starts_of_runs(starts: [Int], names: [Text], stays: [Stay]) -> Bool {
  starts.size == stays.size
    and every entry, start in starts { is_start_of_run(start, entry, names, stays) }
}

// The entry's name is on the list from `start` until the entry begins, but not on the day before,
// unless that's before the calendar.
pub spec fn is_start_of_run(start: Int, entry: Size, names: [Text], stays: [Stay]) -> Bool {
  entry < names.size
    and entry < stays.size
    and start <= stays[entry].first
    and (every day in start..stays[entry].first { is_named_on(names, stays, names[entry], day) })
    and (start <= 0 or not is_named_on(names, stays, names[entry], start - 1))
}

pub proof fn Roster.a_first_period_adjoins_none(self, entry: Size) {
  require entry < @stays.size, not @is_return(entry)
  claim @unbroken_since[entry] == @stays[entry].first
}
