// Who is on the prayer list on which days, and which of the cycle's entries are one intention. Days
// and entries are both numbered from 0.

// The days on which an entry is on the list. Either end may lie outside the calendar.
pub data Stay { first: Int, last: Int }

pub fn Stay.has(self, day: Size) -> Bool { @first <= day <= @last }

// An intention's *origin* is its entry with the earliest dates. Each of its others is a *return*.
pub type Roster {
  pub readonly names: List<Text>,
  pub readonly stays: List<Stay>,
  pub readonly origins: List<Size>,
  // each stay's first day, or that of stays that it adjoins
  pub readonly unbroken_since: List<Int>,
  pub readonly returns: List<Size>,
}

pub fn Roster.new(take names: List<Text>, take stays: List<Stay>) -> Roster {
  origins = origins_of(names, stays)
  unbroken_since = starts_of_runs(origins, stays)
  var returns = List<Size>()
  for entry, origin in origins {
    if origin != entry { returns.push(entry) }
  }

  Roster { names, stays, origins, unbroken_since, returns }
}

fn origins_of(names: [Text], stays: [Stay]) -> List<Size> {
  var earliest = Map<Text, Size>()
  for entry, name in names {
    if earliest.get(name) is some(other) and stays[other].first <= stays[entry].first { continue }
    earliest[name] = entry
  }

  names.map(name => earliest[name])
}

fn starts_of_runs(origins: [Size], stays: [Stay]) -> List<Int> {
  var by_end = Map<(Size, Int), Size>()
  for entry, stay in stays { by_end[(origins[entry], stay.last)] = entry }

  var starts = stays.map(stay => stay.first)
  by_date = List.filled_by(stays.size, entry => entry).sorted_by(entry => stays[entry].first)
  for entry in by_date {
    first = stays[entry].first
    if first > 0 and by_end.get((origins[entry], first - 1)) is some(adjoining) {
      starts[entry] = starts[adjoining]
    }
  }

  starts
}
