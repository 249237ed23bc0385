// Lays a day out as plain text.
import ./day { Day }
import ./explain { long_date }

// The daily sheet: what's kept and prayed for, and then the reasons.
pub fn daily(day: Day) -> Text {
  claim result.ends_with(reasons(day))

  var sheet = "{long_date(day.date)}\n"
  sheet.add(field("Season", day.season))
  sheet.add(field("Day", day.principal.title()))
  for name in mentions(day) { sheet.add(field("Mentioned", name)) }

  evening = if day.evening.reason.is_eve {
    "Eve of {day.evening.tomorrow.name}"
  } else {
    day.principal.name
  }

  sheet.add(field("Evening", evening))
  if day.prayer is some(:offered(intention)) { sheet.add(field("Intention", intention)) }

  sheet + reasons(day)
}

// The day's line in a summary of the year.
pub fn summary(day: Day) -> Text {
  var line = "{day.date}  {day.principal.name}"
  if day.arrival is some(arrival) { line.add(" (from {arrival.from})") }
  if day.prayer is some(:offered(intention)) { line.add(" | {intention}") }
  line + "\n"
}

// The reasons alone, under their date. This is empty if nothing moved.
pub fn moves(day: Day) -> Text {
  claim result.ends_with(reasons(day))

  lines = reasons(day)
  if lines.is_empty() { "" } else { "{long_date(day.date)}\n{lines}" }
}

fn mentions(day: Day) -> List<Text> {
  claim every name: Text {
    result.has(name) == any other in day.yielded {
      other.observance.name == name and other.outcome is :mentioned
    }
  }

  day.yielded.filter(other => other.outcome is :mentioned).map(other => other.observance.name)
}

fn field(label: Str, value: Str) -> Text { "  {"{label}:".pad_end(11)}{value}\n" }

fn reasons(day: Day) -> Text {
  claim result == explain.moves(day).flat_map(sentence => "  - {sentence}\n".bytes)

  explain.moves(day).map(sentence => "  - {sentence}\n").join("")
}
