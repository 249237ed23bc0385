// A feast's date: one that comes round each year, or a full date on which it falls just once.
import time { Date }
import ./date_rule { DateRule }

pub type FeastDate = yearly(DateRule) | once(Date)

pub FeastDate is Shown, FromText {
  misfit = `must be like "March 25" or "3rd Sunday after Easter", and count under 50 weeks, or be a real date like "2027-06-10"`

  fn text(self) -> Text {
    match self {
      :yearly(rule) => rule.text()
      :once(date) => date.text()
    }
  }

  fn read(text: Str) -> FeastDate? {
    if Date.parse(text) is some(date) { :once(date) } else { :yearly(try DateRule.read(text)) }
  }
}

pub fn FeastDate.is_yearly_leap_day(self) -> Bool { self is :yearly(rule) and rule.is_leap_day() }
