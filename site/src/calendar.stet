// The two calendars by which a Greek house may keep its fixed feasts.
import json { Json }
import ./days { Day, Span }

// The New Calendar is the same as the civil one from March 1600 to February 2800. These years lie
// well inside that, since a plan also looks at the years on either side of its own.
pub const first_year = 1700
pub const last_year = 2700

pub type Year = Int where first_year <= it <= last_year
pub type Month = Int where 1 <= it <= 12

pub table Calendar | label: Str {
  revised          | "New Calendar"
  julian           | "Old Calendar"
}

pub Calendar is Json

pub data Date { year: Int, month: Month, day: Int }

// The most days that a month ever has.
pub table longest_month(month: Month) -> Int {
  2                 => 29
  4 or 6 or 9 or 11 => 30
  else              => 31
}

fn Calendar.is_leap(self, year: Int) -> Bool {
  year % 4 == 0 and (self == :julian or year % 100 != 0 or year % 400 == 0)
}

fn Calendar.month_length(self, year: Int, month: Month) -> Int {
  if month == 2 and not @is_leap(year) { 28 } else { longest_month(month) }
}

// A date past the end of its month is taken as the month's last day. That is how a feast of
// 29 February is kept in a common year.
pub fn Calendar.day_of(self, year: Int, month: Month, day: Int) -> Day {
  // Counting from March puts the leap day at the end of the year.
  (years, months) = if month < 3 { (year - 1, month + 9) } else { (year, month - 3) }
  since_march = (153 * months + 2) / 5 + min(day, @month_length(year, month)) - 1
  count = 365 * years + years / 4 + since_march
  match self {
    :revised => count - years / 100 + years / 400 - 719_468
    :julian => count - 719_470
  }
}

pub fn Calendar.date_of(self, day: Day) -> Date {
  var year = 1971 + day.floor_div(365)
  while @day_of(year, 1, 1) > day { year -= 1 }

  var month: Month = 12
  while @day_of(year, month, 1) > day { month -= 1 }

  Date { year, month, day: day - @day_of(year, month, 1) + 1 }
}

pub fn Calendar.month_span(self, year: Int, month: Month) -> Span {
  Span.between(@day_of(year, month, 1), @day_of(year, month, 31))
}

pub fn Calendar.year_span(self, year: Int) -> Span {
  Span.between(@day_of(year, 1, 1), @day_of(year, 12, 31))
}
