import time
import ./days

type DayOfYear = Int where 0 <= it <= 365

test "the New Calendar agrees with the standard library" (year: Year, offset: DayOfYear) {
  day = Calendar.revised.day_of(year, 1, 1) + offset
  civil = time.Date.from_day_number(day)
  expect Calendar.revised.date_of(day)
    == Date { year: civil.year, month: civil.month, day: civil.day }
  expect days.weekday(day) == civil.weekday() % 7
}

test "a day's date leads back to it" (calendar: Calendar, year: Year, offset: DayOfYear) {
  day = calendar.day_of(year, 1, 1) + offset
  date = calendar.date_of(day)
  expect calendar.day_of(date.year, date.month, date.day) == day
}

test "the Old Calendar falls a day further behind in 1900 and in 2100" {
  for (year, gap) in [(1899, 12), (1900, 13), (2027, 13), (2099, 13), (2100, 14)] {
    expect Calendar.julian.day_of(year, 3, 25) - Calendar.revised.day_of(year, 3, 25) == gap
  }
}

test "29 February is kept on the 28th in a common year" {
  expect Calendar.revised.day_of(2027, 2, 29) == Calendar.revised.day_of(2027, 2, 28)
  expect Calendar.revised.month_span(2028, 2).length() == 29
  expect Calendar.revised.year_span(2100).length() == 365
  expect Calendar.julian.year_span(2100).length() == 366
}
