// Days and runs of days, whatever a calendar calls them.

// A day is counted from 1 January 1970 of the civil calendar, so a distance is a subtraction.
pub type Day = Int

// It's 0 for a Sunday, and so on up to 6 for a Saturday.
pub type Weekday = Int where 0 <= it <= 6

pub fn weekday(day: Day) -> Weekday { (day.floor_mod(7) + 4) % 7 }

pub fn is_sunday(day: Day) -> Bool { weekday(day) == 0 }

// A run of days, which includes both of its ends.
pub data Span { first: Day, last: Day } where first <= last

pub fn Span.of_day(day: Day) -> Span { Span { first: day, last: day } }

pub fn Span.between(one: Day, other: Day) -> Span {
  Span { first: min(one, other), last: max(one, other) }
}

pub fn Span.length(self) -> Int { @last - @first + 1 }

pub fn Span.has(self, day: Day) -> Bool { @first <= day <= @last }

pub fn Span.covers(self, other: Span) -> Bool { @has(other.first) and @has(other.last) }

// Returns the shortest span that covers both.
pub fn Span.joined_with(self, other: Span) -> Span {
  Span { first: min(@first, other.first), last: max(@last, other.last) }
}

// Returns the days that are in both spans, if there are any.
pub fn Span.shared_with(self, other: Span) -> Span? {
  claim every day: Day {
    (@has(day) and other.has(day)) == (result is some(shared) and shared.has(day))
  }

  (first, last) = (max(@first, other.first), min(@last, other.last))
  if first <= last { Span { first, last } } else { none }
}

test "spans that touch share a day, and neighbors share none" {
  week = Span.between(7, 1)
  expect week.length() == 7
  expect week.shared_with(Span.between(7, 9)) == Span.between(7, 7)
  expect week.shared_with(Span.between(8, 9)) is none
}
