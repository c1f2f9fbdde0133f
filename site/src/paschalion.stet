// The dates of Pascha: those that the scribe has entered, and a reckoning for every other year.
import json { Json }
import ./calendar { Calendar }
import ./days { Day, Span, is_sunday }

// Pascha falls from 22 March to 25 April of the Old Calendar, whichever calendar a house keeps.
pub fn limits(year: Int) -> Span {
  Span.between(Calendar.julian.day_of(year, 3, 22), Calendar.julian.day_of(year, 4, 25))
}

// Returns the Sunday after the full moon of the nineteen-year Alexandrian cycle.
pub fn reckoned(year: Int) -> Day {
  claim is_sunday(result)

  full_moon = Calendar.julian.day_of(year, 3, 21) + (19 * (year % 19) + 15) % 30
  full_moon + 7 - days.weekday(full_moon)
}

// It holds a day and not a date, so that a change of calendar leaves Pascha where it is.
data Entry { year: calendar.Year, day: Day } where is_sunday(day) and limits(year).has(day)

pub type Paschalion { entries: List<Entry> = [] }
pub Paschalion is Json

pub type Refusal = out_of_season | not_a_sunday

pub fn Paschalion.new() -> Paschalion { Paschalion {} }

pub fn Paschalion.entered(self, year: Int) -> Day? {
  @entries.first_where(entry => entry.year == year)?.day
}

pub fn Paschalion.pascha(self, year: Int) -> Day {
  claim is_sunday(result)
  claim if @entered(year) is some(day) { result == day }

  @entered(year) else reckoned(year)
}

pub fn Paschalion.enter(edit self, year: calendar.Year, day: Day) {
  claim succeeds == (is_sunday(day) and limits(year).has(day))
  claim if succeeds { @pascha(year) == day } else { identical(self, old self) }
  claim every other: Int {
    other == year or @entered(other) == (old self).entered(other)
  }

  if not limits(year).has(day) { fail Refusal.out_of_season }
  if not is_sunday(day) { fail Refusal.not_a_sunday }
  @forget(year)
  @entries.insert(0, Entry { year, day })
}

pub fn Paschalion.forget(edit self, year: Int) {
  claim @entered(year) is none
  claim every other: Int {
    other == year or @entered(other) == (old self).entered(other)
  }

  @entries.retain(entry => entry.year != year)
}
