// A small year that the tests of the rules share.
import ./calendar { Calendar, Month }
import ./chosen_days { ChosenDays, Run }
import ./days { Day, Weekday }
import ./rules { Pair }
import ./seasons { Alignment, Offset, Season }

pub fn in_2027(month: Month, day: Int) -> Day { Calendar.revised.day_of(2027, month, day) }

pub const year_2027 = Alignment { calendar: :revised, year: 2027, pascha: in_2027(5, 2) }

// In 2027 the saint's two days, 28 and 29 April, fall in Holy Week.
pub const spring: List<Season> = [
  Season { id: 1, name: "Saint", anchor: :date(4, 28), length: 2 },
  Season { id: 2, name: "Holy Week", anchor: :pascha(-6), length: 6 },
  Season { id: 3, name: "Bright Week", anchor: :pascha(0), length: 7 },
]

pub const in_holy_week = Pair { fixed: 1, movable: 2 }
pub const in_bright_week = Pair { fixed: 1, movable: 3 }

pub fn on_weekdays(chosen: [Weekday]) -> ChosenDays {
  var is_chosen = [false; 7]
  for weekday in chosen { is_chosen[weekday] = true }
  :weekdays(is_chosen)
}

pub fn from_pascha(first: Offset, last: Offset) -> ChosenDays { :from_pascha(Run { first, last }) }

pub const weekend = on_weekdays([6, 0])
