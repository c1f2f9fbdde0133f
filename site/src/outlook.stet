// Looks ahead for the next year in which each combination comes round.
import ./calendar { Year }
import ./days { Day }
import ./house { House }
import ./meetings { meetings }
import ./placing { place }
import ./rules { Pair }

pub const years_searched = 100

pub fn next_meetings(house: House, today: Day) -> Map<Pair, Year> {
  this_year = house.calendar.date_of(today).year
  var next = Map<Pair, Year>()
  for number in this_year..this_year + years_searched {
    year = Year.of(number) else continue
    observances = place(house.seasons, house.rules, house.alignment(year))
    for meeting in meetings(observances, house.rules, year) {
      if meeting.shared.last >= today and not next.has(meeting.pair) { next[meeting.pair] = year }
    }
  }

  next
}
