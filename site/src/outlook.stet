// Looks ahead, past the year that's shown.
import ./booklets { Booklet }
import ./calendar { Year }
import ./days { Day }
import ./house { House }
import ./meetings { meetings }
import ./placing { place }
import ./plan { plan_year }
import ./rules { Pair }

pub const years_searched = 100

// Finds the next year in which each of these combinations comes round on one of its days.
pub fn next_meetings(house: House, today: Day, asked: [Booklet]) -> Map<Booklet, Year> {
  var by_pair = Map<Pair, List<Booklet>>()
  for booklet in asked { by_pair.get_or_insert(booklet.pair(), []).push(booklet) }

  this_year = house.calendar.date_of(today).year
  var next = Map<Booklet, Year>()
  for number in this_year..this_year + years_searched {
    year = Year.of(number) else continue
    alignment = house.alignment(year)
    for meeting in meetings(
      place(house.seasons, house.rules, alignment),
      house.rules,
      house.made,
      alignment,
    ) {
      if meeting.shared.last < today { continue }

      booklets = by_pair.get(meeting.pair) else continue
      for booklet in booklets {
        if booklet.days.covers(meeting.shared.first, alignment.pascha) and not next.has(booklet) {
          next[booklet] = year
        }
      }
    }
  }

  next
}

// Returns the day on which copying for the next year begins, if that's before this one is out.
pub fn early_start(house: House, year: Year) -> Day? {
  next = plan_year(house, try Year.of(year + 1))
  first = try next.jobs.filter_map(job => job.stint.map(stint => stint.span.first)).min()
  if first < next.span.first { first } else { none }
}
