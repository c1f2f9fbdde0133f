// Looks ahead, past the year that's shown.
import ./calendar { Year }
import ./days { Day }
import ./editions { Edition }
import ./house { House }
import ./meetings { meetings }
import ./placing { place }
import ./plan { plan_year }
import ./rules { Pair }

pub const years_searched = 100

// Finds the next year in which each of these combinations comes round on one of its days.
pub fn next_meetings(house: House, today: Day, asked: [Edition]) -> Map<Edition, Year> {
  var by_pair = Map<Pair, List<Edition>>()
  for edition in asked { by_pair.get_or_insert(edition.pair(), []).push(edition) }

  this_year = house.calendar.date_of(today).year
  var next = Map<Edition, Year>()
  for number in this_year..this_year + years_searched {
    year = Year.of(number) else continue
    alignment = house.alignment(year)
    for meeting in meetings(
      place(house.seasons, house.rules, alignment),
      house.rules,
      house.made,
      alignment,
    ) {
      if meeting.shared.last < today { continue }

      editions = by_pair.get(meeting.pair) else continue
      for edition in editions {
        if edition.days.covers(meeting.shared.first, alignment.pascha) and not next.has(edition) {
          next[edition] = year
        }
      }
    }
  }

  next
}

// Returns the day on which copying for the next year begins, if that's before this one is out.
pub fn early_start(house: House, year: Year) -> Day? {
  next = plan_year(house, try Year.of(year + 1))
  first = try next.jobs.filter_map(job => job.stint.map(stint => stint.span.first)).min()
  if first < next.span.first { first } else { none }
}
