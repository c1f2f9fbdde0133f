// The plan for one year, which is worked out afresh from the house's records.
import ./booklets
import ./calendar { Year }
import ./copying { Job, Workdays }
import ./days { Day, Span }
import ./house { House }
import ./meetings { Meeting }
import ./placing { Observance, place }

// The meetings and the jobs are in order of date.
pub data Plan {
  year: Year,
  span: Span,
  pascha: Day,
  observances: List<Observance>,
  meetings: List<Meeting>,
  workdays: Workdays,
  jobs: List<Job>,
}

pub fn plan_year(house: House, year: Year) -> Plan {
  // A movable observance keeps its exact distance from Pascha, unless a house rule transfers it.
  claim every placed in result.observances {
    if placed.season.anchor is :pascha(offset) {
      placed.kept().first == house.paschalion.pascha(year) + offset
        or house.rules.any(
          rule => rule.transfers(placed.season.id) and rule.covers(rule.pair, year)
        )
    }
  }

  // A booklet that has been made is never scheduled again.
  claim every job in result.jobs { not house.made.has(job.booklet.pair) }

  // The choir never comes to a combined service whose booklet nobody was told to copy.
  claim every meeting in result.meetings {
    if meeting.outcome is :combined(_) {
      house.made.has(meeting.pair) or result.jobs.any(job => job.booklet.pair == meeting.pair)
    }
  }

  alignment = house.alignment(year)
  observances = place(house.seasons, house.rules, alignment)
  found = meetings.meetings(observances, house.rules, year)
  wanted = booklets.wanted(found, house.made, house.rehearsal_days)
  workdays = workdays_for(house, year)
  Plan {
    year,
    span: house.calendar.year_span(year),
    pascha: alignment.pascha,
    observances,
    meetings: found,
    workdays,
    jobs: copying.schedule(wanted, house.scribes.size, workdays).reversed(),
  }
}

// Copying for an early feast may have to begin in the year before.
fn workdays_for(house: House, year: Year) -> Workdays {
  first = Year.of(year - 1) else year
  var rests = List<Span>()
  for each_year in first..=year {
    span = house.calendar.year_span(each_year)
    for placed in place(house.seasons, house.rules, house.alignment(each_year)) {
      if placed.season.is_rest and placed.kept().shared_with(span) is some(rest) {
        rests.push(rest)
      }
    }
  }

  Workdays { earliest: house.calendar.year_span(first).first, rests }
}

pub fn Plan.undecided_count(self) -> Size {
  @meetings.count(meeting => meeting.outcome == :undecided)
}

// Cuts off whatever part of a span runs over the year's ends. One that's wholly outside is kept.
pub fn Plan.in_sight(self, span: Span) -> Span { span.shared_with(@span) else span }
