// The plan for one year, which is worked out afresh from the house's records.
import ./begun
import ./booklets { Booklet }
import ./calendar { Year }
import ./copying { Job, Workdays }
import ./days { Day, Span }
import ./house { House }
import ./meetings { Meeting }
import ./needs
import ./placing { Observance, place }
import ./rules { Rule, have_own_scopes }
import ./seasons { Alignment }
import ./terms

part proofs/plan

// The meetings and the jobs are in order of date.
pub data Plan {
  year: Year,
  span: Span,
  pascha: Day,
  observances: List<Observance>,
  meetings: List<Meeting>,
  workdays: Workdays,
  jobs: List<Job>,
}

pub fn plan_year(house: House, year: Year) -> Plan {
  spec aligned = terms.alignment_of(house, year)
  claim terminates
  claim result.year == year and result.span == house.calendar.year_span(year)
  claim result.pascha == house.paschalion.pascha(year)

  // Each season starts from its proper days, and is transferred just when a meeting calls for it.
  claim terms.lays_out(result.observances, house.seasons, aligned)
  claim terms.are_lawfully_moved(result.observances, house.rules, aligned)
  claim terms.no_transfer_is_due(result.observances, house.rules, aligned)

  // However the rules are written, no feast is dropped from the plan or cut short.
  claim every season in house.seasons { result.observances.any(placed => placed.season == season) }
  claim every placed in result.observances {
    placed.kept().last == placed.kept().first + placed.season.length - 1
  }

  // No transfer takes a season into or out of the year, where another plan would know nothing of
  // it.
  claim terms.stay_in_year(result.observances, result.span)

  // A movable observance keeps its exact distance from Pascha, unless on those very days it met a
  // fixed one to which this year's rule makes it give way.
  claim every placed in result.observances {
    if placed.season.anchor is :pascha(offset) {
      placed.kept().first == result.pascha + offset
        or terms.had_to_give_way(placed, result.observances, house.rules, aligned)
    }
  }

  // The meetings that are listed are just those that happen, and each goes by its rule.
  claim terms.are_in_order(result.meetings)
  claim terms.lists_each_meeting(result.meetings, result.observances)
  claim terms.lists_each_transfer(result.meetings, result.observances)
  claim every meeting in result.meetings { terms.really_happens(meeting, result.observances) }
  claim every meeting in result.meetings { terms.follows_its_rule(meeting, house.rules, aligned) }

  // No rule decides a meeting whose day it doesn't cover.
  claim every meeting in result.meetings {
    if meeting.rule is some(rule) {
      terms.falls_on(meeting.shared.first, rule.days, result.pascha)
    } else {
      meeting.outcome is :undecided(_)
    }
  }

  // Wherever a fixed and a movable observance share a day with no rule, the scribe is asked.
  claim terms.asks_where_no_rule_is(result.meetings, result.observances, house.rules, aligned)

  // The scribe is never asked what a rule settles.
  claim every meeting in result.meetings {
    terms.gives_true_reason(meeting, result.observances, house.rules, aligned)
  }

  // A booklet that has been made is never scheduled again.
  claim every job in result.jobs { not house.made.has(job.need.booklet) }

  // A meeting's booklet is said to be on the shelf just if one there serves it.
  claim every meeting in result.meetings {
    terms.names_what_serves(meeting, house.made, result.pascha)
  }

  // The choir never comes to a combined service whose booklet nobody was told to copy.
  claim every meeting in result.meetings {
    if meeting.outcome is :combined(_) {
      meeting.served_by is not none
        or result.jobs.any(job => terms.lacks(meeting, job.need.booklet))
    }
  }

  claim every rule in house.rules {
    every day: Day {
      if terms.is_to_be_combined(rule, day, result.observances, house.rules, aligned) {
        house.made.any(booklet => terms.serves(booklet, rule, day, result.pascha))
          or result.jobs.any(job => terms.serves(job.need.booklet, rule, day, result.pascha))
      }
    }
  }

  // Nobody copies a booklet that no rule asks for, or is still copying when rehearsals begin.
  claim every job in result.jobs {
    terms.is_called_for(job.need, result.meetings, house.rehearsal_days)
  }

  claim every job in result.jobs { copying.is_timely(job, result.workdays) }

  // A begun booklet keeps its scribe and its first day, or else the plan says that it no longer
  // fits.
  claim every job in result.jobs {
    terms.goes_by_its_mark(job, result.jobs, house.begun, year, house.scribes, result.workdays)
  }

  // Copying time is laid for every job, unless no scribe has room for it.
  claim every job in result.jobs {
    copying.is_fitted_in(job, result.jobs, house.scribes.size, result.workdays)
  }

  // The workdays are the house's own, so nobody copies while the plan keeps a season of rest.
  claim every day: Day {
    result.workdays.has(day) == terms.is_workday(day, house, year, result.observances)
  }

  claim every placed in result.observances {
    every day in result.span.first..=result.span.last {
      if placed.season.is_rest and placed.kept().has(day) { not result.workdays.has(day) }
    }
  }

  // No booklet is listed twice, and no scribe has two at once.
  claim every i, job in result.jobs {
    every j, other in result.jobs {
      i == j or (job.need.booklet != other.need.booklet and not copying.clash(job, other))
    }
  }

  alignment = house.alignment(year)
  observances = place(house.seasons, house.rules, alignment)
  proof first_transfer_has_cause(observances, house.rules, alignment)
  found = meetings.meetings(observances, house.rules, house.made, alignment)
  proof uncovered_is_undecided(found, observances, house.rules, alignment)

  wanted = needs.wanted(found, house.rehearsal_days)
  workdays = workdays_for(house, year, observances)
  listed = begun.list_jobs(wanted, house.begun, year, house.scribes, workdays)
  jobs = copying.schedule(listed, house.scribes.size, workdays)
  proof ruled_is_provided(found, observances, jobs, house.rules, house.made, alignment)
  Plan {
    year,
    span: house.calendar.year_span(year),
    pascha: alignment.pascha,
    observances,
    meetings: found,
    workdays,
    jobs,
  }
}

// Copying for an early feast may have to begin in the year before.
fn workdays_for(house: House, year: Year, observances: [Observance]) -> Workdays {
  claim every day: Day {
    result.has(day) == terms.is_workday(day, house, year, observances)
  }

  span = house.calendar.year_span(year)
  last_span = house.calendar.year_span(Year.of(year - 1) else year)

  rests = rests_by_plan_of(year - 1, house) + rests_of(observances, span)
  Workdays { earliest: last_span.first, latest: span.last, rests }
}

fn rests_by_plan_of(number: Int, house: House) -> List<Span> {
  claim every day: Day {
    result.any(rest => rest.has(day)) == terms.rests_by_plan_of(number, day, house)
  }

  year = Year.of(number) else return []
  rests_of(place(house.seasons, house.rules, house.alignment(year)), house.calendar.year_span(year))
}

// Outside this year a season may yet be moved by that year's plan, so those days don't count.
fn rests_of(observances: [Observance], year_span: Span) -> List<Span> {
  claim every day: Day {
    result.any(rest => rest.has(day)) == terms.rests_on(day, observances, year_span)
  }

  observances.filter_map(placed => {
    if not placed.season.is_rest { return none }
    placed.kept().shared_with(year_span)
  })
}

pub fn Plan.undecided_count(self) -> Size {
  @meetings.count(meeting => meeting.outcome is :undecided(_))
}

// Cuts off whatever part of a span runs over the year's ends. One that's wholly outside is kept.
pub fn Plan.in_sight(self, span: Span) -> Span { span.shared_with(@span) else span }
