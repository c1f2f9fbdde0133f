// The words in which the claims about a plan are put. They restate README.md, and on purpose don't
// share the planner's helpers for rules and spans, so that a slip in one can't hide in both.
import ./begun { Mark }
import ./booklets { Booklet }
import ./calendar { Year }
import ./chosen_days { ChosenDays }
import ./copying { Job, Workdays, workdays_between }
import ./days { Day, Span, is_sunday }
import ./house { House }
import ./meetings { Meeting }
import ./needs { Need }
import ./placing { Observance, Transfer, place }
import ./rules { Destination, Pair, Rule }
import ./seasons { Alignment, Season }

// The days of rules and booklets

// Day 3 was a Sunday.
spec fn weekday_of(day: Int) -> Int { (day - 3).floor_mod(7) }

pub spec fn falls_on(day: Int, chosen: ChosenDays, pascha: Day) -> Bool {
  match chosen {
    :any_day => true
    :weekdays(is_chosen) => is_chosen[weekday_of(day)]
    :from_pascha(run) => pascha + run.first <= day <= pascha + run.last
  }
}

pub spec fn is_as_particular(one: ChosenDays, other: ChosenDays) -> Bool {
  other == :any_day or one is :from_pascha(_) or (one is :weekdays(_) and other is :weekdays(_))
}

// Rules

pub spec fn covers(rule: Rule, day: Int, alignment: Alignment) -> Bool {
  (rule.only_in is none or rule.only_in == alignment.year)
    and falls_on(day, rule.days, alignment.pascha)
}

pub spec fn has_rule(rules: [Rule], pair: Pair, day: Int, alignment: Alignment) -> Bool {
  any rule in rules { rule.pair == pair and covers(rule, day, alignment) }
}

// Of a pair's rules that cover the day, one for this year alone comes before any standing rule, and
// then the most particular wins.
pub spec fn is_in_force(rule: Rule, rules: [Rule], day: Int, alignment: Alignment) -> Bool {
  rules.has(rule) and covers(rule, day, alignment) and every other in rules {
    if other.pair == rule.pair and covers(other, day, alignment) {
      if other.only_in == rule.only_in {
        is_as_particular(rule.days, other.days)
      } else {
        other.only_in is none
      }
    }
  }
}

// Seasons and their days

pub spec fn alignment_of(house: House, year: Year) -> Alignment {
  Alignment { calendar: house.calendar, year, pascha: house.paschalion.pascha(year) }
}

pub spec fn is_pair_of(pair: Pair, fixed: Season, movable: Season) -> Bool {
  fixed.anchor is :date(_, _)
    and movable.anchor is :pascha(_)
    and pair.fixed == fixed.id
    and pair.movable == movable.id
}

pub spec fn share_a_day(one: Span, other: Span) -> Bool {
  one.first <= other.last and other.first <= one.last
}

pub spec fn lies_within(inner: Span, outer: Span) -> Bool {
  outer.first <= inner.first and inner.last <= outer.last
}

// The day of a meeting between seasons that lie on these days.
pub spec fn first_shared(one: Span, other: Span) -> Day { max(one.first, other.first) }

// A span is never empty, so this also says that the other two do meet.
pub spec fn is_shared_by(shared: Span, one: Span, other: Span) -> Bool {
  shared.first == max(one.first, other.first) and shared.last == min(one.last, other.last)
}

// The day on which a season begins if nothing moves it. A fixed one is also laid out for the years
// on either side, for which `step` is -1 or 1.
pub spec fn proper_day(season: Season, alignment: Alignment, step: Step) -> Int {
  match season.anchor {
    :pascha(offset) => alignment.pascha + offset
    :date(month, day) => alignment.calendar.day_of(alignment.year + step, month, day)
  }
}

type Step = Int where -1 <= it <= 1

// Each season is there, with its proper days, and nothing else is.
pub spec fn lays_out(observances: [Observance], seasons: [Season], alignment: Alignment) -> Bool {
  has_all = every season in seasons {
    every step in -1..=1 {
      any placed in observances {
        placed.season == season and placed.proper.first == proper_day(season, alignment, step)
      }
    }
  }

  has_all and every placed in observances {
    seasons.has(placed.season)
      and placed.proper.last == placed.proper.first + placed.season.length - 1
      and any step in -1..=1 {
        placed.proper.first == proper_day(placed.season, alignment, step)
      }
  }
}

// Transfers

// Where an observance lay once it had been transferred so many times.
pub spec fn days_after(placed: Observance, transfers: Int) -> Span {
  if 1 <= transfers <= placed.transfers.size {
    placed.transfers[transfers - 1].to
  } else {
    placed.proper
  }
}

pub spec fn final_days(placed: Observance) -> Span { days_after(placed, placed.transfers.size) }

pub spec fn do_meet(fixed: Observance, movable: Observance) -> Bool {
  fixed.season.anchor is :date(_, _)
    and movable.season.anchor is :pascha(_)
    and share_a_day(final_days(fixed), final_days(movable))
}

pub spec fn has_lain_on(placed: Observance, days: Span) -> Bool {
  placed.proper == days or any transfer in placed.transfers { transfer.to == days }
}

// The rule says that `mover` gives way when it meets `other`.
pub spec fn gives_way(rule: Rule, mover: Season, other: Season) -> Bool {
  match rule.ruling {
    :transfer(:fixed, _) => is_pair_of(rule.pair, mover, other)
    :transfer(:movable, _) => is_pair_of(rule.pair, other, mover)
    else => false
  }
}

spec fn lands_as_ruled(transfer: Transfer, from: Span, met: Span, pascha: Day) -> Bool {
  match transfer.rule.ruling {
    :transfer(_, :before(gap)) => transfer.to.last == met.first - gap
    :transfer(_, :after(gap)) => transfer.to.first == met.last + gap
    :transfer(_, :pascha(offset)) => transfer.to.first == pascha + offset
    :transfer(_, :previous(chosen)) =>
      weekday_of(transfer.to.first) == chosen and 1 <= from.first - transfer.to.first <= 7
    :transfer(_, :next(chosen)) =>
      weekday_of(transfer.to.first) == chosen and 1 <= transfer.to.first - from.first <= 7
    else => false
  }
}

// While it lay on `from`, the season met the other one that its rule names, and went where it says.
pub spec fn has_cause(
  transfer: Transfer,
  season: Season,
  from: Span,
  observances: [Observance],
  pascha: Day,
) -> Bool {
  any other in observances {
    gives_way(transfer.rule, season, other.season) and any met: Span {
      has_lain_on(other, met)
        and is_shared_by(transfer.shared, from, met)
        and lands_as_ruled(transfer, from, met, pascha)
    }
  }
}

pub spec fn are_lawfully_moved(
  observances: [Observance],
  rules: [Rule],
  alignment: Alignment,
) -> Bool {
  every placed in observances {
    every i, transfer in placed.transfers {
      is_in_force(transfer.rule, rules, transfer.shared.first, alignment)
        and transfer.to.last == transfer.to.first + placed.season.length - 1
        and has_cause(transfer, placed.season, days_after(placed, i), observances, alignment.pascha)
    }
  }
}

// Some day of the season is outside the year, or would be if it gave way to `other` by this rule.
pub spec fn would_cross_new_year(
  rule: Rule,
  mover: Observance,
  other: Observance,
  alignment: Alignment,
) -> Bool {
  year = alignment.calendar.year_span(alignment.year)
  from = final_days(mover).first
  first = match rule.ruling {
    :transfer(_, :before(gap)) => final_days(other).first - gap - mover.season.length + 1
    :transfer(_, :after(gap)) => final_days(other).last + gap
    :transfer(_, :pascha(offset)) => alignment.pascha + offset
    :transfer(_, :previous(chosen)) => from - 1 - weekday_of(from - 1 - chosen)
    :transfer(_, :next(chosen)) => from + 7 - weekday_of(from - chosen)
    else => return false
  }

  not lies_within(final_days(mover), year)
    or first < year.first
    or first + mover.season.length - 1 > year.last
}

pub spec fn stay_in_year(observances: [Observance], year: Span) -> Bool {
  every placed in observances {
    every transfer in placed.transfers {
      lies_within(placed.proper, year) and lies_within(transfer.to, year)
    }
  }
}

// `mover` meets `other` and should give way. A rule has only one try, and never crosses New Year.
pub spec fn is_due(
  rule: Rule,
  mover: Observance,
  other: Observance,
  rules: [Rule],
  alignment: Alignment,
) -> Bool {
  is_in_force(rule, rules, first_shared(final_days(mover), final_days(other)), alignment)
    and gives_way(rule, mover.season, other.season)
    and share_a_day(final_days(mover), final_days(other))
    and not would_cross_new_year(rule, mover, other, alignment)
    and mover.transfers.all(transfer => transfer.rule != rule)
}

pub spec fn no_transfer_is_due(
  observances: [Observance],
  rules: [Rule],
  alignment: Alignment,
) -> Bool {
  every mover in observances {
    every other in observances {
      every rule in rules { not is_due(rule, mover, other, rules, alignment) }
    }
  }
}

// The transfer is of a meeting whose seasons have `days` added together. No other that's due begins
// sooner, or on the same day has a decision for this year where it has none, or else fewer days.
pub spec fn goes_first(
  transfer: Transfer,
  days: Int,
  observances: [Observance],
  rules: [Rule],
  alignment: Alignment,
) -> Bool {
  every mover in observances {
    every other in observances {
      every rule in rules {
        begins = first_shared(final_days(mover), final_days(other))
        if is_due(rule, mover, other, rules, alignment) {
          if begins != transfer.shared.first {
            transfer.shared.first < begins
          } else if rule.only_in != transfer.rule.only_in {
            transfer.rule.only_in == alignment.year
          } else {
            days <= mover.season.length + other.season.length
          }
        }
      }
    }
  }
}

pub spec fn had_to_give_way(
  placed: Observance,
  observances: [Observance],
  rules: [Rule],
  alignment: Alignment,
) -> Bool {
  any other in observances {
    any met: Span {
      has_lain_on(other, met) and share_a_day(placed.proper, met) and any rule in rules {
        is_in_force(rule, rules, first_shared(placed.proper, met), alignment)
          and gives_way(rule, placed.season, other.season)
      }
    }
  }
}

// Meetings

// The meeting is the one between these two, where they lie after the transfers.
pub spec fn is_meeting_of(meeting: Meeting, fixed: Observance, movable: Observance) -> Bool {
  is_pair_of(meeting.pair, fixed.season, movable.season)
    and is_shared_by(meeting.shared, final_days(fixed), final_days(movable))
    and meeting.outcome is not :transferred(_, _)
}

pub spec fn reports(meeting: Meeting, transfer: Transfer, moved: Season) -> Bool {
  meeting.rule == transfer.rule
    and meeting.shared == transfer.shared
    and meeting.outcome == :transferred(moved.id, transfer.to)
}

// The two share just those days, or did until a transfer parted them.
pub spec fn really_happens(meeting: Meeting, observances: [Observance]) -> Bool {
  any placed in observances {
    observances.any(movable => is_meeting_of(meeting, placed, movable))
      or placed.transfers.any(transfer => reports(meeting, transfer, placed.season))
  }
}

pub spec fn lists_each_meeting(meetings: [Meeting], observances: [Observance]) -> Bool {
  every fixed in observances {
    every movable in observances {
      if do_meet(fixed, movable) {
        meetings.any(meeting => is_meeting_of(meeting, fixed, movable))
      }
    }
  }
}

pub spec fn lists_each_transfer(meetings: [Meeting], observances: [Observance]) -> Bool {
  every placed in observances {
    every transfer in placed.transfers {
      meetings.any(meeting => reports(meeting, transfer, placed.season))
    }
  }
}

// What comes of the meeting is what the rule in force on its day says, or else it's undecided.
pub spec fn follows_its_rule(meeting: Meeting, rules: [Rule], alignment: Alignment) -> Bool {
  day = meeting.shared.first
  rule = meeting.rule
    else return not has_rule(rules, meeting.pair, day, alignment)
      and meeting.outcome == :undecided(:no_rule)
  rule.pair == meeting.pair and is_in_force(rule, rules, day, alignment) and match rule.ruling {
    :combine(days) => meeting.outcome == :combined(days)
    :usual_books => meeting.outcome == :usual_books
    :transfer(_, _) =>
      meeting.outcome is :transferred(_, _) | :undecided(:still_meet | :over_new_year)
  }
}

pub spec fn asks_where_no_rule_is(
  meetings: [Meeting],
  observances: [Observance],
  rules: [Rule],
  alignment: Alignment,
) -> Bool {
  every one in observances {
    every other in observances {
      pair = Pair { fixed: one.season.id, movable: other.season.id }
      day = first_shared(final_days(one), final_days(other))
      if do_meet(one, other) and not has_rule(rules, pair, day, alignment) {
        meetings.any(
          meeting => is_meeting_of(meeting, one, other) and meeting.outcome == :undecided(:no_rule)
        )
      }
    }
  }
}

// A meeting that's left for the scribe gives the true reason why no rule settles it.
pub spec fn gives_true_reason(
  meeting: Meeting,
  observances: [Observance],
  rules: [Rule],
  alignment: Alignment,
) -> Bool {
  :undecided(reason) = meeting.outcome else return true
  rule = meeting.rule else return reason == :no_rule
    and not has_rule(rules, meeting.pair, meeting.shared.first, alignment)
  any mover in observances {
    any other in observances {
      is_made = mover.transfers.any(transfer => transfer.rule == rule)
      gives_way(rule, mover.season, other.season)
        and is_shared_by(meeting.shared, final_days(mover), final_days(other))
        and match reason {
          :no_rule => false
          :still_meet => is_made
          :over_new_year => not is_made and would_cross_new_year(rule, mover, other, alignment)
        }
    }
  }
}

pub spec fn are_in_order(meetings: [Meeting]) -> Bool {
  every later in 0..meetings.size {
    every earlier in 0..later {
      meetings[earlier].shared.first <= meetings[later].shared.first
    }
  }
}

// Booklets

spec fn is_for_pair(booklet: Booklet, pair: Pair) -> Bool {
  booklet.fixed == pair.fixed and booklet.movable == pair.movable
}

// The booklet will do for a meeting that the rule combines on this day.
pub spec fn serves(booklet: Booklet, rule: Rule, day: Int, pascha: Day) -> Bool {
  is_for_pair(booklet, rule.pair)
    and falls_on(day, booklet.days, pascha)
    and is_as_particular(booklet.days, rule.days)
}

// A combined meeting names a booklet on the shelf that serves it, unless none does. No other
// meeting names one.
pub spec fn names_what_serves(meeting: Meeting, made: [Booklet], pascha: Day) -> Bool {
  if meeting.outcome is not :combined(_) { return meeting.served_by is none }
  rule = meeting.rule else return false
  day = meeting.shared.first
  named = meeting.served_by else return made.all(booklet => not serves(booklet, rule, day, pascha))
  made.has(named) and serves(named, rule, day, pascha)
}

// The meeting is combined, nothing serves it, and this is the booklet with its rule's days.
pub spec fn lacks(meeting: Meeting, booklet: Booklet) -> Bool {
  meeting.outcome is :combined(_)
    and meeting.served_by is none
    and is_for_pair(booklet, meeting.pair)
    and meeting.rule is some(rule)
    and booklet.days == rule.days
}

// Some meeting lacks the booklet, and it's due in time for the first that does.
pub spec fn is_called_for(need: Need, meetings: [Meeting], rehearsal_days: Int) -> Bool {
  is_sung = any sung in meetings {
    lacks(sung, need.booklet)
      and sung.outcome == :combined(need.copying_days)
      and sung.shared.first == need.first_sung
  }

  is_sung and need.due == need.first_sung - rehearsal_days and every sung in meetings {
    if lacks(sung, need.booklet) { need.first_sung <= sung.shared.first }
  }
}

// The rule's two seasons meet on this day, and it says to combine them.
pub spec fn is_to_be_combined(
  rule: Rule,
  day: Day,
  observances: [Observance],
  rules: [Rule],
  alignment: Alignment,
) -> Bool {
  rule.ruling is :combine(_)
    and is_in_force(rule, rules, day, alignment)
    and any fixed in observances {
      any movable in observances {
        is_pair_of(rule.pair, fixed.season, movable.season)
          and do_meet(fixed, movable)
          and day == first_shared(final_days(fixed), final_days(movable))
      }
    }
}

// Begun booklets

pub spec fn is_mark_of(mark: Mark, year: Year, booklet: Booklet) -> Bool {
  mark.year == year and is_for_pair(booklet, mark.pair) and mark.days == booklet.days
}

// The job has its mark's scribe and first day, or else says that it no longer fits, with good
// cause.
pub spec fn goes_by_its_mark(
  job: Job,
  jobs: [Job],
  marks: [Mark],
  year: Year,
  scribes: [Text],
  workdays: Workdays,
) -> Bool {
  is_marked = marks.any(mark => is_mark_of(mark, year, job.need.booklet))
  is_marked == (job.start != :unmarked) and every mark in marks {
    if is_mark_of(mark, year, job.need.booklet) {
      if job.start == :begun {
        job.stint is some(stint)
          and scribes.get(stint.scribe) == mark.scribe
          and stint.span.first == mark.first
          and workdays.has(stint.span.last)
      } else {
        no_longer_fits(mark, job.need, jobs, scribes, workdays)
      }
    }
  }
}

// Its scribe is gone, or it would end too late, or its scribe is then at a booklet begun no later.
pub spec fn no_longer_fits(
  mark: Mark,
  need: Need,
  jobs: [Job],
  scribes: [Text],
  workdays: Workdays,
) -> Bool {
  not scribes.has(mark.scribe)
    or workdays_between(workdays, mark.first, need.due) < need.copying_days
    or any other in jobs {
      other.start == :begun
        and other.stint is some(stint)
        and scribes.get(stint.scribe) == mark.scribe
        and stint.span.first <= mark.first <= stint.span.last
    }
}

// Workdays

// A year's plan keeps a season of rest on this day of its own.
pub spec fn rests_on(day: Day, observances: [Observance], year_span: Span) -> Bool {
  any placed in observances {
    placed.season.is_rest
      and final_days(placed).first <= day <= final_days(placed).last
      and year_span.first <= day <= year_span.last
  }
}

// The same of another year, whose seasons are taken from `place`. Its claims hold for any year.
pub spec fn rests_by_plan_of(number: Int, day: Day, house: House) -> Bool {
  year = Year.of(number) else return false
  observances = place(house.seasons, house.rules, alignment_of(house, year))
  rests_on(day, observances, house.calendar.year_span(year))
}

// It's in this year or the one before, and isn't a Sunday. Nor is it a day of rest by its own
// year's plan.
pub spec fn is_workday(day: Day, house: House, year: Year, observances: [Observance]) -> Bool {
  span = house.calendar.year_span(year)
  last_span = house.calendar.year_span(Year.of(year - 1) else year)
  last_span.first <= day <= span.last
    and not is_sunday(day)
    and not rests_on(day, observances, span)
    and not rests_by_plan_of(year - 1, day, house)
}
