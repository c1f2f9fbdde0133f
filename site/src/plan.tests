// Compares whole plans with a slow model that walks through the year a day at a time.
import time
import ./fixtures { in_2027, in_holy_week, spring }
import ./model
import ./random_houses { busy_house, random_house }
import ./rules { Pair }
import ./sample { george, sample_house }
import ./seasons { Season }

fn is_kept_on(season: Season, day: Day, pascha: Day) -> Bool {
  for first in day - season.length + 1..=day {
    date = time.Date.from_day_number(first)
    begins = match season.anchor {
      :date(month, number) => date.month == month and date.day == number
      :pascha(offset) => first - pascha == offset
    }

    if begins { return true }
  }

  false
}

test "with no rules, every day that two seasons share is left to the scribe" {
  house = House(sample_house().seasons, scribes: ["Loukas"])
  for year in 2024..=2042 {
    plan = plan_year(house, year)
    var expected = Set<(Pair, Day)>(), listed = Set<(Pair, Day)>()
    for day in plan.span.first..=plan.span.last {
      kept = house.seasons.filter(season => is_kept_on(season, day, plan.pascha))
      for fixed in kept.filter(season => season.anchor is :date(_, _)) {
        for movable in kept.filter(season => season.anchor is :pascha(_)) {
          expected.add((Pair { fixed: fixed.id, movable: movable.id }, day))
        }
      }

      for meeting in plan.meetings {
        if meeting.shared.has(day) { listed.add((meeting.pair, day)) }
      }
    }

    expect listed == expected and listed.size > 0
    expect plan.undecided_count() == plan.meetings.size and plan.jobs.is_empty()
  }
}

fn expect_as_modeled(house: House, year: Year) {
  plan = plan_year(house, year)
  diary = model.diary(house, year)
  expect plan.span == diary.days
  expect plan.observances.map(placed => (placed.season, placed.kept().first))
    == diary.keepings.map(keeping => (keeping.season, keeping.first))
  expect plan.meetings == diary.meetings

  open = model.open_days(house, year)
  expect plan.jobs == model.jobs(house, year, diary.meetings, open)

  days = List.filled_by(1200, i => diary.days.first - 400 + i)
  expect days.filter(day => plan.workdays.has(day)) == open
}

test "the sample is planned as the model plans it, on either calendar" {
  var house = sample_house()
  house.calendar = each(calendar.Calendar.revised, :julian)
  for year in 2024..=2042 { expect_as_modeled(house, year) }
}

test "any house is planned as the model plans it" (seed: Int) {
  (house, year) = random_house(seed)
  expect_as_modeled(house, year)
}

test "a busy house's jobs are laid round its begun ones as the model lays them" (seed: Int) {
  expect_as_modeled(busy_house(seed), 2027)
}

test "the model agrees on houses that between them have each awkward case" {
  var seen = Set<Text>()
  for seed in 0..300 {
    (house, year) = random_house(seed)
    expect_as_modeled(house, year)
    for (name, is_there) in awkward_cases(plan_year(house, year)) {
      if is_there { seen.add(name) }
    }
  }

  for (name, _) in awkward_cases(plan_year(House([]), 2027)) { expect seen.has(name) }
}

fn awkward_cases(plan: Plan) -> List<(Text, Bool)> {
  moved = plan.observances.filter(placed => not placed.transfers.is_empty())
  held_back = plan.observances.filter(
    placed => plan.meetings.any(
      met => met.outcome == :undecided(:over_new_year)
        and met.rule?.ruling is some(:transfer(cycle, _))
        and met.pair.id_in(cycle) == placed.season.id
        and placed.kept().covers(met.shared)
    )
  )
  [
    ("a movable season is transferred", moved.any(placed => placed.season.cycle() == :movable)),
    ("one transfer leads to another", moved.any(placed => placed.transfers.size > 1)),
    (
      "a rule would transfer a season that runs over New Year",
      held_back.any(placed => not plan.span.covers(placed.proper)),
    ),
    (
      "a rule would transfer a season out of the year",
      held_back.any(placed => plan.span.covers(placed.proper)),
    ),
    (
      "two still meet after a transfer",
      plan.meetings.any(met => met.outcome == :undecided(:still_meet)),
    ),
    ("a rule is for this year only", plan.meetings.any(met => met.rule?.only_in is not none)),
    ("a rule is for weekdays", plan.meetings.any(met => met.rule?.days is some(:weekdays(_)))),
    (
      "a rule is for days from Pascha",
      plan.meetings.any(met => met.rule?.days is some(:from_pascha(_))),
    ),
    (
      "two meet again under another rule",
      plan.meetings.any(
        met => met.outcome is :transferred(_, _)
          and plan.meetings.any(again => again.pair == met.pair and again.rule != met.rule)
      ),
    ),
    (
      "a booklet serves a rule with other days",
      plan.meetings.any(met => met.served_by is some(made) and met.rule?.days != made.days),
    ),
    (
      "a begun job has days",
      plan.jobs.any(job => job.start == :begun and job.need.booklet.days != :any_day),
    ),
    ("a job has no room", plan.jobs.any(job => job.stint is none)),
    ("a job is begun", plan.jobs.any(job => job.start == :begun)),
    ("a begun job no longer fits", plan.jobs.any(job => job.start == :displaced)),
    ("a third scribe is needed", plan.jobs.any(job => job.stint?.scribe == 2)),
  ]
}

test "wherever two seasons are kept on one day, by any year's plan, that day's year lists them" {
  for seed in 0..300 {
    (house, year) = random_house(seed)
    plans = [year - 1, year, year + 1]
      .filter_map(number => Year.of(number))
      .map(near => plan_year(house, near))
    kept = plans.flat_map(
      plan => plan.observances.filter(
        placed => plan.span.has(placed.proper.first) or not placed.transfers.is_empty()
      )
    )
    plan = plan_year(house, year)
    for fixed in kept.filter(placed => placed.season.cycle() == :fixed) {
      for movable in kept.filter(placed => placed.season.cycle() == :movable) {
        shared = fixed.kept().shared_with(movable.kept()) else continue
        pair = Pair { fixed: fixed.season.id, movable: movable.season.id }
        expect shared.shared_with(plan.span) is none
          or plan.meetings.any(meeting => meeting.pair == pair and meeting.shared == shared)
      }
    }
  }
}

test "over a century, each booklet is copied once" {
  var house = sample_house(), copied = 0
  for year in 2027..2127 {
    for job in plan_year(house, year).jobs {
      house.mark_made(job.need.booklet)
      copied += 1
    }
  }

  // Seven of the rules call for a booklet, and two of those were on the shelf at the start.
  expect copied == 5 and house.made.size == 7
}

test "Great Friday's rule moves St George in 2038, whichever season was drawn first" {
  sample = sample_house()
  friday = Season { id: sample.unused_id(), name: "Great Friday", anchor: :pascha(-2) }
  pair = Pair { fixed: george.id, movable: friday.id }
  only_in: Year? = each(none, some(2038))
  house = House(
    each([friday] + sample.seasons, sample.seasons + [friday]),
    rules: sample.rules + [Rule { pair, only_in, ruling: :transfer(:fixed, :pascha(2)) }],
  )
  tuesday = Span.of_day(house.calendar.day_of(2038, 4, 27))
  parted = plan_year(house, 2038).meetings.filter(meeting => meeting.outcome is :transferred(_, _))
  expect parted.map(meeting => (meeting.pair, meeting.outcome))
    == [(pair, :transferred(george.id, tuesday))]
}

test "copying that begins in the year before keeps that year's days of rest" {
  var house = sample_house()
  house.rehearsal_days = 64
  job = plan_year(house, 2027).jobs[0]
  span = job.stint?.span else panic("there's room for it")

  // It's due on Monday 4 January and takes 12 days, and nobody copies from 25 to 31 December.
  expect "{time.Date.from_day_number(span.first)}" == "2026-12-14"
  expect "{time.Date.from_day_number(span.last)}" == "2027-01-02"
}

// The retreat meets the Publican's Week in 2027, or else Bright Week in 2026.
fn house_with_retreat(anchor: seasons.Anchor, rule: Rule) -> House {
  retreat = Season { id: 4, name: "Retreat", anchor, length: 7, is_rest: true }
  publican = Season { id: 5, name: "Publican", anchor: :pascha(-70), length: 7 }
  House(
    spring + [retreat, publican],
    rules: [rule, Rule { pair: in_holy_week, ruling: :combine(1) }],
    scribes: ["Loukas"],
  )
}

test "a season of rest isn't transferred back into the year before" {
  var house = house_with_retreat(:date(2, 21), Rule {
    pair: Pair { fixed: 4, movable: 5 },
    ruling: :transfer(:fixed, :before(52)),
  })

  // The retreat would have been from 25 to 31 December, and the booklet is due on New Year's Day.
  house.rehearsal_days = 117
  expect plan_year(house, 2027).jobs[0].stint?.span == Span.of_day(in_2027(1, 1) - 1)
}

test "last year doesn't transfer a season of rest into this one" {
  var house = house_with_retreat(:date(4, 12), Rule {
    pair: Pair { fixed: 4, movable: 3 },
    ruling: :transfer(:fixed, :after(365)),
  })

  // It's due on 21 April. This year's retreat ends on the 18th, when last year's would have begun.
  expect plan_year(house, 2027).jobs[0].stint?.span == Span.of_day(in_2027(4, 20))
}

test "no booklet is wanted for a meeting that a transfer into next year would bring about" {
  theophany = Season { id: 4, name: "Theophany", anchor: :date(1, 1), length: 14, is_rest: true }
  house = House(
    spring + [theophany],
    rules: [
      Rule { pair: in_holy_week, ruling: :transfer(:movable, :after(260)) },
      Rule { pair: Pair { fixed: 4, movable: 2 }, ruling: :combine(1) },
    ],
    scribes: ["Loukas"],
  )

  // They would have met on 14 January.
  plan = plan_year(house, 2027)
  expect plan.meetings.map(meeting => meeting.outcome) == [:undecided(:over_new_year)]
  expect plan.jobs.is_empty() and plan.workdays.latest == in_2027(12, 31)
}

test "next year doesn't transfer a season of rest back into this one" {
  house = House(
    [
      Season { id: 1, name: "Saint", anchor: :date(12, 10) },
      Season { id: 2, name: "Vigil", anchor: :pascha(222) },
      Season { id: 3, name: "Retreat", anchor: :date(2, 6), length: 7, is_rest: true },
      Season { id: 4, name: "Publican", anchor: :pascha(-70), length: 7 },
    ],
    rules: [
      Rule { pair: Pair { fixed: 1, movable: 2 }, ruling: :combine(1) },
      Rule { pair: Pair { fixed: 3, movable: 4 }, ruling: :transfer(:fixed, :before(66)) },
    ],
    scribes: ["Loukas"],
  )

  // It's due on 3 December, and the retreat of 2028 would have been from 26 November to 2 December.
  expect plan_year(house, 2027).jobs[0].stint?.span == Span.of_day(in_2027(12, 2))
}

test "giving a scribe a new name changes nothing in any year's plan" {
  house = busy_house(each(0..30))
  for place in 0..house.scribes.size {
    var renamed = copy house
    renamed.rename_scribe(place, "Fr Iakovos")
    for year in [2027, 2028] { expect plan_year(renamed, year) == plan_year(house, year) }
  }
}

test "nor does giving him a removed scribe's name, if that's accepted at all" {
  var house = busy_house(each(0..30))
  removed = copy house.scribes[0]
  house.remove_scribe(removed)
  for place in 0..house.scribes.size {
    var renamed = copy house
    renamed.rename_scribe(place, removed.upper_ascii()) catch _ {
      expect renamed == house and house.begun.any(mark => mark.scribe == removed)
    }

    for year in [2027, 2028] { expect plan_year(renamed, year) == plan_year(house, year) }
  }
}
