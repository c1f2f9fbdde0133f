// Compares whole plans with a slow model that walks through the year a day at a time.
import time
import ./model
import ./random_houses { random_house }
import ./sample { sample_house }
import ./seasons { Season }

fn is_kept_on(season: Season, day: Day, pascha: Day) -> Bool {
  for first in day - season.length + 1..=day {
    date = time.Date.from_day_number(first)
    begins = match season.anchor {
      :date(month, number) => date.month == month and date.day == number
      :pascha(offset) => first - pascha == offset
    }

    if begins { return true }
  }

  false
}

test "with no rules, every day that two seasons share is left to the scribe" {
  house = House(sample_house().seasons, scribes: ["Loukas"])
  for year in 2024..=2042 {
    plan = plan_year(house, year)
    var expected = Set<(Pair, Day)>(), listed = Set<(Pair, Day)>()
    for day in plan.span.first..=plan.span.last {
      kept = house.seasons.filter(season => is_kept_on(season, day, plan.pascha))
      for fixed in kept.filter(season => season.anchor is :date(_, _)) {
        for movable in kept.filter(season => season.anchor is :pascha(_)) {
          expected.add((Pair { fixed: fixed.id, movable: movable.id }, day))
        }
      }

      for meeting in plan.meetings {
        if meeting.shared.has(day) { listed.add((meeting.pair, day)) }
      }
    }

    expect listed == expected and listed.size > 0
    expect plan.undecided_count() == plan.meetings.size and plan.jobs.is_empty()
  }
}

fn expect_as_modeled(house: House, year: Year) {
  plan = plan_year(house, year)
  diary = model.diary(house, year)
  expect plan.span == diary.days
  expect plan.observances.map(placed => (placed.season, placed.kept().first))
    == diary.keepings.map(keeping => (keeping.season, keeping.first))
  expect plan.meetings == diary.meetings
}

test "the sample is planned as the model plans it, on either calendar" {
  var house = sample_house()
  house.calendar = each(calendar.Calendar.revised, :julian)
  for year in 2024..=2042 { expect_as_modeled(house, year) }
}

test "any house is planned as the model plans it" (seed: Int) {
  (house, year) = random_house(seed)
  expect_as_modeled(house, year)
}

test "the model agrees on houses that between them have each awkward case" {
  var seen = Set<Text>()
  for seed in 0..300 {
    (house, year) = random_house(seed)
    expect_as_modeled(house, year)
    for (name, is_there) in awkward_cases(plan_year(house, year)) {
      if is_there { seen.add(name) }
    }
  }

  for (name, _) in awkward_cases(plan_year(House([]), 2027)) { expect seen.has(name) }
}

fn awkward_cases(plan: Plan) -> List<(Text, Bool)> {
  moved = plan.observances.filter(placed => not placed.transfers.is_empty())
  [
    ("a movable season is transferred", moved.any(placed => placed.season.cycle() == :movable)),
    ("one transfer leads to another", moved.any(placed => placed.transfers.size > 1)),
    (
      "last year's season is transferred",
      moved.any(placed => placed.proper.first < plan.span.first),
    ),
    ("a transfer leaves the year", moved.any(placed => placed.kept().first > plan.span.last)),
    (
      "two still meet after a transfer",
      plan.meetings.any(met => met.outcome == :undecided and met.rule is not none),
    ),
    ("a rule is for this year only", plan.meetings.any(met => met.rule?.only_in is not none)),
  ]
}

test "over a century, each booklet is copied once" {
  var house = sample_house(), copied = 0
  for year in 2027..2127 {
    for job in plan_year(house, year).jobs {
      house.mark_made(job.booklet.pair)
      copied += 1
    }
  }

  // Seven of the rules call for a booklet, and two of those were on the shelf at the start.
  expect copied == 5 and house.made.size == 7
}

test "copying that begins in the year before keeps that year's days of rest" {
  var house = sample_house()
  house.rehearsal_days = 64
  job = plan_year(house, 2027).jobs[0]
  span = job.stint?.span else panic("there's room for it")

  // It's due on Monday 4 January and takes 12 days, and nobody copies from 25 to 31 December.
  expect "{time.Date.from_day_number(span.first)}" == "2026-12-14"
  expect "{time.Date.from_day_number(span.last)}" == "2027-01-02"
}
