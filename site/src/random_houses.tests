// Houses for the tests to plan. Their seasons are crowded into the spring, so that many meet.
import random { Rng }
import ./begun { Mark }
import ./booklets { Booklet }
import ./calendar { Calendar, Year }
import ./chosen_days { ChosenDays }
import ./days
import ./fixtures { from_pascha, on_weekdays }
import ./house { House, SharesDay }
import ./paschalion
import ./plan { plan_year }
import ./rules { Destination, Pair, Rule, Ruling }
import ./seasons { Anchor, Cycle, Length, Offset, Season }

pub fn random_house(seed: Int) -> (House, Year) {
  var rng = random.new(seed)
  year: Year = one_of(edit rng, [1700, 1701, 1900, 2027, 2028, 2100, 2700, rng.between(1700, 2700)])
  var house = House([], scribes: List.filled_by(rng.below(4), i => "Scribe {i}"))
  house.calendar = one_of(edit rng, Calendar.all)
  house.rehearsal_days = one_of(edit rng, [0, 7, 7, 60, 365])
  for id in 1..=rng.between(2, 9) { house.save_season(random_season(edit rng, id)) }

  last_year = Year.of(year - 1) else year
  for entered in [last_year, year] {
    latest = paschalion.limits(entered).last
    sunday = latest - days.weekday(latest) - 7 * rng.below(5)
    if rng.chance(0.3) { house.paschalion.enter(entered, sunday) }
  }

  var scopes: List<Year?> = [none, none, year, last_year]
  for fixed in house.seasons_of(:fixed) {
    for movable in house.seasons_of(:movable) {
      pair = Pair { fixed: fixed.id, movable: movable.id }
      rng.shuffle(edit scopes)
      for only_in in scopes[..rng.below(4)] {
        house.revise_rule(none, Rule { pair, only_in, ruling: random_ruling(edit rng) })
      }

      for _ in 0..one_of(edit rng, [0, 2, 5]) {
        (days, only_in) = (random_days(edit rng), one_of(edit rng, scopes))
        rule = Rule { pair, days, only_in, ruling: random_ruling(edit rng) }
        house.revise_rule(none, rule) catch SharesDay(_) { continue }
        if rng.chance(0.2) { house.mark_made(Booklet(pair, days: days)) }
      }

      if rng.chance(0.2) { house.mark_made(Booklet(pair)) }
      if rng.chance(0.3) { house.mark_made(Booklet(pair, days: random_days(edit rng))) }
    }
  }

  if rng.chance(0.2) { house.remove_season(1) }
  mark_some(edit rng, edit house, year)
  (house, year)
}

// In 2027 a dozen saints need booklets within a few weeks, so the scribes' work is close together.
pub fn busy_house(seed: Int) -> House {
  var rng = random.new(seed)
  var house = House(
    [Season { id: 0, name: "Lent", anchor: :pascha(-70), length: 70 }],
    scribes: List.filled_by(rng.between(1, 3), i => "Scribe {i}"),
  )
  for id in 1..=12 {
    anchor = Anchor.date(rng.between(3, 4), rng.between(1, 28))
    house.save_season(Season { id, name: "Saint {id}", anchor, is_rest: rng.chance(0.3) })
    ruling = Ruling.combine(one_of(edit rng, [1, 2, 3, 6, 12, 300]))
    house.revise_rule(none, Rule { pair: Pair { fixed: id, movable: 0 }, ruling })
  }

  for year in [2027, 2028] { mark_some(edit rng, edit house, year) }
  house
}

// Some marks are as the plan shows them, and others as an earlier plan might have.
fn mark_some(edit rng: Rng, edit house: House, year: Year) {
  plan = plan_year(house, year)
  for job in plan.jobs {
    stint = job.stint else continue
    if rng.chance(0.5) { continue }

    other = "Scribe {rng.below(3)}"
    scribe = if rng.chance(0.7) { house.scribes[stint.scribe] } else { other }
    days = stint.span.first + one_of(edit rng, [0, 0, 1, -1, -5, -20])
    first = days.clamp(plan.workdays.earliest, plan.workdays.latest)
    booklet = job.need.booklet
    house.mark_begun(Mark { year, pair: booklet.pair(), days: booklet.days, scribe, first })

    // This one is for another booklet of the pair, which the plan seldom wants.
    stray = Mark { year, pair: booklet.pair(), days: random_days(edit rng), scribe, first }
    if not house.made.has(stray.booklet()) { house.mark_begun(stray) }
  }
}

fn one_of<T: Copy>(edit rng: Rng, choices: [T]) -> T { choices[rng.below(choices.size)] }

fn random_length(edit rng: Rng) -> Length {
  longest = one_of(edit rng, [1, 7, 40, 40, 90, 365])
  rng.between(1, longest)
}

fn random_offset(edit rng: Rng) -> Offset {
  if rng.chance(0.15) { one_of(edit rng, [-80, 0, 230]) } else { rng.between(-60, 20) }
}

fn random_season(edit rng: Rng, id: Int) -> Season {
  var length = random_length(edit rng)
  anchor: Anchor = if rng.chance(0.5) {
    offset = random_offset(edit rng)
    length = min(length, 231 - offset)
    :pascha(offset)
  } else if rng.chance(0.3) {
    one_of(edit rng, [Anchor.date(1, 1), :date(2, 29), :date(12, 31)])
  } else {
    :date(rng.between(2, 4), rng.between(1, 28))
  }

  Season { id, name: "Season {id}", anchor, length, is_rest: rng.chance(0.25) }
}

fn random_days(edit rng: Rng) -> ChosenDays {
  if rng.chance(0.4) {
    first = random_offset(edit rng)
    return from_pascha(first, min(first + random_length(edit rng) - 1, 230))
  }

  var week: List<days.Weekday> = [0, 1, 2, 3, 4, 5, 6]
  rng.shuffle(edit week)
  on_weekdays(week[..rng.between(1, 6)])
}

fn random_ruling(edit rng: Rng) -> Ruling {
  count = random_length(edit rng)
  offset = random_offset(edit rng)
  mover = one_of(edit rng, Cycle.all)
  weekday = rng.below(7)
  destination = one_of(edit rng, [
    Destination.before(count),
    :after(count),
    :pascha(offset),
    :previous(weekday),
    :next(weekday),
  ])
  match rng.below(10) {
    0..=4 => :combine(count)
    5 => :usual_books
    else => :transfer(mover, destination)
  }
}
