// A slow planner that walks through the year a day at a time, as README.md describes it. It has its
// own calendar, and calls nothing of the real planner's but the date of Pascha.
import ./begun { Mark }
import ./booklets { Booklet }
import ./calendar { Calendar }
import ./chosen_days { ChosenDays }
import ./copying { Job, Stint }
import ./days { Day, Span }
import ./house { House }
import ./meetings { Meeting, Outcome }
import ./needs { Need }
import ./rules { Pair, Rule }
import ./seasons { Season }

pub data Keeping { season: Season, first: Day, moved_by: List<Meeting> = [] }
pub data Diary { days: Span, keepings: List<Keeping>, meetings: List<Meeting> }

fn Keeping.last(self) -> Day { @first + @season.length - 1 }

fn Keeping.is_on(self, day: Day) -> Bool { @first <= day <= @last() }

fn month_lengths(calendar: Calendar, year: Int) -> List<Int> {
  is_dropped = calendar == :revised and year % 400 is 100 | 200 | 300
  february = if year % 4 == 0 and not is_dropped { 29 } else { 28 }
  [31, february, 31, 30, 31, 30, 31, 31, 30, 31, 30, 31]
}

// Day 0 is 1 January 1970, and the Old Calendar began that year 13 days later.
fn new_year(calendar: Calendar, year: Int) -> Day {
  var day = if calendar == :julian { 13 } else { 0 }
  for passed in 1970..year { day += month_lengths(calendar, passed).sum() }
  for passed in year..1970 { day -= month_lengths(calendar, passed).sum() }
  day
}

// Day 3 was a Sunday.
fn falls_on(day: Day, weekday: Int) -> Bool { (day - 3 - weekday) % 7 == 0 }

fn before_transfers(house: House, year: Int) -> List<Keeping> {
  house.seasons.flat_map(season => match season.anchor {
    :pascha(offset) => [Keeping { season, first: house.paschalion.pascha(year) + offset }]
    :date(month, number) => [year - 1, year, year + 1].map(near => {
      lengths = month_lengths(house.calendar, near)
      passed = lengths[..month - 1].sum() + min(number, lengths[month - 1]) - 1
      Keeping { season, first: new_year(house.calendar, near) + passed }
    })
  })
}

// Lists each fixed and movable keeping that coincide, by their places, as the days go by.
fn encounters(house: House, year: Int, keepings: [Keeping]) -> List<(Int, Int, Meeting)> {
  var found = List<(Int, Int, Meeting)>()
  first = keepings.map(keeping => keeping.first).min() else return []
  last = keepings.map(keeping => keeping.last()).max() else return []
  for day in first..=last {
    for m, movable in keepings {
      if movable.season.anchor is not :pascha(_) or not movable.is_on(day) { continue }

      for f, fixed in keepings {
        if fixed.season.anchor is :pascha(_) or not fixed.is_on(day) { continue }

        if found.find_where(seen => seen.0 == f and seen.1 == m) is some(at) {
          found[at].2.shared.last = day
        } else {
          pair = Pair { fixed: fixed.season.id, movable: movable.season.id }
          found.push((f, m, meeting_on(day, pair, house, year)))
        }
      }
    }
  }

  found
}

// Returns 1, 2 or 3, as README.md lists the kinds.
fn kind(days: ChosenDays) -> Int {
  if days is :from_pascha(_) { 3 } else if days is :weekdays(_) { 2 } else { 1 }
}

fn includes(days: ChosenDays, day: Day, pascha: Day) -> Bool {
  match days {
    :any_day => true
    :weekdays(is_chosen) => any weekday in 0..7 { is_chosen[weekday] and falls_on(day, weekday) }
    :from_pascha(run) => any offset in run.first..=run.last { pascha + offset == day }
  }
}

fn meeting_on(day: Day, pair: Pair, house: House, year: Int) -> Meeting {
  pascha = house.paschalion.pascha(year)
  covering =
    house.rules.filter(written => written.pair == pair and includes(written.days, day, pascha))
  decisions = covering.filter(written => written.only_in == year)
  standing = covering.filter(written => written.only_in is none)
  var rule: Rule? = none
  for written in standing.sorted_by(it => kind(it.days))
      + decisions.sorted_by(it => kind(it.days)) {
    rule = written
  }

  outcome: Outcome = match rule?.ruling {
    some(:combine(count)) => :combined(count)
    some(:usual_books) => :usual_books
    else => :undecided(:no_rule)
  }

  var served_by: Booklet? = none
  if rule is some(asking) and asking.ruling is :combine(_) {
    for made in house.made {
      if (made.fixed, made.movable) != (pair.fixed, pair.movable) { continue }
      if not includes(made.days, day, pascha) or kind(made.days) < kind(asking.days) { continue }

      best = served_by.map(earlier => kind(earlier.days)) else 0
      if kind(made.days) > best or (kind(made.days) == best and made.days == asking.days) {
        served_by = made
      }
    }
  }

  Meeting { pair, shared: Span { first: day, last: day }, rule, outcome, served_by }
}

pub fn diary(house: House, year: Int) -> Diary {
  var keepings = before_transfers(house, year)
  while transfer_one(house, year, edit keepings) {}

  parted = keepings.flat_map(keeping => keeping.moved_by)
  standing = encounters(house, year, keepings).map(((fixed, movable, meeting)) => {
    some(:transfer(cycle, _)) = meeting.rule?.ruling else return meeting
    mover = keepings[if cycle == :fixed { fixed } else { movable }]
    is_moved = mover.moved_by.any(earlier => earlier.rule == meeting.rule)
    Meeting { ..meeting, outcome: :undecided(if is_moved { :still_meet } else { :over_new_year }) }
  })

  Diary {
    days: Span {
      first: new_year(house.calendar, year),
      last: new_year(house.calendar, year + 1) - 1,
    },
    keepings,
    meetings: (parted + standing).sorted_by(meeting => meeting.shared.first),
  }
}

fn transfer_one(house: House, year: Int, edit keepings: List<Keeping>) -> Bool {
  in_turn = encounters(house, year, keepings).sorted_by(
    ((fixed, movable, meeting)) => (
      meeting.shared.first,
      if meeting.rule?.only_in == year { 0 } else { 1 },
      keepings[fixed].season.length + keepings[movable].season.length,
    )
  )
  for (fixed, movable, meeting) in in_turn {
    rule = meeting.rule else continue
    :transfer(cycle, destination) = rule.ruling else continue
    met = copy keepings[if cycle == :fixed { movable } else { fixed }]
    edit mover = keepings[if cycle == :fixed { fixed } else { movable }]
    if mover.moved_by.any(earlier => earlier.rule == rule) { continue }

    from = mover.first
    match destination {
      :before(gap) => while met.first - mover.last() < gap { mover.first -= 1 }
      :after(gap) => while mover.first - met.last() < gap { mover.first += 1 }
      :pascha(offset) => mover.first = house.paschalion.pascha(year) + offset
      :previous(weekday) => while mover.first == from or not falls_on(mover.first, weekday) {
        mover.first -= 1
      }
      :next(weekday) => while mover.first == from or not falls_on(mover.first, weekday) {
        mover.first += 1
      }
    }

    if min(from, mover.first) < new_year(house.calendar, year)
        or max(from, mover.first) + mover.season.length > new_year(house.calendar, year + 1) {
      mover.first = from
      continue
    }

    to = Span { first: mover.first, last: mover.last() }
    mover.moved_by.push(Meeting { ..meeting, outcome: :transferred(mover.season.id, to) })
    return true
  }

  false
}

// Lists the days on which a scribe can copy, in this year and the one before.
pub fn open_days(house: House, year: Int) -> List<Day> {
  diaries = [year - 2, year - 1, year, year + 1]
    .filter(near => 1700 <= near <= 2700)
    .map(near => diary(house, near))
  var open = List<Day>()
  for day in new_year(house.calendar, max(year - 1, 1700))..new_year(house.calendar, year + 1) {
    if not falls_on(day, 0) and not diaries.any(near => rests_on(day, near)) { open.push(day) }
  }

  open
}

// A day goes by its own year's diary, and by whatever another year transfers onto it.
fn rests_on(day: Day, year: Diary) -> Bool {
  is_own_year = year.days.first <= day <= year.days.last
  year.keepings.any(
    keeping => keeping.season.is_rest
      and keeping.is_on(day)
      and (is_own_year or not keeping.moved_by.is_empty())
  )
}

pub fn jobs(house: House, year: Int, meetings: [Meeting], open: [Day]) -> List<Job> {
  var listed = List<Job>()
  for meeting in meetings {
    :combined(copying_days) = meeting.outcome else continue
    (pair, first_sung) = (meeting.pair, meeting.shared.first)
    days = meeting.rule?.days else panic("only a rule combines")
    booklet = Booklet { fixed: pair.fixed, movable: pair.movable, days }
    if meeting.served_by is not none or listed.any(job => job.need.booklet == booklet) { continue }

    due = first_sung - house.rehearsal_days
    listed.push(Job { need: Need { booklet, copying_days, first_sung, due }, stint: none })
  }

  // Each desk has the days that its scribe has given away.
  var desks = house.scribes.map(_ => Set<Day>())
  for mark in house.begun.filter(mark => mark.year == year).sorted_by(mark => mark.first) {
    marked = Booklet { fixed: mark.pair.fixed, movable: mark.pair.movable, days: mark.days }
    i = listed.find_where(job => job.need.booklet == marked) else continue
    listed[i].stint = carry_on(edit desks, mark, house, listed[i].need, open)
    listed[i].start = if listed[i].stint is none { :displaced } else { :begun }
  }

  var loads = house.scribes.map(_ => 0)
  for edit job in reverse listed {
    if job.start != :begun { job.stint = book(edit desks, loads, job.need, open) }
    if job.stint is some(stint) { loads[stint.scribe] += job.need.copying_days }
  }

  listed
}

fn carry_on(
  edit desks: List<Set<Day>>,
  mark: Mark,
  house: House,
  need: Need,
  open: [Day],
) -> Stint? {
  scribe = try house.scribes.find(mark.scribe)
  ahead = open.filter(day => mark.first <= day < need.due)
  if ahead.size < need.copying_days { return none }

  taken = ahead[..need.copying_days]
  if taken.any(day => desks[scribe].has(day)) { return none }

  for day in taken { desks[scribe].add(day) }
  Stint { scribe, span: Span { first: mark.first, last: taken[taken.size - 1] } }
}

// A scribe offers their last open days in a row, wherever those lie, with no other booklet between.
fn book(edit desks: List<Set<Day>>, loads: [Int], need: Need, open: [Day]) -> Stint? {
  var offers = List<(Size, List<Day>)>()
  for scribe, desk in desks {
    var run = List<Day>()
    for day in reverse open.filter(day => day < need.due) {
      if desk.has(day) { run.clear() } else { run.insert(0, day) }
      if run.size == need.copying_days {
        offers.push((scribe, run))
        break
      }
    }
  }

  (scribe, taken) = try offers.min_by(((scribe, free)) => (-free[0], loads[scribe]))
  for day in taken { desks[scribe].add(day) }
  Stint { scribe, span: Span { first: taken[0], last: taken[taken.size - 1] } }
}
