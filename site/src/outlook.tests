import ./fixtures { from_pascha, in_2027, in_bright_week, in_holy_week, on_weekdays, spring }
import ./rules { Rule }

fn next_year(house: House, today: Day, booklet: Booklet) -> Year? {
  next_meetings(house, today, [booklet]).get(booklet)
}

test "a meeting is next until its last day is over" {
  house = House(spring)
  expect next_year(house, in_2027(4, 29), Booklet(in_holy_week)) == 2027
  expect next_year(house, in_2027(4, 30), Booklet(in_holy_week)) == 2032
}

test "a meeting that a transfer brings about is foreseen" {
  house = House(spring, rules: [Rule { pair: in_holy_week, ruling: :transfer(:fixed, :pascha(1)) }])
  expect next_year(house, in_2027(1, 1), Booklet(in_bright_week)) == 2027
}

test "with days, the next meeting is the next that begins on one of them" {
  // They share Wednesday and Thursday in 2027, and in 2035 Pascha is on 29 April.
  asked = [on_weekdays([3]), from_pascha(-1, -1), on_weekdays([0])].map(
    days => Booklet(in_holy_week, days: days)
  )
  next = next_meetings(House(spring), in_2027(4, 29), asked)
  expect next.get(asked[0]) == 2027 and next.get(asked[1]) == 2035 and not next.has(asked[2])
}
