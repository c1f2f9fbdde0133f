import ./fixtures { in_2027, in_bright_week, in_holy_week, spring }
import ./rules { Rule }

test "a meeting is next until its last day is over" {
  house = House(spring)
  expect next_meetings(house, in_2027(4, 29)).get(in_holy_week) == 2027
  expect next_meetings(house, in_2027(4, 30)).get(in_holy_week) == 2032
}

test "a meeting that a transfer brings about is foreseen" {
  house = House(spring, rules: [Rule { pair: in_holy_week, ruling: :transfer(:fixed, :pascha(1)) }])
  expect next_meetings(house, in_2027(1, 1)).get(in_bright_week) == 2027
}
