import ./fixtures { in_2027, in_holy_week, spring }

test "a meeting is next until its last day is over" {
  house = House(spring)
  expect next_meetings(house, in_2027(4, 29)).get(in_holy_week) == 2027
  expect next_meetings(house, in_2027(4, 30)).get(in_holy_week) == 2032
}
