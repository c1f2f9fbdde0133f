import ./calendar { Calendar }
import ./days { Day }
import ./fixtures { in_2027, in_bright_week, in_holy_week, spring, year_2027 }

fn first_days(house_rules: [Rule]) -> List<Day> {
  place(spring, house_rules, year_2027)
    .filter(placed => Calendar.revised.year_span(2027).has(placed.proper.first))
    .map(placed => placed.kept().first)
}

test "nothing moves without a rule that transfers it this year" {
  proper = [in_2027(4, 28), in_2027(4, 26), in_2027(5, 2)]
  expect first_days([]) == proper
  expect first_days([Rule { pair: in_holy_week, ruling: :combine(3) }]) == proper
  expect first_days([Rule { pair: in_bright_week, ruling: :transfer(:fixed, :after(1)) }]) == proper
  expect first_days([
    Rule { pair: in_holy_week, only_in: 2028, ruling: :transfer(:fixed, :after(1)) },
  ]) == proper
}

test "a transfer goes where its rule says" {
  cases: List<(rules.Destination, Day)> = [
    (:before(1), in_2027(4, 24)),
    (:after(3), in_2027(5, 4)),
    (:pascha(8), in_2027(5, 10)),
  ]
  for (destination, expected) in cases {
    rule = Rule { pair: in_holy_week, ruling: :transfer(:fixed, destination) }
    expect first_days([rule]) == [expected, in_2027(4, 26), in_2027(5, 2)]
  }
}

test "a rule may transfer the movable season, and leaves the rest of its cycle alone" {
  rule = Rule { pair: in_holy_week, ruling: :transfer(:movable, :before(1)) }
  expect first_days([rule]) == [in_2027(4, 28), in_2027(4, 22), in_2027(5, 2)]
}

test "one transfer may lead to another, in whichever order the rules were written" {
  onward =
    [in_bright_week, in_holy_week].map(pair => Rule { pair, ruling: :transfer(:fixed, :after(1)) })
  expect first_days(onward)[0] == in_2027(5, 9)
  expect first_days(onward.reversed())[0] == in_2027(5, 9)
}

test "a season that began last December meets this year's movable cycle" {
  winter = Season { id: 1, name: "Winter", anchor: :date(12, 25), length: 60 }
  triodion = Season { id: 2, name: "Publican", anchor: :pascha(-70) }
  found = overlaps(place([winter, triodion], [], year_2027))
  expect found.map(overlap => overlap.shared) == [Span.between(in_2027(2, 21), in_2027(2, 21))]
}

test "a season is transferred only if all its days are in the year, both before and after" {
  cases: List<(rules.Destination, Day)> = [
    (:before(114), in_2027(1, 1)),
    (:before(115), in_2027(4, 28)),
    (:after(243), in_2027(12, 30)),
    (:after(244), in_2027(4, 28)),
  ]
  for (destination, expected) in cases {
    rule = Rule { pair: in_holy_week, ruling: :transfer(:fixed, destination) }
    expect first_days([rule])[0] == expected
  }

  winter = Season { id: 1, name: "Winter", anchor: :date(12, 31), length: 120 }
  rule = Rule { pair: in_holy_week, ruling: :transfer(:fixed, :pascha(7)) }
  placed = place([winter, spring[1]], [rule], year_2027)
  expect overlaps(placed).size == 1 and placed.all(it => it.transfers.is_empty())
}

test "of two transfers on one day, this year's goes first, then the shorter, then the first drawn" {
  (length, decided, is_drawn_first) = (each(1, 4, 5), each(0, 2, 4), each(true, false))
  week = Season { ..spring[1], anchor: :pascha(-4), length: 4 }
  rival = Season { id: 4, name: "Rival", anchor: :pascha(-4), length }
  house_rules = [2, 4].map(id => Rule {
    pair: Pair { fixed: 1, movable: id },
    only_in: if id == decided { 2027 } else { none },
    ruling: :transfer(:fixed, :pascha(10 * id)),
  })

  drawn = if is_drawn_first { [spring[0], rival, week] } else { [spring[0], week, rival] }
  winner = if decided != 0 {
    decided
  } else if length == 1 or (length == 4 and is_drawn_first) {
    4
  } else {
    2
  }

  expect place(drawn, house_rules, year_2027)[1].transfers.map(it => it.rule.pair.movable)
    == [winner]
}

test "a transfer to a weekday goes one to seven days from where the season began" {
  // The saint's two days begin on Wednesday 28 April.
  cases: List<(rules.Destination, Day)> = [
    (:next(4), in_2027(4, 29)),
    (:next(0), in_2027(5, 2)),
    (:next(3), in_2027(5, 5)),
    (:previous(2), in_2027(4, 27)),
    (:previous(6), in_2027(4, 24)),
    (:previous(3), in_2027(4, 21)),
  ]
  for (destination, expected) in cases {
    rule = Rule { pair: in_holy_week, ruling: :transfer(:fixed, destination) }
    expect first_days([rule])[0] == expected
  }
}

test "a second transfer counts its weekday from where the first left the season" {
  onward =
    [in_holy_week, in_bright_week].map(pair => Rule { pair, ruling: :transfer(:fixed, :next(1)) })
  expect first_days(onward)[0] == in_2027(5, 10)
}

test "a transfer to a weekday doesn't cross New Year either" {
  // It begins on Sunday 3 January.
  winter = Season { id: 1, name: "Winter", anchor: :date(1, 3), length: 115 }
  (weekday, expected) = each((5, in_2027(1, 1)), (4, in_2027(1, 3)))
  rule = Rule { pair: in_holy_week, ruling: :transfer(:fixed, :previous(weekday)) }
  expect place([winter, spring[1]], [rule], year_2027)[1].kept().first == expected
}
