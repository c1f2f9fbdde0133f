import ./begun { Mark }
import ./fixtures { in_2027, in_bright_week, in_holy_week, on_weekdays, spring, weekend }
import ./rules { Pair }
import ./seasons { Season }

fn lines_for(rule: Rule, others: [Rule] = [], seasons: [Season] = spring) -> List<Text> {
  preview(House(seasons, rules: others), none, rule, 2027)?.lines else panic("the rule is taken")
}

const causes = "Its transfer causes a meeting:"

test "a rule doesn't decide a meeting for which another comes first" {
  standing = Rule { pair: in_holy_week, ruling: :combine(3) }
  first = each(
    Rule { pair: in_holy_week, only_in: 2027, ruling: :usual_books },
    Rule { pair: in_holy_week, days: on_weekdays([3]), ruling: :usual_books },
  )
  expect lines_for(standing, others: [first]) == [
    "This rule doesn’t decide 2027’s meeting, on Wednesday 28 April (4 days before Pascha).",
    "In 2027: Both are sung from the usual books.",
  ]
}

test "a transfer causes the same pair's second meeting, and those that follow from another's" {
  to_friday = Rule {
    pair: in_holy_week,
    days: on_weekdays([3]),
    ruling: :transfer(:fixed, :next(5)),
  }

  onward = Rule { pair: in_holy_week, ruling: :transfer(:fixed, :after(1)) }
  expect lines_for(to_friday, others: [onward])[1..] == [
    "{causes} Saint with Holy Week, 30 April – 1 May.",
    "{causes} Saint with Bright Week, 2–3 May.",
  ]
}

test "a transfer causes a meeting even if another rule would have made the same one" {
  wednesday = Season { id: 4, name: "Wednesday", anchor: :pascha(-4) }
  usual = Rule { pair: in_holy_week, ruling: :transfer(:fixed, :pascha(1)) }
  rule = Rule { ..usual, pair: Pair { fixed: 1, movable: 4 } }
  expect lines_for(rule, others: [usual], seasons: spring + [wednesday])[1..]
    == ["{causes} Saint with Bright Week, 3–4 May."]
}

test "a transfer doesn't cause a meeting that led to it, or one that it leaves as it was" {
  earlier = Rule { pair: in_holy_week, ruling: :transfer(:fixed, :pascha(1)) }
  rule = Rule { pair: in_bright_week, ruling: :transfer(:fixed, :after(1)) }
  expect lines_for(rule, others: [earlier]) == ["In 2027: Saint is transferred to 9–10 May."]

  seasons = spring + [
    Season { id: 4, name: "Wednesday", anchor: :pascha(-4) },
    Season { id: 5, name: "Thursday", anchor: :pascha(-3) },
  ]
  by_a_day = Rule { pair: Pair { fixed: 1, movable: 4 }, ruling: :transfer(:fixed, :pascha(-3)) }
  expect not lines_for(by_a_day, seasons: seasons).any(line => line.contains("with Thursday"))
}

test "the warning is of any pair's begun booklet, but only if that year's plan needs it now" {
  var house = House(
    spring,
    rules: [
      Rule { pair: in_holy_week, ruling: :transfer(:fixed, :pascha(1)) },
      Rule { pair: in_bright_week, ruling: :combine(3) },
    ],
    scribes: ["Loukas"],
  )
  mark = Mark { year: 2027, pair: in_bright_week, scribe: "Loukas", first: in_2027(3, 1) }
  for other in [Mark { ..mark, year: 2028 }, Mark { ..mark, days: weekend }] {
    house.mark_begun(other)
  }

  staying = Rule { pair: in_holy_week, ruling: :usual_books }
  expect preview(house, none, staying, 2027)?.warnings == []

  house.mark_begun(mark)
  expect preview(house, none, staying, 2027)?.warnings
    == ["“Saint with Bright Week” is begun, but would no longer be needed in 2027."]
  expect preview(house, none, Rule { pair: in_bright_week, ruling: :combine(9) }, 2027)?.warnings
    == []
}

test "a rule that would be replaced is named by its days, and one that's refused has no preview" {
  standing = Rule { pair: in_holy_week, days: weekend, ruling: :usual_books }
  expect lines_for(Rule { ..standing, ruling: :combine(3) }, others: [standing]).last()
    == "This replaces another rule of these two seasons, the one for Saturday or Sunday."
  expect preview(
    House(spring, rules: [standing]),
    none,
    Rule { ..standing, days: on_weekdays([0]) },
    2027,
  ) is none
}
