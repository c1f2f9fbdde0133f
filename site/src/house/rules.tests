import ../fixtures { from_pascha, in_holy_week, on_weekdays, spring, weekend }

test "a rule replaces only the one for the same years" {
  var house = small_house()
  house.revise_rule(none, Rule { pair: in_holy_week, only_in: 2027, ruling: :usual_books })
  house.revise_rule(none, Rule { pair: in_holy_week, ruling: :combine(9) })
  expect house.rules.map(rule => rule.ruling) == [:combine(3), :usual_books, :combine(9)]
}

test "only a standing rule is kept when it's revised: for one year, or with days if it had none" {
  longer = on_weekdays([5, 6, 0])
  cases = [
    (on_days(:any_day), on_days(weekend), true),
    (on_days(:any_day), on_days(weekend, 2027), true),
    (on_days(weekend), on_days(weekend, 2027), true),
    (on_days(weekend), on_days(:any_day, 2027), true),
    (on_days(weekend), on_days(longer), false),
    (on_days(weekend), on_days(:any_day), false),
    (on_days(weekend), on_days(from_pascha(-1, 0)), false),
    (on_days(:any_day, 2027), on_days(weekend, 2027), false),
    (on_days(weekend, 2027), on_days(weekend), false),
  ]
  for (original, revised, is_kept) in cases {
    var house = House(spring, rules: [original])
    house.revise_rule(original, revised)
    expect house.rules == if is_kept { [original, revised] } else { [revised] }
  }
}

test "a rule that shares a day with one of its kind is refused, unless it has just that one's days" {
  (saturdays, clean_week) = (on_days(weekend), on_days(from_pascha(-48, -44)))
  midweek = on_days(on_weekdays([3]))
  var house = House(spring, rules: [saturdays, clean_week, midweek])
  before = copy house
  for (days, other) in [(on_weekdays([0, 1]), saturdays), (from_pascha(-44, -40), clean_week)] {
    expect house.revise_rule(midweek, on_days(days)) fails SharesDay { other }
    expect house == before
  }

  again = Rule { ..saturdays, ruling: :combine(9) }
  added: List<Rule> = [again, on_days(from_pascha(-43, -40)), on_days(on_weekdays([0, 1]), 2029)]
  for rule in added { house.revise_rule(none, rule) }
  expect house.rules == [clean_week, midweek] + added
}
