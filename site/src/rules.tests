import ./fixtures { from_pascha, in_2027, in_holy_week, weekend, year_2027 }

const pair = in_holy_week

test "a rule for one year is an exception to the standing rule" {
  standing = Rule { pair, ruling: :combine(5) }
  exception = Rule { pair, only_in: 2030, ruling: :usual_books }
  (in_2030, in_2031) =
    (Alignment { ..year_2027, year: 2030 }, Alignment { ..year_2027, year: 2031 })
  expect rule_for([standing, exception], pair, 0, in_2030) == exception
  expect rule_for([standing, exception], pair, 0, in_2031) == standing
  expect rule_for([exception], pair, 0, in_2031) is none
}

test "the year's decisions come before the standing rules, and of each the most particular" {
  akathist = in_2027(4, 17)
  scopes: List<Year?> = [none, 2027]
  kinds: List<ChosenDays> = [:any_day, weekend, from_pascha(-15, -15)]
  rising = scopes.flat_map(only_in => kinds.map(days => Rule {
    pair,
    days,
    only_in,
    ruling: :usual_books,
  }))

  for i, winner in rising {
    expect rule_for(rising[..i + 1], pair, akathist, year_2027) == winner
    expect rule_for(rising[..i + 1].reversed(), pair, akathist, year_2027) == winner
  }
}

test "a rule that doesn't cover the day doesn't count, even if it's this year's" {
  standing = Rule { pair, ruling: :combine(5) }
  others = [weekend, from_pascha(-15, -15)].map(days => Rule {
    pair,
    days,
    only_in: 2027,
    ruling: :usual_books,
  })

  friday = in_2027(4, 16)
  expect rule_for(others + [standing], pair, friday, year_2027) == standing
  expect rule_for(others, pair, friday, year_2027) is none
}
