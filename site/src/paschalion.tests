test "the reckoning gives the published dates of Pascha" {
  published = [
    (1983, 5, 8), (2010, 4, 4), (2024, 5, 5), (2025, 4, 20), (2026, 4, 12), (2027, 5, 2),
    (2100, 5, 2),
  ]
  for (year, month, day) in published {
    expect reckoned(year) == Calendar.revised.day_of(year, month, day)
  }

  // Pascha fell on the Annunciation of the Old Calendar in 1991, and next does so in 2075.
  for year in 1991..=2075 {
    expect (reckoned(year) == Calendar.julian.day_of(year, 3, 25)) == (year is 1991 | 2075)
  }
}

test "the reckoning keeps within Pascha's limits" {
  for year in calendar.first_year..=calendar.last_year { expect limits(year).has(reckoned(year)) }
}

test "an entered date stands for its own year, until it is forgotten" {
  var dates = Paschalion()
  dates.enter(2027, reckoned(2027) - 14)
  dates.enter(2027, reckoned(2027) - 7)
  expect dates.pascha(2027) == reckoned(2027) - 7
  expect dates.entered(2028) is none
  dates.forget(2027)
  expect dates.pascha(2027) == reckoned(2027)
}

test "a date that can't be Pascha is refused, even from a saved file" {
  var dates = Paschalion()
  expect dates.enter(2027, reckoned(2027) - 1) fails Refusal.not_a_sunday
  expect dates.enter(2027, reckoned(2027) + 7) fails Refusal.out_of_season
  expect json.try_decode<Paschalion>(`{"entries":[{"year":2027,"day":20940}]}`) is not none
  expect json.try_decode<Paschalion>(`{"entries":[{"year":2027,"day":20941}]}`) is none
}

type NearYear = Int where 2026 <= it <= 2029
type Week = Int where 0 <= it <= 4
type Step = enter(NearYear, Week) | forget(NearYear)

test "entering or forgetting one year's date keeps every other year's" (steps: List<Step>) {
  var dates = Paschalion(), model = Map<Int, Day>()
  for step in steps {
    match step {
      :enter(year, week) => {
        last = limits(year).last
        sunday = last - days.weekday(last) - 7 * week
        dates.enter(year, sunday)
        model[year] = sunday
      }
      :forget(year) => {
        dates.forget(year)
        _ = model.swap_remove(year)
      }
    }

    dates = json.decode<Paschalion>(json.encode(dates))
    for year in 2025..=2030 {
      expect dates.entered(year) == model.get(year)
      expect dates.pascha(year) == (model.get(year) else reckoned(year))
    }
  }
}
