import ./fixtures { from_pascha, in_2027, on_weekdays, weekend, year_2027 }
import ./words

fn days_of_april(chosen: ChosenDays) -> List<Int> {
  List.filled_by(30, i => i + 1).filter(day => chosen.covers(in_2027(4, day), year_2027.pascha))
}

test "each kind covers its own days" {
  expect days_of_april(:any_day).size == 30
  expect days_of_april(weekend) == [3, 4, 10, 11, 17, 18, 24, 25]
  expect days_of_april(from_pascha(-15, -15)) == [17]
  expect days_of_april(from_pascha(-8, -6)) == [24, 25, 26]
}

test "two choices tie just if they're of one kind and share a day" (
  one: ChosenDays,
  other: ChosenDays,
) {
  pascha = year_2027.pascha
  is_shared = any day in pascha - 80..=pascha + 230 {
    one.covers(day, pascha) and other.covers(day, pascha)
  }

  expect one.ties_with(other) == (is_shared and particularity(one) == particularity(other))
}

test "days are put into words" {
  cases: List<(ChosenDays, Text)> = [
    (:any_day, "any day"),
    (on_weekdays([4]), "Thursday"),
    (weekend, "Saturday or Sunday"),
    (on_weekdays([5, 6, 0]), "Friday, Saturday or Sunday"),
    (on_weekdays([1, 2, 3, 4, 5]), "Monday to Friday"),
    (on_weekdays([1, 2, 3, 5]), "Monday, Tuesday, Wednesday or Friday"),
    (from_pascha(-15, -15), "15 days before Pascha"),
    (from_pascha(-48, -44), "48 to 44 days before Pascha"),
    (from_pascha(-6, -1), "6 days to 1 day before Pascha"),
    (from_pascha(1, 6), "1 to 6 days after Pascha"),
    (from_pascha(-2, 0), "2 days before Pascha to Pascha itself"),
    (from_pascha(-2, 2), "2 days before Pascha to 2 days after Pascha"),
  ]
  for (chosen, text) in cases { expect words.chosen_days(chosen) == text }
}

test "no two choices read alike" {
  var choices: List<ChosenDays> = [:any_day]
  for bits in 1..=126 {
    choices.push(on_weekdays(words.week.filter(day => (bits >> day) % 2 == 1)))
  }

  for first in -9..=9 {
    for last in first..=9 { choices.push(from_pascha(first, last)) }
  }

  expect Set.of(choices.map(chosen => words.chosen_days(chosen))).size == choices.size
}

test "saved days are refused if they're out of bounds" {
  expect json.try_decode<ChosenDays>(`{"from_pascha": {"first": -80, "last": 230}}`)
    == from_pascha(-80, 230)
  expect json.try_decode<ChosenDays>(
    `{"weekdays": [true, false, false, false, false, false, true]}`
  ) == weekend
  for text in [
    `{"from_pascha": {"first": -81, "last": 0}}`,
    `{"from_pascha": {"first": 1, "last": 0}}`,
    `{"weekdays": [true, true, true, true, true, true, true]}`,
    `{"weekdays": [false, false, false, false, false, false, false]}`,
    `{"weekdays": [true, false]}`,
  ] {
    expect json.try_decode<ChosenDays>(text) is none
  }
}
