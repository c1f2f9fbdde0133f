import ./chosen_days { ChosenDays }
import ./fixtures {
  from_pascha, in_2027, in_bright_week, in_holy_week, on_weekdays, spring, year_2027,
}

fn outcomes(house_rules: [Rule]) -> List<(Pair, Outcome)> {
  placed = placing.place(spring, house_rules, year_2027)
  meetings(placed, house_rules, [], year_2027).map(meeting => (meeting.pair, meeting.outcome))
}

test "a meeting is undecided until a rule covers it" {
  expect outcomes([]) == [(in_holy_week, :undecided(:no_rule))]
  expect outcomes([Rule { pair: in_bright_week, ruling: :combine(4) }])
    == [(in_holy_week, :undecided(:no_rule))]
  expect outcomes([Rule { pair: in_holy_week, ruling: :combine(4) }])
    == [(in_holy_week, :combined(4))]
  expect outcomes([Rule { pair: in_holy_week, ruling: :usual_books }])
    == [(in_holy_week, :usual_books)]
}

test "a meeting that a transfer brings about needs a rule of its own" {
  moved = Outcome.transferred(1, Span.between(in_2027(5, 3), in_2027(5, 4)))
  rule = Rule { pair: in_holy_week, ruling: :transfer(:fixed, :pascha(1)) }
  expect outcomes([rule]) == [(in_holy_week, moved), (in_bright_week, :undecided(:no_rule))]
}

test "rules that pass a feast to and fro leave it to the scribe" {
  found = outcomes([
    Rule { pair: in_holy_week, ruling: :transfer(:fixed, :after(1)) },
    Rule { pair: in_bright_week, ruling: :transfer(:fixed, :before(1)) },
  ])
  expect found.size == 3 and found.has((in_holy_week, :undecided(:still_meet)))
}

test "a meeting goes by the first day that its seasons share, and so does one after a transfer" {
  // They share Wednesday and Thursday.
  on_thursday = Rule { pair: in_holy_week, days: on_weekdays([4]), ruling: :usual_books }
  expect outcomes([on_thursday]) == [(in_holy_week, :undecided(:no_rule))]

  on_wednesday = Rule {
    pair: in_holy_week,
    days: on_weekdays([3]),
    ruling: :transfer(:fixed, :next(4)),
  }

  moved = (in_holy_week, Outcome.transferred(1, Span.between(in_2027(4, 29), in_2027(4, 30))))
  expect outcomes([on_wednesday]) == [moved, (in_holy_week, :undecided(:no_rule))]
  expect outcomes([on_wednesday, on_thursday]) == [moved, (in_holy_week, :usual_books)]
}

test "a booklet serves if it covers the day, and is at least as particular as the rule" {
  // They meet on the Wednesday, 4 days before Pascha.
  (wednesday, midweek, holy_week) = (on_weekdays([3]), on_weekdays([2, 3, 4]), from_pascha(-6, -1))
  cases: List<(ChosenDays, List<ChosenDays>, ChosenDays?)> = [
    (:any_day, [:any_day], :any_day),
    (:any_day, [on_weekdays([4]), from_pascha(-3, -3)], none),
    (:any_day, [:any_day, wednesday], wednesday),
    (wednesday, [:any_day], none),
    (wednesday, [midweek], midweek),
    (wednesday, [midweek, wednesday], wednesday),
    (wednesday, [wednesday, holy_week], holy_week),
    (from_pascha(-4, -4), [:any_day, wednesday], none),
    (from_pascha(-4, -4), [holy_week], holy_week),
  ]
  placed = placing.place(spring, [], year_2027)
  for (days, shelf, expected) in cases {
    rule = Rule { pair: in_holy_week, days, ruling: :combine(4) }
    made = shelf.map(chosen => Booklet(in_holy_week, days: chosen))
      + [Booklet(in_bright_week, days: days)]
    expect meetings(placed, [rule], made, year_2027)[0].served_by?.days == expected
  }
}
