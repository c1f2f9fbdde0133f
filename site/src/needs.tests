import ./chosen_days { ChosenDays }
import ./days { Span }
import ./fixtures { in_bright_week, in_holy_week, weekend }
import ./meetings { Outcome }
import ./rules { Pair, Rule }

fn meeting_on(day: Day, pair: Pair, outcome: Outcome) -> Meeting {
  Meeting { pair, shared: Span.between(day, day + 1), rule: none, outcome }
}

fn combined_on(day: Day, chosen: ChosenDays = :any_day) -> Meeting {
  rule = Rule { pair: in_holy_week, days: chosen, ruling: :combine(4) }
  Meeting { ..meeting_on(day, in_holy_week, :combined(4)), rule }
}

test "a combination that comes twice wants one booklet, unless that has been made" {
  found = [
    meeting_on(50, in_bright_week, :undecided(:no_rule)),
    meeting_on(60, in_bright_week, :usual_books),
    combined_on(100),
    combined_on(200),
  ]
  booklet = Booklet(in_holy_week)
  expect wanted(found, 7) == [Need { booklet, copying_days: 4, first_sung: 100, due: 93 }]
  expect wanted(found[2..].map(sung => Meeting { ..sung, served_by: booklet }), 7).is_empty()
}

test "each of a pair's booklets is wanted for the first meeting that lacks it" {
  served = Meeting { ..combined_on(100), served_by: Booklet(in_holy_week, days: weekend) }
  found = [served, combined_on(150), combined_on(199, chosen: weekend)]
  expect wanted(found, 7).map(need => (need.booklet.days, need.first_sung))
    == [(:any_day, 150), (weekend, 199)]
}
