import ./days { Span }
import ./fixtures { in_bright_week, in_holy_week }
import ./meetings { Outcome }

fn meeting_on(day: Day, pair: Pair, outcome: Outcome) -> Meeting {
  Meeting { pair, shared: Span.between(day, day + 1), rule: none, outcome }
}

test "a combination that comes twice wants one booklet, unless that has been made" {
  found = [
    meeting_on(50, in_bright_week, :undecided(:no_rule)),
    meeting_on(60, in_bright_week, :usual_books),
    meeting_on(100, in_holy_week, :combined(4)),
    meeting_on(200, in_holy_week, :combined(4)),
  ]
  booklet = Booklet { pair: in_holy_week, copying_days: 4, first_sung: 100, due: 93 }
  expect wanted(found, [in_bright_week], 7) == [booklet]
  expect wanted(found, [in_holy_week], 7).is_empty()
}
