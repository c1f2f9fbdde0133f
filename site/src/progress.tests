import ./booklets { Booklet }
import ./fixtures { in_2027, in_holy_week, weekend }
import ./needs { Need }
import ./rules { Rule }

test "a job goes from ahead to missed as the days pass" {
  workdays = Workdays { earliest: in_2027(1, 1), latest: in_2027(12, 31), rests: [] }
  need = Need {
    booklet: Booklet(in_holy_week),
    copying_days: 7,
    first_sung: in_2027(3, 17),
    due: in_2027(3, 15),
  }

  sung = Meeting {
    pair: in_holy_week,
    shared: days.Span.of_day(need.first_sung),
    rule: Rule { pair: in_holy_week, ruling: :combine(7) },
    outcome: :combined(7),
  }

  job = copying.schedule([Job { need, stint: none }], 1, workdays)[0]
  expect [5, 6, 13, 14, 15, 17, 18].map(
    day => progress(job, [sung], workdays, in_2027(3, day)).label()
  )
    == [
      "Begins in 1 day",
      "Should be under way, with 7 days of copying left",
      "Should be under way, with 1 day of copying left",
      "Should be finished",
      "Due today",
      "Overdue by 2 days",
      "Its day has passed",
    ]
  expect progress(Job { need, stint: none }, [sung], workdays, in_2027(3, 5)) == :no_room

  // A later meeting of the pair keeps it late only if it lacks this very booklet.
  later = Meeting { ..sung, shared: days.Span.of_day(in_2027(3, 27)) }
  others = [
    later,
    Meeting { ..later, served_by: Booklet(in_holy_week, days: weekend) },
    Meeting { ..later, rule: Rule { pair: in_holy_week, days: weekend, ruling: :combine(7) } },
  ]
  expect others.map(other => progress(job, [sung, other], workdays, in_2027(3, 18)))
    == [:late(3), :missed, :missed]
}
