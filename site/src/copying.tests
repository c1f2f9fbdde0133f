import ./booklets { Booklet }
import ./fixtures { in_2027, in_holy_week }

// In 2027, March begins on a Monday.
fn march(day: Int) -> Day { in_2027(3, day) }

const from_march = Workdays { earliest: march(1), latest: march(31), rests: [] }

fn due_on(day: Int, copying_days: Length) -> Need {
  Need { booklet: Booklet(in_holy_week), copying_days, first_sung: march(day), due: march(day) }
}

fn desks(wanted: [Need], scribes: Size, workdays: Workdays, begun: [Job] = []) -> List<Text> {
  listed = wanted.map(need => Job { need, stint: none }) + begun
  schedule(listed, scribes, workdays).map(job => {
    stint = job.stint else return "no room"
    "{stint.scribe}: {stint.span.first - march(1) + 1}-{stint.span.last - march(1) + 1}"
  })
}

test "copying ends the day before a booklet is due, and steps over Sundays" {
  expect desks([due_on(10, 4)], 1, from_march) == ["0: 5-9"]
  expect desks([due_on(15, 6)], 1, from_march) == ["0: 8-13"]
}

test "copying steps over a season of rest" {
  workdays = Workdays { ..from_march, rests: [Span.between(march(8), march(12))] }
  expect desks([due_on(16, 4)], 1, workdays) == ["0: 5-15"]
}

test "one scribe takes booklets in turn, and two work side by side" {
  both = [due_on(18, 3), due_on(19, 3)]
  expect desks(both, 1, from_march) == ["0: 12-15", "0: 16-18"]
  expect desks(both, 2, from_march) == ["1: 15-17", "0: 16-18"]
}

test "work is shared even when one scribe could do it all" {
  expect desks([due_on(5, 2), due_on(26, 2)], 2, from_march) == ["1: 3-4", "0: 24-25"]
}

test "a booklet for which there's no room is still listed" {
  expect desks([due_on(5, 4)], 1, from_march) == ["0: 1-4"]
  expect desks([due_on(5, 5)], 1, from_march) == ["no room"]
  expect desks([due_on(5, 1)], 0, from_march) == ["no room"]
}

test "a job isn't split round a begun one, and a shorter job takes the gap that it leaves" {
  stint = Stint { scribe: 0, span: Span.between(march(10), march(11)) }
  begun = [Job { need: due_on(31, 2), stint, start: :begun }]
  expect desks([due_on(16, 3)], 1, from_march, begun: begun) == ["0: 12-15", "0: 10-11"]
  expect desks([due_on(15, 2), due_on(16, 4)], 1, from_march, begun: begun)
    == ["0: 12-13", "0: 5-9", "0: 10-11"]
}
