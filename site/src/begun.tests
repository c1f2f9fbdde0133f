// How a plan treats the booklets that are marked as begun.
import ./house { House }
import ./plan { plan_year }
import ./rules { Rule }
import ./sample { sample_house }
import ./words { Dates }
import ./seasons

const forty_martyrs = Pair { fixed: 3, movable: 16 }
const annunciation = Pair { fixed: 4, movable: 17 }
const forerunner = Pair { fixed: 8, movable: 22 }

fn mark_as_shown(edit house: House, year: Year, pair: Pair) {
  job = plan_year(house, year).jobs.first_where(job => job.booklet.pair == pair)
  stint = job?.stint else panic("only a job that has copying time is marked")
  house.mark_begun(Mark {
    year,
    pair,
    scribe: house.scribes[stint.scribe],
    first: stint.span.first,
  })
}

fn combine(edit house: House, pair: Pair, days: seasons.Length) {
  house.revise_rule(none, Rule { pair, ruling: :combine(days) })
}

fn desks(house: House) -> List<Text> {
  plan_year(house, 2027).jobs.map(job => {
    stint = job.stint else return "no room"
    "{house.scribes[stint.scribe]}, {Dates { calendar: house.calendar, year: 2027 }.span(stint.span)}"
  })
}

test "deciding June's meeting leaves the scribes the booklets that they've begun" {
  var house = sample_house()
  for pair in [forty_martyrs, annunciation] { mark_as_shown(edit house, 2027, pair) }
  combine(edit house, forerunner, 12)
  expect desks(house)[..2]
    == ["Fr Ioasaph, 16 February – 1 March", "Fr Loukas, 18 February – 17 March"]
}
