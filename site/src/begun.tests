// How a plan treats the booklets that are marked as begun.
import ./fixtures { in_2027 }
import ./house { House }
import ./plan { plan_year }
import ./random_houses { busy_house }
import ./rules { Rule }
import ./sample {
  annunciation_in_lent, forerunner_in_pentecost, martyrs_in_cheesefare, sample_house,
}
import ./seasons { Length, Season }
import ./words { Dates }

fn mark_as_shown(edit house: House, year: Year, pair: Pair) {
  job = plan_year(house, year).jobs.first_where(job => job.need.booklet.pair() == pair)
  stint = job?.stint else panic("only a job that has copying time is marked")
  house.mark_begun(Mark {
    year,
    pair,
    scribe: house.scribes[stint.scribe],
    first: stint.span.first,
  })
}

fn combine(edit house: House, pair: Pair, days: Length) {
  house.revise_rule(none, Rule { pair, ruling: :combine(days) })
}

fn desks(house: House) -> List<Text> {
  dates = Dates { calendar: house.calendar, year: 2027 }
  plan_year(house, 2027).jobs.map(job => {
    stint = job.stint else return "{job.start.name}: no room"
    "{job.start.name}: {house.scribes[stint.scribe]}, {dates.span(stint.span)}"
  })
}

fn sample_with_begun(pairs: [Pair]) -> House {
  var house = sample_house()
  for pair in pairs { mark_as_shown(edit house, 2027, pair) }
  house
}

test "deciding June's meeting leaves the scribes the booklets that they've begun" {
  var house = sample_with_begun([martyrs_in_cheesefare, annunciation_in_lent])
  combine(edit house, forerunner_in_pentecost, 12)
  expect desks(house)[..2]
    == ["begun: Fr Ioasaph, 16 February – 1 March", "begun: Fr Loukas, 18 February – 17 March"]
}

test "a begun job fits until it would end on the day that it's due" {
  var house = sample_with_begun([annunciation_in_lent])
  combine(edit house, annunciation_in_lent, 25)
  expect desks(house)[1] == "displaced: Fr Loukas, 17 February – 17 March"
  house.rehearsal_days = 6
  expect desks(house)[1] == "begun: Fr Loukas, 18 February – 18 March"
}

test "of one scribe's begun jobs that come to overlap, the earlier keeps its place" {
  var house = sample_house()
  house.remove_scribe("Fr Ioasaph")
  for pair in each(
    [martyrs_in_cheesefare, annunciation_in_lent],
    [annunciation_in_lent, martyrs_in_cheesefare],
  ) {
    mark_as_shown(edit house, 2027, pair)
  }

  // What's left between them and 18 March is a day too short, so Annunciation goes before.
  combine(edit house, martyrs_in_cheesefare, 13)
  expect desks(house)[..2]
    == ["begun: Fr Loukas, 4–18 February", "displaced: Fr Loukas, 7 January – 3 February"]
}

test "of two that one scribe began on one day, the one marked last keeps its place" {
  var house = sample_house()
  pairs = each(
    [martyrs_in_cheesefare, annunciation_in_lent],
    [annunciation_in_lent, martyrs_in_cheesefare],
  )
  for pair in pairs {
    house.mark_begun(Mark { year: 2027, pair, scribe: "Fr Loukas", first: in_2027(2, 1) })
  }

  expect plan_year(house, 2027).jobs
      .filter(job => job.start == :begun)
      .map(job => job.need.booklet.pair())
    == [pairs[1]]
}

test "a begun job keeps its first day when that becomes a day of rest, or has another date" {
  var house = sample_with_begun([annunciation_in_lent])
  combine(edit house, annunciation_in_lent, 20)
  founder = Season { id: house.unused_id(), name: "Founder", anchor: :date(2, 18), is_rest: true }
  house.save_season(founder)
  expect desks(house)[1] == "begun: Fr Loukas, 18 February – 13 March"
  house.calendar = :julian
  expect desks(house).has("begun: Fr Loukas, 5–28 February")
}

test "a mark waits while its booklet isn't needed" {
  var house = sample_with_begun([annunciation_in_lent])
  house.revise_rule(none, Rule { pair: annunciation_in_lent, ruling: :usual_books })
  expect desks(house).size == 2
  combine(edit house, annunciation_in_lent, 20)
  expect desks(house)[1] == "begun: Fr Loukas, 18 February – 12 March"
}

test "marking a job as it's shown makes it begun, and moves nothing" (seed: Int) {
  house = busy_house(seed)
  before = plan_year(house, 2027).jobs
  for i, job in before {
    if job.stint is none { continue }

    var marked = copy house, expected = copy before
    mark_as_shown(edit marked, 2027, job.need.booklet.pair())
    expected[i].start = :begun
    expect plan_year(marked, 2027).jobs == expected
  }
}
