// What the parts' tests share, and the tests of the records as a whole.
import ./chosen_days { ChosenDays }
import ./fixtures {
  from_pascha, in_2027, in_bright_week, in_holy_week, on_weekdays, spring, weekend,
}

fn small_house() -> House {
  House {
    seasons: spring,
    rules: [in_holy_week, in_bright_week].map(pair => Rule { pair, ruling: :combine(3) }),
    made: [Booklet(in_holy_week)],
    scribes: ["Loukas"],
  }
}

fn marked(pair: Pair, year: Year = 2027, scribe: Str = "Loukas") -> Mark {
  Mark { year, pair, scribe, first: in_2027(3, 1) }
}

fn on_days(days: ChosenDays, only_in: Year? = none) -> Rule {
  Rule { pair: in_holy_week, days, only_in, ruling: :usual_books }
}

// As a copy that was edited by hand might be, so the names may repeat.
pub fn with_other_scribes(house: House, scribes: [Text]) -> House { House { ..house, scribes } }

// Reading saved records.

test "a saved house reads back, unless its ids are muddled" {
  house = small_house()
  expect from_json(json.encode(house)) == house
  expect from_json("\{}") is none
  for muddled in [
    House { ..house, retired: spring },
    House { ..house, seasons: spring[..2] },
    House { ..house, made: [Booklet(Pair { fixed: 2, movable: 1 })] },
    House { ..house, made: house.made + house.made },
    House { ..house, rules: house.rules + house.rules },
    House { ..house, rules: [on_days(weekend), on_days(on_weekdays([0, 1]))] },
    House { ..house, begun: [marked(in_holy_week)] },
    House { ..house, begun: [marked(in_bright_week), marked(in_bright_week)] },
    House { ..house, begun: [marked(Pair { fixed: 1, movable: 9 })] },
  ] {
    expect from_json(json.encode(muddled)) is none
  }
}

test "a saved mark is refused if no plan of its year could have shown its day" {
  var house = small_house()
  house.mark_begun(marked(in_bright_week))
  saved = json.encode(house)
  expect from_json(saved) == house
  for day in [Int.min_value(), 0, Int.max_value()] {
    expect from_json(saved.replace("{in_2027(3, 1)}", "{day}")) is none
  }
}

test "older records open with all for any day, and with nothing begun if they had no marks" {
  saved = """
    \{"calendar": "revised", "paschalion": \{"entries": []}, "seasons": [
    \{"id": 1, "name": "Saint", "anchor": \{"date": [4, 28]}, "length": 2, "is_rest": false},
    \{"id": 2, "name": "Holy Week", "anchor": \{"pascha": -6}, "length": 6, "is_rest": false},
    \{"id": 3, "name": "Bright Week", "anchor": \{"pascha": 0}, "length": 7, "is_rest": false}],
    "retired": [], "rules": [\{"pair": \{"fixed": 1, "movable": 2}, "ruling": \{"combine": 3}},
    \{"pair": \{"fixed": 1, "movable": 3}, "ruling": \{"combine": 3}}],
    "made": [\{"fixed": 1, "movable": 2}], "scribes": ["Loukas"], "rehearsal_days": 7}
    """
  expect from_json(saved) == small_house()

  // Nor did the first marks have days.
  mark = `{"year": 2027, "pair": {"fixed": 1, "movable": 3}, "scribe": "Loukas", "first": 20878}`
  expect from_json(saved.replace(`"made"`, "\"begun\": [{mark}], \"made\""))
    == House { ..small_house(), begun: [marked(in_bright_week)] }
}

// No change spoils them.

test "a change that would leave the records unreadable is refused" {
  var house = small_house()
  house.remove_season(2)
  before = copy house
  for id in [2, 3] {
    stranger = Season { id, name: "Stranger", anchor: :date(2, 10) }
    expect house.save_season(stranger) fails NoSuchSeason {}
  }

  for pair in [Pair { fixed: 1, movable: 9 }, Pair { fixed: 3, movable: 1 }] {
    expect house.mark_made(Booklet(pair)) fails NoSuchSeason {}
    expect house.mark_begun(marked(pair)) fails NotNeeded {}
    expect house.revise_rule(none, Rule { pair, ruling: :usual_books }) fails NoSuchSeason {}
  }

  expect house == before
}

type FewIds = Int where 1 <= it <= 5
type Name = Int where 0 <= it <= 3

type FewDays = Int where 0 <= it <= 3

const few_days: List<ChosenDays> = [:any_day, weekend, on_weekdays([0, 1]), from_pascha(-4, 0)]

type Change =
  | draw(Name, Cycle)
  | save(FewIds, Name, Cycle)
  | remove(FewIds)
  | write_rule(FewIds, FewIds, FewDays)
  | make(FewIds, FewIds, FewDays)
  | begin(FewIds, FewIds, FewDays)

fn named(id: SeasonId, name: Name, cycle: Cycle) -> Season {
  anchor: seasons.Anchor = if cycle == :fixed { :date(4, 28) } else { :pascha(0) }
  Season { id, name: ["Saint", "Holy Week", "Bright Week", "Other"][name], anchor }
}

fn apply(edit house: House, change: Change) {
  match change {
    :draw(name, cycle) => house.save_season(named(house.unused_id(), name, cycle))
    :save(id, name, cycle) => {
      everything = house.made + house.begun.map(mark => mark.booklet())
      house.save_season(named(id, name, cycle), agreed: everything)
    }
    :remove(id) => house.remove_season(id)
    :write_rule(fixed, movable, i) => house.revise_rule(none, Rule {
      pair: Pair { fixed, movable },
      days: few_days[i],
      ruling: :combine(1),
    })
    :make(fixed, movable, i) => house.mark_made(Booklet { fixed, movable, days: few_days[i] })
    :begin(fixed, movable, i) =>
      house.mark_begun(Mark { ..marked(Pair { fixed, movable }), days: few_days[i] })
  }
}

fn titles(house: House) -> List<(Text, Text, ChosenDays)> {
  house.made.map(made => (house.name_of(made.fixed), house.name_of(made.movable), made.days))
}

test "after any changes the records read back, and no title has left the shelf" (
  changes: List<Change>,
) {
  var house = small_house()
  for change in changes {
    before = titles(house)
    apply(edit house, change) catch _ { continue }
    expect from_json(json.encode(house)) == house

    // A season that's renamed takes its booklets' titles with it.
    if change is not :save(_, _, _) { expect before.all(title => titles(house).has(title)) }
  }
}
