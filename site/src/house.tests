import ./chosen_days { ChosenDays }
import ./fixtures {
  from_pascha, in_2027, in_bright_week, in_holy_week, on_weekdays, spring, weekend,
}

fn small_house() -> House {
  House {
    seasons: spring,
    rules: [in_holy_week, in_bright_week].map(pair => Rule { pair, ruling: :combine(3) }),
    made: [Booklet(in_holy_week)],
    scribes: ["Loukas"],
  }
}

fn marked(pair: Pair, year: Year = 2027, scribe: Str = "Loukas") -> Mark {
  Mark { year, pair, scribe, first: in_2027(3, 1) }
}

test "two seasons can't have one name" {
  var house = small_house()
  expect house.save_season(Season { ..spring[0], name: "HOLY WEEK" }) fails NameTaken {}
  house.save_season(Season { ..spring[0], length: 9 })
  expect house.seasons.map(season => season.length) == [9, 6, 7]
}

test "a season that's removed takes its rules with it, and leaves its booklets" {
  var house = small_house()
  house.remove_season(2)
  expect house.rules.map(rule => rule.pair) == [in_bright_week]
  expect house.made == [Booklet(in_holy_week)] and house.name_of(2) == "Holy Week"
}

test "a season that's drawn again gets its booklets back, even if it's misspelled at first" {
  var house = small_house()
  house.remove_season(1)
  again = Season { ..spring[0], id: house.unused_id() }
  house.save_season(Season { ..again, name: "Siant" })
  expect house.made == [Booklet(in_holy_week)]
  booklets: List<Booklet> = [Booklet(in_holy_week)]
  expect house.save_season(again) fails TakesBooklets { booklets }
  house.save_season(again, agreed: booklets)
  expect house.made == [Booklet(Pair { fixed: 4, movable: 2 })] and house.retired.is_empty()
}

test "a rule replaces only the one for the same years" {
  var house = small_house()
  house.revise_rule(none, Rule { pair: in_holy_week, only_in: 2027, ruling: :usual_books })
  house.revise_rule(none, Rule { pair: in_holy_week, ruling: :combine(9) })
  expect house.rules.map(rule => rule.ruling) == [:combine(3), :usual_books, :combine(9)]
}

fn on_days(days: ChosenDays, only_in: Year? = none) -> Rule {
  Rule { pair: in_holy_week, days, only_in, ruling: :usual_books }
}

test "only a standing rule is kept when it's revised: for one year, or with days if it had none" {
  longer = on_weekdays([5, 6, 0])
  cases = [
    (on_days(:any_day), on_days(weekend), true),
    (on_days(:any_day), on_days(weekend, 2027), true),
    (on_days(weekend), on_days(weekend, 2027), true),
    (on_days(weekend), on_days(:any_day, 2027), true),
    (on_days(weekend), on_days(longer), false),
    (on_days(weekend), on_days(:any_day), false),
    (on_days(weekend), on_days(from_pascha(-1, 0)), false),
    (on_days(:any_day, 2027), on_days(weekend, 2027), false),
    (on_days(weekend, 2027), on_days(weekend), false),
  ]
  for (original, revised, is_kept) in cases {
    var house = House(spring, rules: [original])
    house.revise_rule(original, revised)
    expect house.rules == if is_kept { [original, revised] } else { [revised] }
  }
}

test "a rule that shares a day with one of its kind is refused, unless it has just that one's days" {
  (saturdays, clean_week) = (on_days(weekend), on_days(from_pascha(-48, -44)))
  midweek = on_days(on_weekdays([3]))
  var house = House(spring, rules: [saturdays, clean_week, midweek])
  before = copy house
  for (days, other) in [(on_weekdays([0, 1]), saturdays), (from_pascha(-44, -40), clean_week)] {
    expect house.revise_rule(midweek, on_days(days)) fails SharesDay { other }
    expect house == before
  }

  again = Rule { ..saturdays, ruling: :combine(9) }
  added: List<Rule> = [again, on_days(from_pascha(-43, -40)), on_days(on_weekdays([0, 1]), 2029)]
  for rule in added { house.revise_rule(none, rule) }
  expect house.rules == [clean_week, midweek] + added
}

test "a saved house reads back, unless its ids are muddled" {
  house = small_house()
  expect from_json(json.encode(house)) == house
  expect from_json("\{}") is none
  for muddled in [
    House { ..house, retired: spring },
    House { ..house, seasons: spring[..2] },
    House { ..house, made: [Booklet(Pair { fixed: 2, movable: 1 })] },
    House { ..house, made: house.made + house.made },
    House { ..house, rules: house.rules + house.rules },
    House { ..house, rules: [on_days(weekend), on_days(on_weekdays([0, 1]))] },
    House { ..house, begun: [marked(in_holy_week)] },
    House { ..house, begun: [marked(in_bright_week), marked(in_bright_week)] },
    House { ..house, begun: [marked(Pair { fixed: 1, movable: 9 })] },
  ] {
    expect from_json(json.encode(muddled)) is none
  }
}

test "a change that would leave the records unreadable is refused" {
  var house = small_house()
  house.remove_season(2)
  before = copy house
  for id in [2, 3] {
    stranger = Season { id, name: "Stranger", anchor: :date(2, 10) }
    expect house.save_season(stranger) fails NoSuchSeason {}
  }

  for pair in [Pair { fixed: 1, movable: 9 }, Pair { fixed: 3, movable: 1 }] {
    expect house.mark_made(Booklet(pair)) fails NoSuchSeason {}
    expect house.mark_begun(marked(pair)) fails NotNeeded {}
    expect house.revise_rule(none, Rule { pair, ruling: :usual_books }) fails NoSuchSeason {}
  }

  expect house == before
}

type FewIds = Int where 1 <= it <= 5
type Name = Int where 0 <= it <= 3

type FewDays = Int where 0 <= it <= 3

const few_days: List<ChosenDays> = [:any_day, weekend, on_weekdays([0, 1]), from_pascha(-4, 0)]

type Change =
  | draw(Name, Cycle)
  | save(FewIds, Name, Cycle)
  | remove(FewIds)
  | write_rule(FewIds, FewIds, FewDays)
  | make(FewIds, FewIds, FewDays)
  | begin(FewIds, FewIds, FewDays)

fn named(id: SeasonId, name: Name, cycle: Cycle) -> Season {
  anchor: seasons.Anchor = if cycle == :fixed { :date(4, 28) } else { :pascha(0) }
  Season { id, name: ["Saint", "Holy Week", "Bright Week", "Other"][name], anchor }
}

fn apply(edit house: House, change: Change) {
  match change {
    :draw(name, cycle) => house.save_season(named(house.unused_id(), name, cycle))
    :save(id, name, cycle) => {
      everything = house.made + house.begun.map(mark => mark.booklet())
      house.save_season(named(id, name, cycle), agreed: everything)
    }
    :remove(id) => house.remove_season(id)
    :write_rule(fixed, movable, i) => house.revise_rule(none, Rule {
      pair: Pair { fixed, movable },
      days: few_days[i],
      ruling: :combine(1),
    })
    :make(fixed, movable, i) => house.mark_made(Booklet { fixed, movable, days: few_days[i] })
    :begin(fixed, movable, i) =>
      house.mark_begun(Mark { ..marked(Pair { fixed, movable }), days: few_days[i] })
  }
}

fn titles(house: House) -> List<(Text, Text, ChosenDays)> {
  house.made.map(made => (house.name_of(made.fixed), house.name_of(made.movable), made.days))
}

test "after any changes the records read back, and no title has left the shelf" (
  changes: List<Change>,
) {
  var house = small_house()
  for change in changes {
    before = titles(house)
    apply(edit house, change) catch _ { continue }
    expect from_json(json.encode(house)) == house

    // A season that's renamed takes its booklets' titles with it.
    if change is not :save(_, _, _) { expect before.all(title => titles(house).has(title)) }
  }
}

test "a movable season gets its booklets back too, but a namesake in the other cycle doesn't" {
  var house = small_house()
  house.remove_season(2)
  house.save_season(Season { id: 4, name: "Holy Week", anchor: :date(4, 1) })
  expect house.made == [Booklet(in_holy_week)]
  house.remove_season(4)
  house.save_season(Season { ..spring[1], id: 5, name: "HOLY WEEK" })
  expect house.made == [Booklet(Pair { fixed: 1, movable: 5 })]
}

// Each row has the ways in which a scribe might type one name.
const spellings: List<List<Text>> = [
  ["Publican’s Week", "Publican's Week", "PUBLICANʼS WEEK", "publican‘s  week"],
  ["Εὐαγγελισμός", "Ευαγγελισμός", "ΕΥΑΓΓΕΛΙΣΜΟΣ", "ευαγγελισμοσ"],
  ["Τῇ Κυριακῇ", "Τη Κυριακή", "ΤΗ\u{a0}ΚΥΡΙΑΚΗ"],
  ["Α΄ Νηστειῶν", "Αʹ Νηστειών", "Α' ΝΗΣΤΕΙΩΝ", "Α´ Νηστειών"],
  ["Β΄ Νηστειών"],
  ["Mid-Pentecost", "Mid‑Pentecost", "Mid–Pentecost"],
  ["Pascha -7"],
  ["Pascha +7"],
  ["Pascha 7"],
]

test "a removed season's booklets go to any spelling of its name, and to no other name" {
  (one, other) = (each(spellings), each(spellings))
  var house = small_house()
  house.save_season(Season { ..spring[0], name: each(one) })
  house.remove_season(1)
  house.save_season(Season { ..spring[0], id: 4, name: each(other) })
  expect house.made == [Booklet(Pair { fixed: if one == other { 4 } else { 1 }, movable: 2 })]
}

test "a new season can be added whatever ids the records have" (ids: Set<Int>) {
  var seasons = List<Season>()
  for id in ids { seasons.push(Season { ..spring[0], id }) }

  var house = House(seasons)
  house.save_season(Season { ..spring[1], id: house.unused_id() })
  expect house.seasons.size == ids.size + 1
}

test "a mark is for one year, and making the booklet removes every year's" {
  var house = small_house()
  expect house.mark_begun(marked(in_holy_week)) fails NotNeeded {}
  for year in [2027, 2028] { house.mark_begun(marked(in_bright_week, year)) }
  again = marked(in_bright_week, scribe: "Markos")
  house.mark_begun(again)
  expect house.begun == [again, marked(in_bright_week, 2028)]
  house.mark_not_begun(2028, Booklet(in_bright_week))
  expect house.begun == [again]

  house.mark_begun(marked(in_bright_week, 2028))
  house.mark_made(Booklet(in_bright_week))
  house.take_off_shelf(Booklet(in_bright_week))
  expect house.begun.is_empty()
}

test "each of a pair's booklets has its own marks and its own place on the shelf" {
  var house = small_house()
  (plain, special) = (marked(in_bright_week), Mark { ..marked(in_bright_week), days: weekend })
  for mark in [plain, special] { house.mark_begun(mark) }
  expect house.begun == [special, plain]
  house.mark_made(special.booklet())
  expect house.begun == [plain]
  house.mark_made(plain.booklet())
  house.take_off_shelf(special.booklet())
  expect house.made == [Booklet(in_holy_week), plain.booklet()]
}

test "booklets and marks keep their days when their season comes back" {
  var house = small_house()
  house.mark_made(Booklet(in_holy_week, days: weekend))
  house.mark_begun(Mark { ..marked(in_holy_week), days: from_pascha(-4, -4) })
  house.remove_season(1)
  house.save_season(Season { ..spring[0], id: 4 })
  pair = Pair { fixed: 4, movable: 2 }
  expect house.made == [Booklet(pair), Booklet(pair, days: weekend)]
  expect house.begun == [Mark { ..marked(pair), days: from_pascha(-4, -4) }]
}

test "a season or a scribe that comes back gets its marks back" {
  var house = small_house()
  house.mark_begun(marked(in_bright_week))
  house.remove_season(1)
  house.save_season(Season { ..spring[0], id: 4 })
  house.scribes.clear()
  for name in ["Markos", "LOUKAS"] { house.add_scribe(name) }
  expect house.begun == [marked(Pair { fixed: 4, movable: 3 }, scribe: "LOUKAS")]
}

// Each of those who have begun it has marked the Bright Week booklet in a year of his own.
fn with_scribes(scribes: [Text], begun_by: [Text]) -> House {
  var house = House { ..small_house(), scribes }
  for i, scribe in begun_by {
    year: Year = [2027, 2028][i]
    house.mark_begun(marked(in_bright_week, year, scribe))
  }

  house
}

test "a scribe who's renamed keeps his place and his marks, and leaves none to his old name" {
  var house = with_scribes(["Loukas", "Markos"], ["Loukas", "Markos"])
  house.rename_scribe(0, "Iakovos")
  house.add_scribe("Loukas")
  expect house == with_scribes(["Iakovos", "Markos", "Loukas"], ["Iakovos", "Markos"])
}

test "a scribe can take another spelling of his own name, but none of another scribe's" {
  var house = with_scribes(["Loukas", "Markos"], ["Loukas", "Loukas"])
  before = copy house
  expect house.rename_scribe(0, each("Markos", " MÁRKOS")) fails NameTaken {}
  expect house == before
  house.rename_scribe(0, "Loukás")
  expect house == with_scribes(["Loukás", "Markos"], ["Loukás", "Loukás"])
}

test "a scribe can't take the name of a removed one who has a mark, however it's typed" {
  var house = with_scribes(["Lukas"], ["Loukas", "Markos"])
  before = copy house
  mark = marked(in_bright_week)
  expect house.rename_scribe(0, "LOUKAS") fails HasMark { mark }
  expect house == before
}

test "nor does he get those of a removed namesake by respelling his own name" {
  var house = with_scribes(["Fr Loukas"], ["Fr Loukas", "FrLoukas"])
  mark = marked(in_bright_week, 2028, "FrLoukas")
  expect house.rename_scribe(0, "Fr Loukás") fails HasMark { mark }
  house.rename_scribe(0, "Markos")
  expect house == with_scribes(["Markos"], ["Markos", "FrLoukas"])
}

test "records that repeat a name still open, and just one of the two is renamed" {
  twins = with_scribes(["Loukas", "Loukas"], ["Loukas"])
  expect from_json(json.encode(twins)) == twins
  for (place, name, expected) in [
    (0, "Markos", with_scribes(["Markos", "Loukas"], ["Markos"])),
    (1, "Markos", with_scribes(["Loukas", "Markos"], ["Loukas"])),
    (1, "Loukas", twins),
  ] {
    var house = copy twins
    house.rename_scribe(place, name)
    expect house == expected
  }
}

test "a season that takes a removed one's name keeps its own marks, unless those booklets are made" {
  var house = small_house()
  house.save_season(Season { ..spring[0], id: 4, name: "Siant" })
  for movable in [2, 3] { house.mark_begun(marked(Pair { fixed: 4, movable })) }
  house.mark_begun(marked(in_bright_week, scribe: "Markos"))
  house.remove_season(1)
  house.save_season(Season { ..spring[0], id: 4 }, agreed: [
    Booklet(in_holy_week),
    Booklet(in_bright_week),
  ])
  expect house.begun == [marked(Pair { fixed: 4, movable: 3 })]
}

test "older records open with all for any day, and with nothing begun if they had no marks" {
  saved = """
    \{"calendar": "revised", "paschalion": \{"entries": []}, "seasons": [
    \{"id": 1, "name": "Saint", "anchor": \{"date": [4, 28]}, "length": 2, "is_rest": false},
    \{"id": 2, "name": "Holy Week", "anchor": \{"pascha": -6}, "length": 6, "is_rest": false},
    \{"id": 3, "name": "Bright Week", "anchor": \{"pascha": 0}, "length": 7, "is_rest": false}],
    "retired": [], "rules": [\{"pair": \{"fixed": 1, "movable": 2}, "ruling": \{"combine": 3}},
    \{"pair": \{"fixed": 1, "movable": 3}, "ruling": \{"combine": 3}}],
    "made": [\{"fixed": 1, "movable": 2}], "scribes": ["Loukas"], "rehearsal_days": 7}
    """
  expect from_json(saved) == small_house()

  // Nor did the first marks have days.
  mark = `{"year": 2027, "pair": {"fixed": 1, "movable": 3}, "scribe": "Loukas", "first": 20878}`
  expect from_json(saved.replace(`"made"`, "\"begun\": [{mark}], \"made\""))
    == House { ..small_house(), begun: [marked(in_bright_week)] }
}

test "a saved mark is refused if no plan of its year could have shown its day" {
  var house = small_house()
  house.mark_begun(marked(in_bright_week))
  saved = json.encode(house)
  expect from_json(saved) == house
  for day in [Int.min_value(), 0, Int.max_value()] {
    expect from_json(saved.replace("{in_2027(3, 1)}", "{day}")) is none
  }
}

// Older records may have these, since such names were once told apart.
const namesakes: List<Season> = [
  Season { id: 1, name: "Sts Peter & Paul", anchor: :date(4, 28) },
  Season { id: 4, name: "Sts Peter&Paul", anchor: :date(4, 29) },
]

// Each has a booklet of its own, and both have begun the same one.
fn house_of_namesakes() -> House {
  var house = House(namesakes + spring[1..], scribes: ["Loukas"])
  for (fixed, days) in [(1, ChosenDays.any_day), (4, weekend)] {
    house.mark_made(Booklet { fixed, movable: 2, days })
    house.mark_begun(marked(Pair { fixed, movable: 3 }, scribe: "Scribe {fixed}"))
  }

  house
}

test "a season that has a namesake, listed or removed, still opens and can be changed by itself" {
  var house = house_of_namesakes()
  if each(false, true) { house.remove_season(1) }
  before = copy house
  expect from_json(json.encode(house)) == house
  house.save_season(Season { ..namesakes[1], length: 3 })
  expect house.season(4)?.length == 3
  expect house == House { ..before, seasons: house.seasons }
}

test "a season can't be given another spelling of a name that its listed namesake has too" {
  var house = house_of_namesakes()
  expect house.save_season(Season { ..namesakes[1], name: "STS PETER & PAUL" }) fails NameTaken {}
}

test "a season that's drawn again gets the booklets of every removed one of that name" {
  var house = house_of_namesakes()
  for id in each([1, 4], [4, 1]) { house.remove_season(id) }
  house.save_season(Season { ..namesakes[0], id: 5 })
  pair = Pair { fixed: 5, movable: 2 }
  expect house.made == [Booklet(pair), Booklet(pair, days: weekend)]
  expect house.begun == [marked(Pair { fixed: 5, movable: 3 }, scribe: "Scribe 4")]
}

test "a rename is asked about once for each booklet, and only those of its own cycle's namesakes" {
  var house = house_of_namesakes()
  house.mark_begun(marked(in_bright_week, 2028))
  house.remove_season(1)
  house.save_season(Season { ..namesakes[1], name: "Other" })
  before = copy house
  booklets: List<Booklet> = [Booklet(in_holy_week), Booklet(in_bright_week)]
  expect house.save_season(namesakes[1], agreed: booklets[..each(0, 1)]) fails TakesBooklets {
    booklets,
  }

  expect house == before
  house.save_season(Season { ..spring[1], name: namesakes[0].name })
  expect house.made == before.made and house.begun == before.begun
}
