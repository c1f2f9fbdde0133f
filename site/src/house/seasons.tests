import ../chosen_days { ChosenDays }
import ../fixtures { from_pascha, in_bright_week, in_holy_week, spring, weekend }

test "two seasons can't have one name" {
  var house = small_house()
  expect house.save_season(Season { ..spring[0], name: "HOLY WEEK" }) fails NameTaken {}
  house.save_season(Season { ..spring[0], length: 9 })
  expect house.seasons.map(season => season.length) == [9, 6, 7]
}

test "a new season can be added whatever ids the records have" (ids: Set<Int>) {
  var seasons = List<Season>()
  for id in ids { seasons.push(Season { ..spring[0], id }) }

  var house = House(seasons)
  house.save_season(Season { ..spring[1], id: house.unused_id() })
  expect house.seasons.size == ids.size + 1
}

test "a season that's removed takes its rules with it, and leaves its booklets" {
  var house = small_house()
  house.remove_season(2)
  expect house.rules.map(rule => rule.pair) == [in_bright_week]
  expect house.made == [Booklet(in_holy_week)] and house.name_of(2) == "Holy Week"
}

// A removed season that comes back.

test "a season that's drawn again gets its booklets back, even if it's misspelled at first" {
  var house = small_house()
  house.remove_season(1)
  again = Season { ..spring[0], id: house.unused_id() }
  house.save_season(Season { ..again, name: "Siant" })
  expect house.made == [Booklet(in_holy_week)]
  booklets: List<Booklet> = [Booklet(in_holy_week)]
  expect house.save_season(again) fails TakesBooklets { booklets }
  house.save_season(again, agreed: booklets)
  expect house.made == [Booklet(Pair { fixed: 4, movable: 2 })] and house.retired.is_empty()
}

test "a movable season gets its booklets back too, but a namesake in the other cycle doesn't" {
  var house = small_house()
  house.remove_season(2)
  house.save_season(Season { id: 4, name: "Holy Week", anchor: :date(4, 1) })
  expect house.made == [Booklet(in_holy_week)]
  house.remove_season(4)
  house.save_season(Season { ..spring[1], id: 5, name: "HOLY WEEK" })
  expect house.made == [Booklet(Pair { fixed: 1, movable: 5 })]
}

// Each row has the ways in which a scribe might type one name.
const spellings: List<List<Text>> = [
  ["Publican’s Week", "Publican's Week", "PUBLICANʼS WEEK", "publican‘s  week"],
  ["Εὐαγγελισμός", "Ευαγγελισμός", "ΕΥΑΓΓΕΛΙΣΜΟΣ", "ευαγγελισμοσ"],
  ["Τῇ Κυριακῇ", "Τη Κυριακή", "ΤΗ\u{a0}ΚΥΡΙΑΚΗ"],
  ["Α΄ Νηστειῶν", "Αʹ Νηστειών", "Α' ΝΗΣΤΕΙΩΝ", "Α´ Νηστειών"],
  ["Β΄ Νηστειών"],
  ["Mid-Pentecost", "Mid‑Pentecost", "Mid–Pentecost"],
  ["Pascha -7"],
  ["Pascha +7"],
  ["Pascha 7"],
]

test "a removed season's booklets go to any spelling of its name, and to no other name" {
  (one, other) = (each(spellings), each(spellings))
  var house = small_house()
  house.save_season(Season { ..spring[0], name: each(one) })
  house.remove_season(1)
  house.save_season(Season { ..spring[0], id: 4, name: each(other) })
  expect house.made == [Booklet(Pair { fixed: if one == other { 4 } else { 1 }, movable: 2 })]
}

test "booklets and marks keep their days when their season comes back" {
  var house = small_house()
  house.mark_made(Booklet(in_holy_week, days: weekend))
  house.mark_begun(Mark { ..marked(in_holy_week), days: from_pascha(-4, -4) })
  house.remove_season(1)
  house.save_season(Season { ..spring[0], id: 4 })
  pair = Pair { fixed: 4, movable: 2 }
  expect house.made == [Booklet(pair), Booklet(pair, days: weekend)]
  expect house.begun == [Mark { ..marked(pair), days: from_pascha(-4, -4) }]
}

test "a season that takes a removed one's name keeps its own marks, unless those booklets are made" {
  var house = small_house()
  house.save_season(Season { ..spring[0], id: 4, name: "Siant" })
  for movable in [2, 3] { house.mark_begun(marked(Pair { fixed: 4, movable })) }
  house.mark_begun(marked(in_bright_week, scribe: "Markos"))
  house.remove_season(1)
  house.save_season(Season { ..spring[0], id: 4 }, agreed: [
    Booklet(in_holy_week),
    Booklet(in_bright_week),
  ])
  expect house.begun == [marked(Pair { fixed: 4, movable: 3 })]
}

// Seasons whose names count as the same.

// Older records may have these, since such names were once told apart.
const namesakes: List<Season> = [
  Season { id: 1, name: "Sts Peter & Paul", anchor: :date(4, 28) },
  Season { id: 4, name: "Sts Peter&Paul", anchor: :date(4, 29) },
]

// Each has a booklet of its own, and both have begun the same one.
fn house_of_namesakes() -> House {
  var house = House(namesakes + spring[1..], scribes: ["Loukas"])
  for (fixed, days) in [(1, ChosenDays.any_day), (4, weekend)] {
    house.mark_made(Booklet { fixed, movable: 2, days })
    house.mark_begun(marked(Pair { fixed, movable: 3 }, scribe: "Scribe {fixed}"))
  }

  house
}

test "a season that has a namesake, listed or removed, still opens and can be changed by itself" {
  var house = house_of_namesakes()
  if each(false, true) { house.remove_season(1) }
  before = copy house
  expect from_json(json.encode(house)) == house
  house.save_season(Season { ..namesakes[1], length: 3 })
  expect house.season(4)?.length == 3
  expect house == House { ..before, seasons: house.seasons }
}

test "a season can't be given another spelling of a name that its listed namesake has too" {
  var house = house_of_namesakes()
  expect house.save_season(Season { ..namesakes[1], name: "STS PETER & PAUL" }) fails NameTaken {}
}

test "a season that's drawn again gets the booklets of every removed one of that name" {
  var house = house_of_namesakes()
  for id in each([1, 4], [4, 1]) { house.remove_season(id) }
  house.save_season(Season { ..namesakes[0], id: 5 })
  pair = Pair { fixed: 5, movable: 2 }
  expect house.made == [Booklet(pair), Booklet(pair, days: weekend)]
  expect house.begun == [marked(Pair { fixed: 5, movable: 3 }, scribe: "Scribe 4")]
}

test "a removed season is saved again only once its name is free, and takes no namesake's booklets" {
  var house = house_of_namesakes()
  house.remove_season(1)
  expect house.save_season(namesakes[0]) fails NameTaken {}
  house.remove_season(4)
  before = copy house
  house.save_season(namesakes[0])
  expect house.retired == [namesakes[1]]
    and house.made == before.made
    and house.begun == before.begun
}

test "a rename is asked about once for each booklet, and only those of its own cycle's namesakes" {
  var house = house_of_namesakes()
  house.mark_begun(marked(in_bright_week, 2028))
  house.remove_season(1)
  house.save_season(Season { ..namesakes[1], name: "Other" })
  before = copy house
  booklets: List<Booklet> = [Booklet(in_holy_week), Booklet(in_bright_week)]
  expect house.save_season(namesakes[1], agreed: booklets[..each(0, 1)]) fails TakesBooklets {
    booklets,
  }

  expect house == before
  house.save_season(Season { ..spring[1], name: namesakes[0].name })
  expect house.made == before.made and house.begun == before.begun
}
