import ./fixtures { in_bright_week, in_holy_week, spring }

fn small_house() -> House {
  House {
    seasons: spring,
    rules: [in_holy_week, in_bright_week].map(pair => Rule { pair, ruling: :combine(3) }),
    made: [in_holy_week],
    scribes: ["Loukas"],
  }
}

test "two seasons can't have one name" {
  var house = small_house()
  expect house.save_season(Season { ..spring[0], name: "HOLY WEEK" }) fails NameTaken {}
  house.save_season(Season { ..spring[0], length: 9 })
  expect house.seasons.map(season => season.length) == [9, 6, 7]
}

test "a season that's removed takes its rules with it, and leaves its booklets" {
  var house = small_house()
  house.remove_season(2)
  expect house.rules.map(rule => rule.pair) == [in_bright_week]
  expect house.made == [in_holy_week] and house.name_of(2) == "Holy Week"
}

test "a season that's drawn again gets its booklets back, even if it's misspelled at first" {
  var house = small_house()
  house.remove_season(1)
  again = Season { ..spring[0], id: house.unused_id() }
  house.save_season(Season { ..again, name: "Siant" })
  expect house.made == [in_holy_week]
  house.save_season(again)
  expect house.made == [Pair { fixed: 4, movable: 2 }] and house.retired.is_empty()
}

test "a rule replaces only the one for the same years" {
  var house = small_house()
  house.revise_rule(none, Rule { pair: in_holy_week, only_in: 2027, ruling: :usual_books })
  house.revise_rule(none, Rule { pair: in_holy_week, ruling: :combine(9) })
  expect house.rules.map(rule => rule.ruling) == [:combine(3), :usual_books, :combine(9)]
}

test "a saved house reads back, unless its ids are muddled" {
  house = small_house()
  expect from_json(json.encode(house)) == house
  expect from_json("\{}") is none
  for muddled in [
    House { ..house, retired: spring },
    House { ..house, seasons: spring[..2] },
    House { ..house, made: [Pair { fixed: 2, movable: 1 }] },
    House { ..house, made: house.made + house.made },
    House { ..house, rules: house.rules + house.rules },
  ] {
    expect from_json(json.encode(muddled)) is none
  }
}

test "a change that would leave the records unreadable is refused" {
  var house = small_house()
  house.remove_season(2)
  before = copy house
  for id in [2, 3] {
    stranger = Season { id, name: "Stranger", anchor: :date(2, 10) }
    expect house.save_season(stranger) fails NoSuchSeason {}
  }

  for pair in [Pair { fixed: 1, movable: 9 }, Pair { fixed: 3, movable: 1 }] {
    expect house.mark_made(pair) fails NoSuchSeason {}
    expect house.revise_rule(none, Rule { pair, ruling: :usual_books }) fails NoSuchSeason {}
  }

  expect house == before
}
