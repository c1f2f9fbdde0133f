import ../fixtures { in_bright_week, spring }

// Each of those who have begun it has marked the Bright Week booklet in a year of his own.
fn with_scribes(scribes: [Text], begun_by: [Text]) -> House {
  var house = House { ..small_house(), scribes }
  for i, scribe in begun_by {
    year: Year = [2027, 2028][i]
    house.mark_begun(marked(in_bright_week, year, scribe))
  }

  house
}

test "a season or a scribe that comes back gets its marks back" {
  var house = small_house()
  house.mark_begun(marked(in_bright_week))
  house.remove_season(1)
  house.save_season(Season { ..spring[0], id: 4 })
  house.remove_scribe("Loukas")
  for name in ["Markos", "LOUKAS"] { house.add_scribe(name) }
  expect house.begun == [marked(Pair { fixed: 4, movable: 3 }, scribe: "LOUKAS")]
}

test "a scribe who's renamed keeps his place and his marks, and leaves none to his old name" {
  var house = with_scribes(["Loukas", "Markos"], ["Loukas", "Markos"])
  house.rename_scribe(0, "Iakovos")
  house.add_scribe("Loukas")
  expect house == with_scribes(["Iakovos", "Markos", "Loukas"], ["Iakovos", "Markos"])
}

test "a scribe can take another spelling of his own name, but none of another scribe's" {
  var house = with_scribes(["Loukas", "Markos"], ["Loukas", "Loukas"])
  before = copy house
  expect house.rename_scribe(0, each("Markos", " MÁRKOS")) fails NameTaken {}
  expect house == before
  house.rename_scribe(0, "Loukás")
  expect house == with_scribes(["Loukás", "Markos"], ["Loukás", "Loukás"])
}

test "a scribe can't take the name of a removed one who has a mark, however it's typed" {
  var house = with_scribes(["Lukas"], ["Loukas", "Markos"])
  before = copy house
  mark = marked(in_bright_week)
  expect house.rename_scribe(0, "LOUKAS") fails HasMark { mark }
  expect house == before
}

test "nor does he get those of a removed namesake by respelling his own name" {
  var house = with_scribes(["Fr Loukas"], ["Fr Loukas", "FrLoukas"])
  mark = marked(in_bright_week, 2028, "FrLoukas")
  expect house.rename_scribe(0, "Fr Loukás") fails HasMark { mark }
  house.rename_scribe(0, "Markos")
  expect house == with_scribes(["Markos"], ["Markos", "FrLoukas"])
}

test "records that repeat a name still open, and just one of the two is renamed" {
  twins = with_scribes(["Loukas", "Loukas"], ["Loukas"])
  expect from_json(json.encode(twins)) == twins
  for (place, name, expected) in [
    (0, "Markos", with_scribes(["Markos", "Loukas"], ["Markos"])),
    (1, "Markos", with_scribes(["Loukas", "Markos"], ["Loukas"])),
    (1, "Loukas", twins),
  ] {
    var house = copy twins
    house.rename_scribe(place, name)
    expect house == expected
  }
}

test "removing a scribe leaves his marks, and takes any other who has his very name" {
  var house = with_scribes(["Loukas", "Markos", "LOUKAS", "Loukas"], ["Loukas", "Markos"])
  house.remove_scribe("Loukas")
  expect house == with_scribes(["Markos", "LOUKAS"], ["Loukas", "Markos"])
}
