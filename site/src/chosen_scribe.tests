const listed: List<Text> = ["Ioasaph", "Loukas"]
const loukas = ChosenScribe("Loukas", 1, listed)

test "once he has been seen to go, nobody who has his name is taken for him" {
  var chosen = copy loukas
  chosen.watch(["Loukas"])
  expect chosen.place_in(listed) == 1
  chosen.watch(["Ioasaph"])
  chosen.watch(listed)
  expect chosen.place_in(listed) fails Missing.gone
}

test "his name further down the list may be a newcomer's" {
  expect loukas.place_in(["Ioasaph", "Markos", "Loukas"]) fails Missing.uncertain
}

test "he's followed up the list, for as long as he's in it" {
  expect loukas.place_in(["Loukas", "Markos"]) == 0
  expect loukas.place_in(["Ioasaph"]) fails Missing.gone
  expect loukas.place_in([]) fails Missing.gone
}

test "two scribes of one name are told apart by their places" {
  twins: List<Text> = ["Loukas", "Loukas"]
  for place in 0..2 {
    expect ChosenScribe("Loukas", place, twins).place_in(twins) == place
  }

  expect ChosenScribe("Loukas", 0, twins).place_in(["Markos", "Loukas"]) fails Missing.gone
}
