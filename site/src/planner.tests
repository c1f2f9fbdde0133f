import test_tabs { css, open_tab, wait }
import ./visits { add_fixed_season, add_movable_season, go_to_year }

with test_tabs

const annunciation = "Annunciation with Great Lent"

test "a booklet that has been made isn't scheduled again, in any year or after a reload" {
  tab = open_tab("/")
  go_to_year(tab, 2028)
  expect tab.texts(css(".jobs h3")).has(annunciation)
  go_to_year(tab, 2027)
  tab.click("Mark as made: {annunciation}")
  expect tab.is_visible("30 days at the desk in all")
  tab.reload()
  for year in 2027..=2030 {
    go_to_year(tab, year)
    expect tab.texts(css(".meetings h3")).has(annunciation)
    expect not tab.texts(css(".jobs h3")).has(annunciation)
  }
}

test "a double click doesn't also mark the booklet that moves up under the pointer" {
  tab = open_tab("/")
  place = tab.bounding_box("Mark as made: {annunciation}")
  tab.double_click("Mark as made: {annunciation}")
  expect tab.bounding_box("Mark as made: St George with Bright Week").x == place.x
  expect tab.count(css(".jobs li")) == 2
}

test "a change can be undone and redone" {
  tab = open_tab("/")
  expect tab.is_disabled("Undo")
  tab.click("Mark as made: {annunciation}")
  tab.press("ctrl+z")
  expect tab.count(css(".jobs li")) == 3
  tab.click("Redo")
  expect tab.count(css(".jobs li")) == 2 and tab.is_disabled("Redo")
}

test "two tabs add to the same records, and neither can undo the other's work" {
  (one, other) = (open_tab("/"), open_tab("/"))
  one.click("Mark as made: {annunciation}")
  other.click("Mark as made: St George with Bright Week")
  wait(1s)
  expect one.texts(css(".jobs h3")) == ["Forty Martyrs with Cheesefare Week"]
  expect one.is_disabled("Undo")
}

test "the page says so if it can't read what was saved" {
  tab = open_tab("/")
  tab.store(:local, "house", "not a house")
  tab.reload()
  expect tab.has_text(css(".alert"), "couldn’t be read")
}

test "a booklet stays made through each kind of change to the records" {
  set_time_limit(120s)
  tab = open_tab("/")
  tab.click("Mark as made: {annunciation}")
  changes: List<List<Text>> = [
    ["Enter Pascha’s date", "Save", "Enter Pascha’s date", "Remove"],
    ["Change rule: {annunciation}", "Remove", "Decide: {annunciation}", "Save"],
    ["Great Lent, 15 March – 23 April", "Save"],
    ["Annunciation, Thursday 25 March", "Remove"],
  ]
  for buttons in changes {
    for button in buttons { tab.click(button) }
  }

  add_fixed_season(tab, "Annunciation", 25, "March")
  for button in ["Scriptorium", "Remove: Fr Loukas"] { tab.click(button) }
  tab.type("Days for rehearsal", "3")
  tab.type("Calendar", "Old Calendar")
  tab.reload()
  for button in ["Decide: {annunciation}", "Save"] { tab.click(button) }
  expect tab.is_visible("Change rule: {annunciation}")
  expect not tab.texts(css(".jobs h3")).has(annunciation)
}

test "Undo takes back only the last change" {
  tab = open_tab("/")
  tab.click("Mark as made: {annunciation}")
  tab.click("Change rule: St George with Great Lent")
  tab.click("Remove")
  tab.click("Undo")
  tab.reload()
  expect tab.texts(css(".jobs h3"))
    == ["Forty Martyrs with Cheesefare Week", "St George with Bright Week"]
}

test "a season that's typed again with the keyboard's own apostrophe still has its booklet" {
  tab = open_tab("/")
  go_to_year(tab, 2028)
  tab.click("Mark as made: Hypapante with Publican’s Week")
  for button in ["Publican’s Week, 6–12 February", "Remove"] { tab.click(button) }
  add_movable_season(tab, "Publican's Week", -70, 1)
  for button in ["Decide: Hypapante with Publican's Week", "Save"] { tab.click(button) }
  expect tab.texts(css(".jobs h3")) == [annunciation]
}
