import test_tabs { css, open_tab, wait }
import ./visits { go_to_year }

with test_tabs

const annunciation = "Annunciation with Great Lent"

test "a booklet that has been made isn't scheduled again, in any year or after a reload" {
  tab = open_tab("/")
  go_to_year(tab, 2028)
  expect tab.texts(css(".jobs h3")).has(annunciation)
  go_to_year(tab, 2027)
  tab.click("Mark as made: {annunciation}")
  expect tab.is_visible("30 days at the desk in all")
  tab.reload()
  for year in 2027..=2030 {
    go_to_year(tab, year)
    expect tab.texts(css(".meetings h3")).has(annunciation)
    expect not tab.texts(css(".jobs h3")).has(annunciation)
  }
}

test "a double click doesn't also mark the booklet that moves up under the pointer" {
  tab = open_tab("/")
  place = tab.bounding_box("Mark as made: {annunciation}")
  tab.double_click("Mark as made: {annunciation}")
  expect tab.bounding_box("Mark as made: St George with Bright Week").x == place.x
  expect tab.count(css(".jobs li")) == 2
}

test "a change can be undone and redone" {
  tab = open_tab("/")
  expect tab.is_disabled("Undo")
  tab.click("Mark as made: {annunciation}")
  tab.press("ctrl+z")
  expect tab.count(css(".jobs li")) == 3
  tab.click("Redo")
  expect tab.count(css(".jobs li")) == 2 and tab.is_disabled("Redo")
}

test "two tabs add to the same records, and neither can undo the other's work" {
  (one, other) = (open_tab("/"), open_tab("/"))
  one.click("Mark as made: {annunciation}")
  other.click("Mark as made: St George with Bright Week")
  wait(1s)
  expect one.texts(css(".jobs h3")) == ["Forty Martyrs with Cheesefare Week"]
  expect one.is_disabled("Undo")
}

test "the page says so if it can't read what was saved" {
  tab = open_tab("/")
  tab.store(:local, "house", "not a house")
  tab.reload()
  expect tab.has_text(css(".alert"), "couldn’t be read")
}
