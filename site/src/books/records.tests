import test_tabs { BrowserTab, css, open_tab }
import ../visits { open_copy }

with test_tabs

test "a copy that was downloaded brings the house back" {
  tab = open_tab("/")
  tab.click("Mark as made: Annunciation with Great Lent")
  tab.click("Scriptorium")
  tab.click("Download a copy")
  tab.click("Start an empty house")
  tab.click("Replace")
  expect tab.count(css(".season")) == 0

  open_copy(tab, tab.downloads()[0].text())
  tab.click("Replace")
  expect tab.count(css(".season")) == 24
  expect tab.texts(css(".stint")).sorted() == ["Forty Martyrs", "St George"]
}

test "a wrong file, or a change of mind, leaves the records alone" {
  tab = open_tab("/")
  open_copy(tab, `{"name": "a shopping list"}`)
  expect tab.has_text(css(".toast"), "Nothing was changed.")
  tab.click("Start an empty house")
  tab.click("Cancel")
  expect tab.is_disabled("Undo")
}

test "an empty house has a sentence in place of each list" {
  tab = open_tab("/")
  expect tab.count(css(".sample-note")) == 1
  tab.click("Scriptorium")
  tab.click("Start an empty house")
  tab.click("Replace")
  expect tab.count(css(".sample-note")) == 0
  for (book, sentence) in [
    ("The year’s work", "No fixed feast meets a movable one this year."),
    ("Seasons", "There are none yet."),
    ("House rules", "There are no rules yet"),
    ("Shelf", "The shelf is empty."),
  ] {
    tab.click(book)
    expect tab.has_text(css("[role=tabpanel]"), sentence)
  }
}

test "a season can be added to a copy that has the largest id there is" {
  tab = open_tab("/")
  season = `{"id": 9223372036854775807, "name": "Pascha", "anchor": {"pascha": 0}}`
  open_copy(tab, "\{\"seasons\": [{season}], \"scribes\": []}")
  for button in ["Replace", "Seasons", "Add a fixed season"] { tab.click(button) }
  tab.type("Name", "Founder")
  tab.click("Save")
  expect tab.is_visible("Meeting 1: Founder with Pascha")
}
