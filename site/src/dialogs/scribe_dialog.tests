import test_tabs { BrowserTab, css, open_tab, wait }
import ../visits { go_to_year }

with test_tabs

fn open_scriptorium() -> BrowserTab {
  tab = open_tab("/")
  tab.click("Scriptorium")
  tab
}

fn type_name(tab: BrowserTab, former: Str, name: Str) {
  tab.click("Rename: {former}")
  tab.type("Name", name)
}

fn save_name(tab: BrowserTab, former: Str, name: Str) {
  type_name(tab, former, name)
  tab.click("Save")
}

fn add_scribe(tab: BrowserTab, name: Str) {
  tab.type("Another scribe", name)
  tab.click("Add")
}

fn listed(tab: BrowserTab) -> List<Text> { tab.texts(css(".scribes li > div")) }

fn refusals(tab: BrowserTab) -> List<Text> { tab.texts(css("dialog .alert")) }

test "a scribe's new name shows wherever the old one did, in every year" {
  tab = open_scriptorium()
  save_name(tab, "Fr Ioasaph", " Fr Iakovos ")
  expect listed(tab) == ["Fr Iakovos", "Fr Loukas"] and tab.texts(css(".desk b")) == listed(tab)
  tab.click("Rename: Fr Iakovos")
  expect tab.value("Name") == "Fr Iakovos"
  for button in ["Cancel", "The year’s work"] { tab.click(button) }
  expect tab.texts(css(".jobs .when")) == [
    "Fr Iakovos, 16 February – 1 March (12 days of copying)",
    "Fr Loukas, 18 February – 17 March (24 days of copying)",
    "Fr Iakovos, 3–23 April (18 days of copying)",
  ]
  go_to_year(tab, 2028)
  expect tab.texts(css(".jobs h3"))[1] == "Annunciation with Great Lent"
  expect tab.texts(css(".jobs .when"))[1]
    == "Fr Iakovos, 19 February – 17 March (24 days of copying)"
}

test "a rename is one step of Undo, and is there after a reload and in a copy" {
  set_time_limit(120s)
  tab = open_scriptorium()
  save_name(tab, "Fr Ioasaph", " Fr Iakovos ")
  tab.click("Undo")
  expect listed(tab) == ["Fr Ioasaph", "Fr Loukas"] and tab.is_disabled("Undo")
  tab.click("Redo")
  expect listed(tab) == ["Fr Iakovos", "Fr Loukas"]
  tab.reload()
  for button in ["Scriptorium", "Download a copy"] { tab.click(button) }
  expect listed(tab) == ["Fr Iakovos", "Fr Loukas"]

  other = open_tab("/", browser: "another desk")
  other.click("Scriptorium")
  other.add_file("copy.json", "application/json", tab.downloads()[0].text().bytes)
  other.type(css("input[type=file]"), "copy.json")
  other.click("Replace")
  expect listed(other) == ["Fr Iakovos", "Fr Loukas"]
}

test "a rename that's refused or cancelled changes nothing" {
  tab = open_scriptorium()
  save_name(tab, "Fr Ioasaph", "   ")
  expect refusals(tab) == ["Give the scribe a name."]
  tab.type("Name", "fr  LOÚKAS")
  tab.click("Save")
  expect refusals(tab) == ["The house already has a scribe of that name."]
  tab.type("Name", "Fr Iakovos")
  tab.click("Cancel")
  expect listed(tab) == ["Fr Ioasaph", "Fr Loukas"] and tab.is_disabled("Undo")
  expect tab.stored(:local, "house") is none
}

test "the very same name leaves nothing to undo, and another spelling of it is accepted" {
  tab = open_scriptorium()
  for button in ["Rename: Fr Loukas", "Save"] { tab.click(button) }
  expect tab.count(css("dialog")) == 0 and tab.is_disabled("Undo")
  save_name(tab, "Fr Loukas", "Fr Loukás")
  tab.click("The year’s work")
  expect tab.texts(css(".jobs .when"))[1]
    == "Fr Loukás, 18 February – 17 March (24 days of copying)"
}

test "a scribe's new name is taken, and his old one is free" {
  tab = open_scriptorium()
  save_name(tab, "Fr Ioasaph", " Fr Iakovos ")
  add_scribe(tab, "fr iakovos")
  expect tab.is_visible("The house already has a scribe of that name.")
  add_scribe(tab, "Fr Ioasaph")
  expect listed(tab) == ["Fr Iakovos", "Fr Loukas", "Fr Ioasaph"]
}

test "a begun booklet stays with a scribe who's renamed, even when another takes his old name" {
  tab = open_tab("/")
  for button in ["Mark as begun: Annunciation with Great Lent", "Scriptorium"] { tab.click(button) }
  save_name(tab, "Fr Loukas", "Fr Markos")
  save_name(tab, "Fr Ioasaph", "Fr Loukas")
  tab.click("The year’s work")
  expect tab.texts(css(".jobs li:nth-child(2) :is(.when, .begun)"))
    == ["Fr Markos, 18 February – 17 March (24 days of copying)", "Begun"]
}

test "Save is refused if another tab has removed him" {
  (tab, other) = (open_scriptorium(), open_scriptorium())
  type_name(tab, "Fr Ioasaph", "Fr Iakovos")
  other.click("Remove: Fr Ioasaph")
  wait(1s)
  tab.click("Save")
  expect refusals(tab) == [
    "Fr Ioasaph has been removed or renamed in another tab. Cancel, and look at the list again.",
  ]
  tab.click("Cancel")
  for either in [tab, other] { expect listed(either) == ["Fr Loukas"] }
}
