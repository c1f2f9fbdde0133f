import json
import test_tabs { BrowserTab, css, open_tab, wait }
import ../house { House }
import ../sample { sample_house }
import ../visits {
  add_scribe, carry_to_another_desk, go_to_year, job_at, listed_scribes, open_copy, refusals,
  store_records,
}

with test_tabs

fn open_scriptorium() -> BrowserTab {
  tab = open_tab("/")
  tab.click("Scriptorium")
  tab
}

fn type_name(tab: BrowserTab, former: Str, name: Str) {
  tab.click("Rename: {former}")
  tab.type("Name", name)
}

fn save_name(tab: BrowserTab, former: Str, name: Str) {
  type_name(tab, former, name)
  tab.click("Save")
}

test "a scribe's new name shows wherever the old one did, in every year" {
  tab = open_scriptorium()
  save_name(tab, "Fr Ioasaph", " Fr Iakovos ")
  expect listed_scribes(tab) == ["Fr Iakovos", "Fr Loukas"]
    and tab.texts(css(".desk b")) == listed_scribes(tab)
  tab.click("Rename: Fr Iakovos")
  expect tab.value("Name") == "Fr Iakovos"
  for button in ["Cancel", "The year’s work"] { tab.click(button) }
  expect tab.texts(css(".jobs .when")) == [
    "Fr Iakovos, 16 February – 1 March (12 days of copying)",
    "Fr Loukas, 18 February – 17 March (24 days of copying)",
    "Fr Iakovos, 3–23 April (18 days of copying)",
  ]
  go_to_year(tab, 2028)
  expect tab.texts(css(".jobs h3"))[1] == "Annunciation with Great Lent"
  expect tab.texts(css(".jobs .when"))[1]
    == "Fr Iakovos, 19 February – 17 March (24 days of copying)"
}

test "a rename is one step of Undo, and is there after a reload and in a copy" {
  set_time_limit(120s)
  tab = open_scriptorium()
  save_name(tab, "Fr Ioasaph", " Fr Iakovos ")
  tab.click("Undo")
  expect listed_scribes(tab) == ["Fr Ioasaph", "Fr Loukas"] and tab.is_disabled("Undo")
  tab.click("Redo")
  expect listed_scribes(tab) == ["Fr Iakovos", "Fr Loukas"]
  tab.reload()
  other = carry_to_another_desk(tab)
  expect listed_scribes(tab) == ["Fr Iakovos", "Fr Loukas"]
  expect listed_scribes(other) == ["Fr Iakovos", "Fr Loukas"]
}

test "a rename that's refused or cancelled changes nothing" {
  tab = open_scriptorium()
  save_name(tab, "Fr Ioasaph", "   ")
  expect refusals(tab) == ["Give the scribe a name."]
  tab.type("Name", "fr  LOÚKAS")
  tab.click("Save")
  expect refusals(tab) == ["The house already has a scribe of that name."]
  tab.type("Name", "Fr Iakovos")
  tab.click("Cancel")
  expect listed_scribes(tab) == ["Fr Ioasaph", "Fr Loukas"] and tab.is_disabled("Undo")
  expect tab.stored(:local, "house") is none
}

test "the very same name leaves nothing to undo, and another spelling of it is accepted" {
  tab = open_scriptorium()
  for button in ["Rename: Fr Loukas", "Save"] { tab.click(button) }
  expect tab.count(css("dialog")) == 0 and tab.is_disabled("Undo")
  expect tab.stored(:local, "house") is none
  save_name(tab, "Fr Loukas", "Fr Loukás")
  tab.click("The year’s work")
  expect tab.texts(css(".jobs .when"))[1]
    == "Fr Loukás, 18 February – 17 March (24 days of copying)"
}

test "a scribe's new name is taken, and his old one is free" {
  tab = open_scriptorium()
  save_name(tab, "Fr Ioasaph", " Fr Iakovos ")
  add_scribe(tab, "fr iakovos")
  expect tab.is_visible("The house already has a scribe of that name.")
  add_scribe(tab, "Fr Ioasaph")
  expect listed_scribes(tab) == ["Fr Iakovos", "Fr Loukas", "Fr Ioasaph"]
}

test "a begun booklet stays with a scribe who's renamed, even when another takes his old name" {
  tab = open_tab("/")
  for button in ["Mark as begun: Annunciation with Great Lent", "Scriptorium"] { tab.click(button) }
  save_name(tab, "Fr Loukas", "Fr Markos")
  save_name(tab, "Fr Ioasaph", "Fr Loukas")
  tab.click("The year’s work")
  expect job_at(tab, 2) == ["Fr Markos, 18 February – 17 March (24 days of copying)", "Begun"]
}

test "Save is refused if another tab has removed him" {
  (tab, other) = (open_scriptorium(), open_scriptorium())
  type_name(tab, "Fr Ioasaph", "Fr Iakovos")
  other.click("Remove: Fr Ioasaph")
  wait(1s)
  tab.click("Save")
  expect refusals(tab) == [
    "Fr Ioasaph has been removed or renamed in another tab. Cancel, and look at the list again.",
  ]
  tab.click("Cancel")
  for either in [tab, other] { expect listed_scribes(either) == ["Fr Loukas"] }
}

test "a scribe is renamed from the keyboard, and the focus comes back to his button" {
  tab = open_scriptorium()
  tab.press_in("Rename: Fr Loukas", "enter")
  expect tab.is_focused("Name") and tab.value("Name") == "Fr Loukas"
  tab.type("Name", "Fr Markos")
  tab.press("escape")
  expect tab.is_focused("Rename: Fr Loukas") and tab.is_disabled("Undo")
  tab.press("enter")
  tab.type("Name", "Fr Markos")
  tab.press("enter")
  expect listed_scribes(tab) == ["Fr Ioasaph", "Fr Markos"] and tab.is_focused("Rename: Fr Markos")
}

test "a long name, its two buttons and its dialog fit a phone" {
  tab = open_scriptorium()
  tab.resize(320, 640)
  name = "Hieromonk Chrysostomos Papakonstantinopoulos"
  save_name(tab, "Fr Loukas", name)
  expect not tab.overflows_horizontally(css("html"))
  expect not tab.overflows_horizontally(css(".scribes"))
  expect tab.bounding_box("Rename: {name}").y == tab.bounding_box("Remove: {name}").y
  tab.click("Rename: {name}")
  box = tab.bounding_box(css("dialog"))
  expect box.x >= 0 and box.x + box.width <= 320 and not tab.overflows_horizontally(css("dialog"))
}

// What another tab does while this one is renaming Fr Loukas.
type Step = add(Text) | remove(Text) | rename(Text, Text) | undo

fn save_after(steps: [Step]) -> BrowserTab {
  (tab, other) = (open_scriptorium(), open_scriptorium())
  type_name(tab, "Fr Loukas", "Fr Iakovos")
  tab.hide()
  for step in steps {
    match step {
      :add(name) => add_scribe(other, name)
      :remove(name) => other.click("Remove: {name}")
      :rename(former, name) => save_name(other, former, name)
      :undo => other.click("Undo")
    }

    wait(1s)
  }

  tab.show()
  tab.click("Save")
  tab
}

const loukas_is_gone =
  "Fr Loukas has been removed or renamed in another tab. Cancel, and look at the list again."

test "Save is refused if another tab has removed or renamed him, whoever has his name by now" {
  set_time_limit(120s)
  renamed = Step.rename("Fr Loukas", "Fr Markos")
  succeeded = Step.rename("Fr Ioasaph", "Fr Loukas")
  cases: List<(List<Step>, List<Text>)> = [
    ([renamed], ["Fr Ioasaph", "Fr Markos"]),
    ([:rename("Fr Loukas", "Fr Loukás")], ["Fr Ioasaph", "Fr Loukás"]),
    ([renamed, :add("Fr Loukas")], ["Fr Ioasaph", "Fr Markos", "Fr Loukas"]),
    ([renamed, succeeded], ["Fr Loukas", "Fr Markos"]),
    ([:remove("Fr Loukas"), succeeded], ["Fr Loukas"]),
    ([:remove("Fr Loukas"), :add("Fr Loukas")], ["Fr Ioasaph", "Fr Loukas"]),
  ]
  (steps, expected) = each(cases)
  tab = save_after(steps)
  expect refusals(tab) == [loukas_is_gone]
  tab.click("Cancel")
  expect listed_scribes(tab) == expected and tab.is_disabled("Undo")
}

test "Save renames the same man if another tab has only changed the others" {
  set_time_limit(120s)
  cases: List<(List<Step>, List<Text>)> = [
    ([:remove("Fr Ioasaph"), :add("Fr Markos")], ["Fr Iakovos", "Fr Markos"]),
    ([:remove("Fr Ioasaph"), :undo], ["Fr Ioasaph", "Fr Iakovos"]),
    ([:rename("Fr Ioasaph", "Fr Markos")], ["Fr Markos", "Fr Iakovos"]),
  ]
  (steps, expected) = each(cases)
  expect listed_scribes(save_after(steps)) == expected
}

test "Save is refused if another tab has given someone else the name" {
  tab = save_after([:add("FR IAKOVOS")])
  expect refusals(tab) == ["The house already has a scribe of that name."]
}

fn sample_with(scribes: [Text]) -> House { house.with_other_scribes(sample_house(), scribes) }

test "a tab that hears two changes as one doesn't rename a newcomer who has his name" {
  tab = open_scriptorium()
  type_name(tab, "Fr Loukas", "Fr Iakovos")
  store_records(tab, sample_with(["Fr Ioasaph", "Fr Markos", "Fr Loukas"]))
  tab.click("Save")
  expect refusals(tab) == ["This has been changed since you opened it. Cancel, and open it again."]
}

test "once he's gone, Save says so even of a name that's empty or unchanged" {
  tab = open_scriptorium()
  type_name(tab, "Fr Loukas", each(" ", "Fr Loukas"))
  store_records(tab, sample_with(["Fr Ioasaph"]))
  tab.click("Save")
  expect refusals(tab) == [loukas_is_gone]
}

test "of two scribes with one name, the one whose button was pressed is renamed" {
  tab = open_scriptorium()
  store_records(tab, sample_with(["Fr Loukas", "Fr Loukas"]))
  place = each(0, 1)
  tab.click(css(".scribes li:nth-child({place + 1}) button", text: "Rename"))
  tab.type("Name", "Fr Iakovos")
  tab.click("Save")
  expect listed_scribes(tab)[place] == "Fr Iakovos"
    and listed_scribes(tab)[1 - place] == "Fr Loukas"
}

test "spacing or a breathing doesn't make another scribe, and what can't be seen isn't a name" {
  tab = open_scriptorium()
  save_name(tab, "Fr Loukas", "π. Λουκάς")
  for name in ["Ἰάκωβος", "π.Λουκάς"] { add_scribe(tab, name) }
  expect tab.is_visible("The house already has a scribe of that name.")
  tab.type("Another scribe", "\u{200b}")
  expect tab.is_disabled("Add")
  tab.press_in("Another scribe", "enter")

  save_name(tab, "Fr Ioasaph", "\u{1fbf}Ιάκωβος")
  expect refusals(tab) == ["The house already has a scribe of that name."]
  tab.type("Name", "\u{200b}")
  tab.click("Save")
  expect refusals(tab) == ["Give the scribe a name."]
  tab.click("Cancel")
  expect listed_scribes(tab) == ["Fr Ioasaph", "π. Λουκάς", "Ἰάκωβος"]
}

test "a copy whose scribes' names count as the same opens with them all" {
  tab = open_tab("/")
  open_copy(tab, json.encode(sample_with(["π. Λουκάς", "π.Λουκάς"])))
  tab.click("Replace")
  expect listed_scribes(tab) == ["π. Λουκάς", "π.Λουκάς"]
}

test "a scribe can't take the name of a removed one who has a booklet marked as begun" {
  martyrs = "Forty Martyrs with Cheesefare Week"
  tab = open_tab("/")
  for button in [
    "Mark as begun: {martyrs}",
    "Mark as begun: Annunciation with Great Lent",
    "Scriptorium",
    "Remove: Fr Ioasaph",
  ] {
    tab.click(button)
  }

  save_name(tab, "Fr Loukas", "fr ioasaph")
  expect refusals(tab) == [
    "Fr Ioasaph was removed, but “{martyrs}” is still marked as begun by him in 2027. Choose another name, or take that mark off.",
  ]
  for button in ["Cancel", "The year’s work"] { tab.click(button) }
  expect job_at(tab, 2) == ["Fr Loukas, 18 February – 17 March (24 days of copying)", "Begun"]

  for button in ["Mark as not begun: {martyrs}", "Scriptorium"] { tab.click(button) }
  save_name(tab, "Fr Loukas", "fr ioasaph")
  tab.click("The year’s work")
  expect job_at(tab, 2) == ["fr ioasaph, 18 February – 17 March (24 days of copying)", "Begun"]
}
