import test_tabs { css, open_tab, role }
import ../visits { add_scribe }

with test_tabs

test "a lone scribe has to begin sooner, and with none there's no room" {
  tab = open_tab("/")
  tab.click("Scriptorium")
  tab.click("Remove: Fr Ioasaph")
  expect tab.is_visible(role(:img, "Copy Forty Martyrs with Cheesefare Week, 4–17 February"))
  tab.click("Remove: Fr Loukas")
  tab.click("The year’s work")
  expect tab.texts(css(".jobs .status")) == List.filled(3, "No scribe has time for it")
}

test "a new scribe takes a share of the work, and can't be added twice" {
  tab = open_tab("/")
  for name in ["Fr Markos", " fr markos"] { add_scribe(tab, name) }
  expect tab.is_visible("The house already has a scribe of that name.")
  expect tab.texts(css(".desk b")) == ["Fr Ioasaph", "Fr Loukas", "Fr Markos"]
  expect tab.texts(css(".desk:last-child .stint")) == ["Forty Martyrs"]
}

test "the days for rehearsal set when a booklet is due" {
  tab = open_tab("/")
  tab.click("Scriptorium")
  tab.type("Days for rehearsal", "0")
  tab.click("The year’s work")
  expect tab.texts(css(".jobs .due"))[0] == "Ready by Tuesday 9 March, to be sung on 9 March."
}

test "by the Old Calendar, the same Pascha meets other feasts" {
  tab = open_tab("/")
  tab.click("Scriptorium")
  tab.type("Calendar", "Old Calendar")
  expect tab.is_visible("Pascha, 19 April") and tab.is_visible("St George, Thursday 23 April")
  expect tab.is_visible("Meeting 2: St Charalambos with Publican’s Week")
}

test "Enter pressed again doesn't also remove the scribe who moves up" {
  tab = open_tab("/")
  tab.click("Scriptorium")
  tab.press_in("Remove: Fr Ioasaph", "enter")
  expect tab.is_focused(css(".scribes"))
  tab.press("enter")
  expect tab.texts(css(".desk b")) == ["Fr Loukas"]
}

test "a double click doesn't also remove the scribe who moves up" {
  tab = open_tab("/")
  tab.click("Scriptorium")
  tab.double_click("Remove: Fr Ioasaph")
  expect tab.texts(css(".desk b")) == ["Fr Loukas"]
}
