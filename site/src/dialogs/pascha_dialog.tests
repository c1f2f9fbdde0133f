import test_tabs { css, open_tab }
import ../visits { go_to_year, refusals }

with test_tabs

test "the movable cycle follows the date that the scribe enters, until that's removed" {
  tab = open_tab("/")
  tab.click("Enter Pascha’s date")
  tab.type("Day", "25")
  tab.type("Month", "April")
  tab.click("Save")
  expect tab.is_visible("Pascha, 25 April") and tab.is_visible("Pentecost, 13–19 June")
  expect tab.has_text(css(".pascha-date"), "Entered, though the reckoning gives 2 May")

  tab.click("Enter Pascha’s date")
  tab.click("Remove")
  expect tab.is_visible("Pascha, 2 May") and tab.is_visible("Pentecost, 20–26 June")
}

test "a date that can't be Pascha is explained" {
  tab = open_tab("/")
  tab.click("Enter Pascha’s date")
  for (day, problem) in [
    ("3", "Pascha is a Sunday, but 3 May 2027 is a Monday."),
    ("9", "Pascha must fall within 4 April – 8 May."),
    ("32", "May has no day 32."),
  ] {
    tab.type("Day", day)
    tab.click("Save")
    expect refusals(tab) == [problem]
  }
}

test "a year keeps its date while another's is entered and removed" {
  tab = open_tab("/")
  for (year, day) in [(2027, "25"), (2028, "23")] {
    go_to_year(tab, year)
    tab.click("Enter Pascha’s date")
    tab.type("Day", day)
    tab.type("Month", "April")
    tab.click("Save")
  }

  expect tab.is_visible("Pascha, 23 April")
  tab.click("Enter Pascha’s date")
  tab.click("Remove")
  expect tab.is_visible("Pascha, 16 April")
  tab.reload()
  go_to_year(tab, 2027)
  expect tab.is_visible("Pascha, 25 April")
}

test "a house on the Old Calendar enters Pascha by that calendar" {
  tab = open_tab("/")
  tab.click("Scriptorium")
  tab.type("Calendar", "Old Calendar")
  tab.click("Enter Pascha’s date")
  expect tab.value("Day") == "19"
  tab.type("Day", "12")
  tab.click("Save")
  expect tab.is_visible("Pascha, 12 April")
  tab.type("Calendar", "New Calendar")
  expect tab.is_visible("Pascha, 25 April")
}

test "a refused date is forgotten, and entering the reckoned one is a change to the sample" {
  set_time_limit(120s)
  (source, note) = (css(".pascha-date p"), css(".sample-note"))
  tab = open_tab("/")
  tab.click("Enter Pascha’s date")
  tab.type("Day", "3")
  tab.click("Save")
  expect refusals(tab) == ["Pascha is a Sunday, but 3 May 2027 is a Monday."]
  for button in ["Cancel", "Enter Pascha’s date"] { tab.click(button) }
  expect tab.value("Day") == "2" and tab.value("Month") == "5"
  expect refusals(tab).is_empty() and not tab.is_visible("Remove")
  tab.click("Save")
  expect tab.texts(source) == ["New Calendar. Entered by the scribe."]

  for button in ["Scriptorium", "Restore the sample", "Replace"] { tab.click(button) }
  expect tab.texts(source) == ["New Calendar. Reckoned by the page."] and tab.count(note) == 1
  tab.click("Undo")
  expect tab.texts(source) == ["New Calendar. Entered by the scribe."] and tab.count(note) == 0
}
