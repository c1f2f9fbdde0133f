import test_tabs { css, open_tab }
import ../visits { cells_after, pick }

with test_tabs

test "the seasons are listed, and one can be added without the pointer" {
  tab = open_tab("/")
  tab.click("Seasons")
  expect cells_after(tab, "Great Lent", 2) == ["48 days before Pascha", "40 days"]
  expect cells_after(tab, "Nativity", 2) == ["25 December", "7 days, no copying"]
  tab.click("Add a movable season")
  tab.type("Name", "Akathist")
  tab.type("Days from Pascha", "15")
  tab.type("Counted", "before Pascha")
  tab.click("Save")
  expect tab.is_visible("Akathist, Saturday 17 April")
}

test "a rule can be written years before it's needed" {
  set_time_limit(120s)
  tab = open_tab("/")
  tab.click("House rules")
  expect cells_after(tab, "St George with Great Lent", 3)
    == ["Transfer St George to 1 day after Pascha", "Every year", "2027"]

  // Pascha is on 8 April in 2029, so the Ascension's nine days begin on 17 May.
  expect cells_after(tab, "Sts Constantine & Helen with Ascension", 3)
    == ["Combine, with a booklet that takes 14 days to copy", "Every year", "2029"]

  pick(tab, "Nativity", "Pentecost", "Write a rule")
  tab.click("Transfer one of them")
  tab.type("To", "before Pentecost")
  tab.click("In 2027 only")
  tab.click("Save")
  expect cells_after(tab, "Nativity with Pentecost", 3)
    == ["Transfer Nativity to 1 day before Pentecost", "2027 only", "Not in 100 years"]
  tab.click("Change: Nativity with Pentecost, 2027 only")
  tab.click("Remove")
  expect cells_after(tab, "Nativity with Pentecost", 3).is_empty()
}

test "the shelf decides what's copied" {
  tab = open_tab("/")
  tab.click("Shelf")
  for _ in 0..2 { pick(tab, "St George", "Bright Week", "Put on the shelf") }
  expect tab.count("Take off: St George with Bright Week") == 1
  tab.click("Take off: St John the Theologian with Bright Week")
  expect cells_after(tab, "Forty Martyrs with Great Lent", 1) == ["2028"]
  tab.click("The year’s work")
  expect tab.texts(css(".jobs h3"))[2..] == ["St John the Theologian with Bright Week"]
}

test "every tab fits a phone" {
  tab = open_tab("/")
  tab.resize(360, 740)
  for book in Book.all {
    tab.click(book.title)
    expect not tab.overflows_horizontally(css("html"))
  }
}

test "writing a rule that exists opens it, and its next year can be visited" {
  tab = open_tab("/")
  tab.click("House rules")
  pick(tab, "Annunciation", "Great Lent", "Write a rule")
  expect tab.value("Days of copying") == "24"
  tab.click("Cancel")
  tab.click(css("tbody .link", text: "2030"))
  expect tab.is_visible("St George, Monday 29 April, transferred from Tuesday 23 April")
}
