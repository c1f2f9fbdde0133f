import test_tabs { css, open_tab, wait }

with test_tabs

test "the booklets of 2027 have their dates, their scribes and their days of copying" {
  tab = open_tab("/")
  expect tab.texts(css(".jobs h3")) == [
    "Forty Martyrs with Cheesefare Week",
    "Annunciation with Great Lent",
    "St George with Bright Week",
  ]
  expect tab.texts(css(".jobs .due")) == [
    "Ready by Tuesday 2 March, to be sung on 9 March.",
    "Ready by Thursday 18 March, to be sung on 25 March.",
    "Ready by Monday 26 April, to be sung on 3 May.",
  ]

  // St George's copying ends on the 23rd, since nobody copies from the Saturday of Lazarus on.
  expect tab.texts(css(".jobs .when")) == [
    "Fr Ioasaph, 16 February – 1 March (12 days of copying)",
    "Fr Loukas, 18 February – 17 March (24 days of copying)",
    "Fr Ioasaph, 3–23 April (18 days of copying)",
  ]
  expect tab.is_visible("54 days at the desk in all")
}

test "a page that's left open overnight moves on a day" {
  tab = open_tab("/")
  expect tab.texts(css(".jobs .status"))[2] == "Begins in 33 days"
  wait(24h)
  expect tab.texts(css(".jobs .status"))
    == ["Due today", "Should be under way, with 14 days of copying left", "Begins in 32 days"]
}

test "a year warns of copying that the next one needs from it" {
  tab = open_tab("/")
  expect tab.count(css(".early-start")) == 0
  tab.click("Change rule: Annunciation with Great Lent")
  tab.type("Days of copying", "68")
  tab.click("Save")

  // It's due on 18 March 2028. That year has 66 workdays before then, and Nativity's week has none.
  expect tab.texts(css(".early-start"))
    == ["Copying for 2028 has to begin on 23 December, before this year is out."]
}

test "a booklet is overdue for as long as its meeting lasts" {
  tab = open_tab("/")
  tab.click("Forty Martyrs, Tuesday 9 March")
  tab.type("Length in days", "4")
  tab.click("Save")

  // The two are sung together from 9 to 12 March, and this is the 10th.
  wait(24h * 9)
  expect tab.texts(css(".jobs .status"))[0] == "Overdue by 8 days"
}
