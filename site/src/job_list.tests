import test_tabs { BrowserTab, css, open_tab, wait }
import ./visits { add_scribe, carry_to_another_desk, go_to_year, job_at, listed_scribes }

with test_tabs

test "the booklets of 2027 have their dates, their scribes and their days of copying" {
  tab = open_tab("/")
  expect tab.texts(css(".jobs h3")) == [
    "Forty Martyrs with Cheesefare Week",
    "Annunciation with Great Lent",
    "St George with Bright Week",
  ]
  expect tab.texts(css(".jobs .due")) == [
    "Ready by Tuesday 2 March, to be sung on 9 March.",
    "Ready by Thursday 18 March, to be sung on 25 March.",
    "Ready by Monday 26 April, to be sung on 3 May.",
  ]

  // St George's copying ends on the 23rd, since nobody copies from the Saturday of Lazarus on.
  expect tab.texts(css(".jobs .when")) == [
    "Fr Ioasaph, 16 February – 1 March (12 days of copying)",
    "Fr Loukas, 18 February – 17 March (24 days of copying)",
    "Fr Ioasaph, 3–23 April (18 days of copying)",
  ]
  expect tab.is_visible("54 days at the desk in all")
}

test "a page that's left open overnight moves on a day" {
  tab = open_tab("/")
  expect tab.texts(css(".jobs .status"))[2] == "Begins in 33 days"
  wait(24h)
  expect tab.texts(css(".jobs .status"))
    == ["Due today", "Should be under way, with 14 days of copying left", "Begins in 32 days"]
}

test "a year warns of copying that the next one needs from it" {
  tab = open_tab("/")
  expect tab.count(css(".early-start")) == 0
  tab.click("Change rule: Annunciation with Great Lent")
  tab.type("Days of copying", "68")
  tab.click("Save")

  // It's due on 18 March 2028. That year has 66 workdays before then, and Nativity's week has none.
  expect tab.texts(css(".early-start"))
    == ["Copying for 2028 has to begin on 23 December, before this year is out."]
}

test "a booklet is overdue for as long as its meeting lasts" {
  tab = open_tab("/")
  tab.click("Forty Martyrs, Tuesday 9 March")
  tab.type("Length in days", "4")
  tab.click("Save")

  // The two are sung together from 9 to 12 March, and this is the 10th.
  wait(24h * 9)
  expect tab.texts(css(".jobs .status"))[0] == "Overdue by 8 days"
}

const forty_martyrs = "Forty Martyrs with Cheesefare Week"
const annunciation = "Annunciation with Great Lent"
const no_longer_fits = "Begun, but it no longer fits as planned"

fn set_copying_days(tab: BrowserTab, button: Str, days: Int) {
  tab.click(button)
  tab.type("Days of copying", "{days}")
  tab.click("Save")
}

fn expect_both_begun(tab: BrowserTab) {
  expect job_at(tab, 1) == ["Fr Ioasaph, 16 February – 1 March (12 days of copying)", "Begun"]
  expect job_at(tab, 2) == ["Fr Loukas, 18 February – 17 March (24 days of copying)", "Begun"]
  expect job_at(tab, 3) == ["Fr Loukas, 3–23 April (18 days of copying)"]
  expect job_at(tab, 4) == ["Fr Ioasaph, 3–16 June (12 days of copying)"]
}

test "begun booklets stay with their scribes, after a reload and in a copy, for that year alone" {
  set_time_limit(120s)
  tab = open_tab("/")
  for title in [forty_martyrs, annunciation] { tab.click("Mark as begun: {title}") }
  set_copying_days(tab, "Decide: Birth of the Forerunner with Pentecost", 12)
  expect_both_begun(tab)
  tab.reload()
  expect_both_begun(tab)

  other = carry_to_another_desk(tab)
  other.click("The year’s work")
  expect_both_begun(other)

  go_to_year(other, 2028)
  expect other.is_visible("Mark as begun: {annunciation}") and other.count(css(".begun")) == 0
}

test "a begun booklet outlasts the making of another, and loses its mark when it's made itself" {
  set_time_limit(120s)
  tab = open_tab("/")
  tab.click("Mark as begun: {forty_martyrs}")
  tab.click("Mark as made: {annunciation}")
  expect job_at(tab, 1) == ["Fr Ioasaph, 16 February – 1 March (12 days of copying)", "Begun"]
  tab.click("Mark as made: {forty_martyrs}")
  expect tab.texts(css(".jobs h3")) == ["St George with Bright Week"]
  for button in ["Shelf", "Take off: {forty_martyrs}", "The year’s work"] { tab.click(button) }
  expect tab.is_visible("Mark as begun: {forty_martyrs}") and tab.count(css(".begun")) == 0
}

test "a begun booklet takes the days that its rule now asks, or says that it no longer fits" {
  tab = open_tab("/")
  tab.click("Mark as begun: {annunciation}")
  set_copying_days(tab, "Change rule: {annunciation}", 20)
  expect job_at(tab, 2) == ["Fr Loukas, 18 February – 12 March (20 days of copying)", "Begun"]
  set_copying_days(tab, "Change rule: {annunciation}", 30)
  expect job_at(tab, 2)
    == ["Fr Loukas, 11 February – 17 March (30 days of copying)", no_longer_fits]
  tab.click("Undo")
  expect job_at(tab, 2) == ["Fr Loukas, 18 February – 12 March (20 days of copying)", "Begun"]

  for button in ["Redo", "Mark as begun: {annunciation}"] { tab.click(button) }
  expect job_at(tab, 2) == ["Fr Loukas, 11 February – 17 March (30 days of copying)", "Begun"]
}

fn begin_annunciation_and_remove(scribes: [Str]) -> BrowserTab {
  tab = open_tab("/")
  for button in ["Mark as begun: {annunciation}", "Scriptorium"] { tab.click(button) }
  for name in scribes { tab.click("Remove: {name}") }
  tab.click("The year’s work")
  tab
}

test "a begun booklet stays with its scribe when another is removed" {
  tab = begin_annunciation_and_remove(["Fr Ioasaph"])
  expect job_at(tab, 1) == ["Fr Loukas, 4–17 February (12 days of copying)"]
  expect job_at(tab, 2) == ["Fr Loukas, 18 February – 17 March (24 days of copying)", "Begun"]
}

test "a begun booklet whose scribe is removed is laid afresh, and says so" {
  tab = begin_annunciation_and_remove(["Fr Loukas"])
  expect job_at(tab, 2)
    == ["Fr Ioasaph, 18 February – 17 March (24 days of copying)", no_longer_fits]
}

test "a removed scribe's booklet is begun again by one who's added under his name, and by no other" {
  set_time_limit(120s)
  tab = begin_annunciation_and_remove(["Fr Loukas"])
  add_scribe(tab, "FR.LOUKAS")
  tab.click("The year’s work")
  expect job_at(tab, 2).last() == no_longer_fits

  tab.click("Undo")
  add_scribe(tab, " FRLOUKÁS ")
  expect listed_scribes(tab) == ["Fr Ioasaph", "FRLOUKÁS"]
  tab.click("The year’s work")
  expect job_at(tab, 2) == ["FRLOUKÁS, 18 February – 17 March (24 days of copying)", "Begun"]
}

test "a job with no copying time can't be marked, but its mark can be taken off" {
  tab = begin_annunciation_and_remove(["Fr Loukas", "Fr Ioasaph"])
  expect job_at(tab, 2) == [no_longer_fits] and not tab.is_visible("Mark as begun: {annunciation}")
  tab.click("Mark as not begun: {annunciation}")
  expect job_at(tab, 2).is_empty()
}

test "a mark can be taken off or undone, and doesn't hide that a booklet is late" {
  tab = open_tab("/")
  george = "St George with Bright Week"
  tab.click("Mark as begun: {george}")
  expect tab.texts(css(".jobs li:last-child :is(.begun, .status)")) == ["Begun"]
  tab.click("Mark as not begun: {george}")
  expect tab.texts(css(".jobs li:last-child :is(.begun, .status)")) == ["Begins in 33 days"]
  tab.click("Undo")
  expect tab.texts(css(".begun")) == ["Begun"]
  tab.click("Undo")
  expect tab.count(css(".begun")) == 0

  tab.click("Mark as begun: {forty_martyrs}")
  wait(48h)
  expect tab.texts(css(".jobs li:first-child :is(.begun, .status)"))
    == ["Begun", "Overdue by 1 day"]
}

test "two tabs each mark a booklet, and both marks are kept" {
  (one, other) = (open_tab("/"), open_tab("/"))
  one.click("Mark as begun: {forty_martyrs}")
  other.click("Mark as begun: {annunciation}")
  wait(1s)
  for tab in [one, other] { expect tab.texts(css(".begun")) == ["Begun", "Begun"] }
}

test "a double click leaves the mark on, and the focus stays in the job's row" {
  tab = open_tab("/")
  tab.double_click("Mark as begun: {annunciation}")
  expect tab.texts(css(".begun")) == ["Begun"]
  wait(1s)
  tab.press_in("Mark as not begun: {annunciation}", "enter")
  expect tab.count(css(".jobs li:nth-child(2):focus-within")) == 1
}
