import test_tabs { BrowserTab, css, open_tab }
import ../visits {
  cells_after, choose_run, choose_weekdays, days_field, go_to_year, refusals, write_rule,
}
import ./parts

with test_tabs

const annunciation = "Annunciation with Great Lent"

fn with_weekend_and_clean_week() -> BrowserTab {
  tab = open_tab("/")
  write_rule(tab, "Annunciation", "Great Lent")
  choose_weekdays(tab, ["Saturday", "Sunday"])
  tab.click("Save")
  write_rule(tab, "Annunciation", "Great Lent")
  choose_run(tab, -48, -44)
  tab.click("Save")
  tab
}

fn expect_refused(tab: BrowserTab, problem: Str) {
  before = tab.stored(:local, "house")
  tab.click("Save")
  expect refusals(tab) == [problem]
  expect tab.stored(:local, "house") == before
}

test "a rule that shares a day with one of its kind is refused, but is taken for one year" {
  set_time_limit(120s)
  tab = with_weekend_and_clean_week()
  go_to_year(tab, 2029)
  write_rule(tab, "Annunciation", "Great Lent")
  choose_weekdays(tab, ["Sunday", "Monday"])
  expect_refused(
    tab,
    "This shares a day with the rule for Saturday or Sunday. Choose other days, or change that rule.",
  )
  for button in ["In 2029 only", "Save"] { tab.click(button) }

  write_rule(tab, "Annunciation", "Great Lent")
  choose_run(tab, -44, -40)
  expect_refused(
    tab,
    "This shares a day with the rule for 48 to 44 days before Pascha. Choose other days, or change that rule.",
  )
  for button in ["In 2029 only", "Save"] { tab.click(button) }

  for rule in [
    "Every year",
    "on Saturday or Sunday, Every year",
    "48 to 44 days before Pascha, Every year",
    "on Monday or Sunday, 2029 only",
    "44 to 40 days before Pascha, 2029 only",
  ] {
    expect tab.count("Change: {annunciation}, {rule}") == 1
  }
}

test "no weekdays, all seven, a run that's backward and a day too far from Pascha are refused" {
  set_time_limit(120s)
  tab = open_tab("/")
  tab.click("Change rule: {annunciation}")
  choose_weekdays(tab, [])
  expect_refused(tab, "Choose at least one weekday.")
  for weekday in words.week { tab.click(words.weekday_name(weekday)) }
  expect_refused(tab, "For all seven weekdays, choose “any day”.")
  choose_run(tab, -44, -48)
  expect_refused(tab, "The run of days ends before it begins.")
  choose_run(tab, -81, -48)
  expect_refused(tab, parts.offset_limits)
  tab.type(days_field, "one day, counted from Pascha")
  expect_refused(tab, parts.offset_limits)
  expect tab.is_disabled("Undo")
}

test "a rule opens with its days, has its own next meeting, and can be undone" {
  set_time_limit(120s)
  tab = with_weekend_and_clean_week()
  expect cells_after(tab, annunciation, 3)[2] == "2027"
  expect cells_after(tab, "{annunciation}, on Saturday or Sunday", 3)[2] == "2028"
  tab.click("Change: {annunciation}, on Saturday or Sunday, Every year")
  expect tab.texts(css("dialog h2")) == ["{annunciation}, on Saturday or Sunday"]
  expect tab.is_checked("Saturday") and not tab.is_checked("Friday")
  tab.click("Remove")
  expect cells_after(tab, "{annunciation}, on Saturday or Sunday", 1).is_empty()
  tab.click("Undo")
  expect tab.is_visible("Change: {annunciation}, on Saturday or Sunday, Every year")
}
