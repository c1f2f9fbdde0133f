// What the page tests share. A test's clock starts on Monday 1 March 2027.
import test_tabs { BrowserTab }

pub fn go_to_year(tab: BrowserTab, year: Int) {
  tab.type("Year shown", "{year}")
  tab.press("enter")
}

// These two begin and end at the year's work.
pub fn add_fixed_season(tab: BrowserTab, name: Str, day: Int, month: Str) {
  for button in ["Seasons", "Add a fixed season"] { tab.click(button) }
  tab.type("Name", name)
  tab.type("Day", "{day}")
  tab.type("Month", month)
  for button in ["Save", "The year’s work"] { tab.click(button) }
}

pub fn add_movable_season(tab: BrowserTab, name: Str, offset: Int, length: Int) {
  for button in ["Seasons", "Add a movable season"] { tab.click(button) }
  tab.type("Name", name)
  tab.type("Days from Pascha", "{offset.abs()}")
  tab.type("Counted", if offset < 0 { "before Pascha" } else { "after Pascha" })
  tab.type("Length in days", "{length}")
  for button in ["Save", "The year’s work"] { tab.click(button) }
}
