// What the page tests share. A test's clock starts on Monday 1 March 2027.
import test_tabs { BrowserTab, css }

pub fn go_to_year(tab: BrowserTab, year: Int) {
  tab.type("Year shown", "{year}")
  tab.press("enter")
}

// These two begin and end at the year's work.
pub fn add_fixed_season(tab: BrowserTab, name: Str, day: Int, month: Str) {
  for button in ["Seasons", "Add a fixed season"] { tab.click(button) }
  tab.type("Name", name)
  tab.type("Day", "{day}")
  tab.type("Month", month)
  for button in ["Save", "The year’s work"] { tab.click(button) }
}

pub fn add_movable_season(tab: BrowserTab, name: Str, offset: Int, length: Int) {
  for button in ["Seasons", "Add a movable season"] { tab.click(button) }
  tab.type("Name", name)
  tab.type("Days from Pascha", "{offset.abs()}")
  tab.type("Counted", if offset < 0 { "before Pascha" } else { "after Pascha" })
  tab.type("Length in days", "{length}")
  for button in ["Save", "The year’s work"] { tab.click(button) }
}

// Returns the cells that follow the one with this text.
pub fn cells_after(tab: BrowserTab, first: Str, count: Size) -> List<Text> {
  cells = tab.texts(css("tbody :is(td, th)"))
  at = cells.find(first) else return []
  cells[at + 1..at + 1 + count]
}

pub fn pick(tab: BrowserTab, fixed: Str, movable: Str, button: Str) {
  tab.type("A fixed season", fixed)
  tab.type("A movable season", movable)
  tab.click(button)
}

pub const days_field = "For a meeting that begins on"

// This clicks each one's box, so it clears any that's already ticked.
pub fn choose_weekdays(tab: BrowserTab, names: [Str]) {
  tab.type(days_field, "chosen weekdays")
  for name in names { tab.click(name) }
}

pub fn choose_days_before_pascha(tab: BrowserTab, first: Int, last: Int) {
  tab.type(days_field, "a run of days, counted from Pascha")
  tab.type("First day", "{first}")
  tab.type("Last day", "{last}")
}
