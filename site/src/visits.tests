// What the page tests share. A test's clock starts on Monday 1 March 2027.
import json
import test_tabs { BrowserTab, css, open_tab, wait }
import ./house { House }

pub fn go_to_year(tab: BrowserTab, year: Int) {
  tab.type("Year shown", "{year}")
  tab.press("enter")
}

pub fn refusals(tab: BrowserTab) -> List<Text> { tab.texts(css("dialog .alert")) }

// The page hears this as another tab's change.
pub fn store_records(tab: BrowserTab, records: House) {
  tab.store(:local, "house", json.encode(records))
  wait(1s)
}

pub fn stored_records(tab: BrowserTab) -> House? {
  house.from_json(try tab.stored(:local, "house"))
}

// This leaves Scriptorium open, and the page's question unanswered.
pub fn open_copy(tab: BrowserTab, text: Str) {
  tab.click("Scriptorium")
  tab.add_file("copy.json", "application/json", text.bytes)
  tab.type(css("input[type=file]"), "copy.json")
}

// Downloads a copy, and returns another browser's tab that has it. Both are left at Scriptorium.
pub fn carry_to_another_desk(tab: BrowserTab) -> BrowserTab {
  for button in ["Scriptorium", "Download a copy"] { tab.click(button) }
  other = open_tab("/", browser: "another desk")
  open_copy(other, tab.downloads()[0].text())
  other.click("Replace")
  other
}

// This leaves Scriptorium open.
pub fn add_scribe(tab: BrowserTab, name: Str) {
  tab.click("Scriptorium")
  tab.type("Another scribe", name)
  tab.click("Add")
}

pub fn listed_scribes(tab: BrowserTab) -> List<Text> {
  tab.texts(css(".scribes li > :first-child"))
}

// These two begin and end at the year's work.
pub fn add_fixed_season(tab: BrowserTab, name: Str, day: Int, month: Str) {
  for button in ["Seasons", "Add a fixed season"] { tab.click(button) }
  tab.type("Name", name)
  tab.type("Day", "{day}")
  tab.type("Month", month)
  for button in ["Save", "The year’s work"] { tab.click(button) }
}

pub fn add_movable_season(tab: BrowserTab, name: Str, offset: Int, length: Int) {
  for button in ["Seasons", "Add a movable season"] { tab.click(button) }
  tab.type("Name", name)
  type_offset(tab, "Days from Pascha", "Counted", offset)
  tab.type("Length in days", "{length}")
  for button in ["Save", "The year’s work"] { tab.click(button) }
}

// Returns the cells that follow the one with this text.
pub fn cells_after(tab: BrowserTab, first: Str, count: Size) -> List<Text> {
  cells = tab.texts(css("tbody :is(td, th)"))
  at = cells.find(first) else return []
  cells[at + 1..at + 1 + count]
}

pub fn pick(tab: BrowserTab, fixed: Str, movable: Str, button: Str) {
  tab.type("A fixed season", fixed)
  tab.type("A movable season", movable)
  tab.click(button)
}

// Returns the lines under the title of each of this pair's meetings.
pub fn meetings_of(tab: BrowserTab, title: Str) -> List<List<Text>> {
  var found = List<List<Text>>()
  for i, listed in tab.texts(css(".meetings h3")) {
    if listed == title {
      found.push(tab.texts(css(".meetings li:nth-child({i + 1}) p")))
    }
  }

  found
}

// Returns the title of each of this feast's jobs, and its days of copying without their scribe.
pub fn jobs_of(tab: BrowserTab, feast: Str) -> List<(Text, Text)> {
  var found = List<(Text, Text)>()
  for i, title in tab.texts(css(".jobs h3")) {
    if not title.starts_with(feast) { continue }

    when = tab.texts(css(".jobs li:nth-child({i + 1}) .when"))[0]
    found.push((title, when.cut_text(", ").1?.cut_text(" (").0 else when))
  }

  found
}

// Returns who copies the job in this row and when, and what's said of its mark.
pub fn job_at(tab: BrowserTab, row: Int) -> List<Text> {
  tab.texts(css(".jobs li:nth-child({row}) :is(.when, .begun)"))
}

// This opens the dialog from House rules, and `save_rule` goes back to the year's work.
pub fn write_rule(tab: BrowserTab, fixed: Str, movable: Str) {
  tab.click("House rules")
  pick(tab, fixed, movable, "Write a rule")
}

pub fn save_rule(tab: BrowserTab) {
  for button in ["Save", "The year’s work"] { tab.click(button) }
}

pub fn combine(tab: BrowserTab, copying_days: Int) {
  tab.click("Combine them, with a booklet")
  tab.type("Days of copying", "{copying_days}")
}

pub fn transfer_to(tab: BrowserTab, side: Str, weekday: Str) {
  tab.click("Transfer one of them")
  tab.type("To", "the {side} chosen weekday")
  tab.type("Weekday", weekday)
}

pub fn transfer_after_pascha(tab: BrowserTab, days: Int) {
  tab.click("Transfer one of them")
  tab.type("To", "a day counted from Pascha")
  tab.type("Days from Pascha", "{days}")
}

pub const days_field = "For a meeting that begins on"

// This clicks each one's box, so it clears any that's already ticked.
pub fn choose_weekdays(tab: BrowserTab, names: [Str]) {
  tab.type(days_field, "chosen weekdays")
  for name in names { tab.click(name) }
}

// The days are counted from Pascha, and are negative before it.
pub fn choose_run(tab: BrowserTab, first: Int, last: Int) {
  tab.type(days_field, "a run of days, counted from Pascha")
  type_offset(tab, "First day", "First day counted", first)
  type_offset(tab, "Last day", "Last day counted", last)
}

fn type_offset(tab: BrowserTab, days_label: Str, side_label: Str, offset: Int) {
  tab.type(days_label, "{offset.abs()}")
  tab.type(side_label, if offset < 0 { "before Pascha" } else { "after Pascha" })
}
