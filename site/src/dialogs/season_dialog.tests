import test_tabs { BrowserTab, css, open_tab, role, wait }
import ../visits {
  add_fixed_season, cells_after, go_to_year, job_at, meetings_of, pick, refusals, store_records,
  stored_records,
}

with test_tabs

const charalambos = "St Charalambos, Wednesday 10 February"

test "a season can be redated, and made a time of rest" {
  tab = open_tab("/")
  tab.click(charalambos)
  tab.type("Month", "April")
  tab.type("Day", "12")
  tab.type("Length in days", "2")
  tab.click("Nobody copies on these days")
  tab.click("Save")
  expect tab.is_visible("St Charalambos, 12–13 April")
  expect tab.texts(css(".jobs .when"))[2] == "Fr Ioasaph, 1–23 April (18 days of copying)"
}

test "a season's mistakes are explained, and nothing is saved" {
  tab = open_tab("/")
  tab.click(charalambos)
  for (name, day, problem) in [
    (" ", "10", "Give the season a name."),
    ("\u{200b}’ \u{384}", "10", "Give the season a name."),
    ("StGeorge", "10", "Another season already has that name."),
    ("st george", "10", "Another season already has that name."),
    ("St Cassian", "30", "February has no day 30."),
  ] {
    tab.type("Name", name)
    tab.type("Day", day)
    tab.click("Save")
    expect refusals(tab) == [problem]
  }

  tab.click("Cancel")
  tab.click("All Saints, Sunday 27 June")
  tab.type("Length in days", "176")
  tab.click("Save")
  expect tab.has_text(role(:alert), "230 days after")
  tab.click("Cancel")
  expect tab.is_disabled("Undo")
}

test "a season that's saved after another tab removed it comes back, with its booklets" {
  (one, other) = (open_tab("/"), open_tab("/"))
  for tab in [one, other] { tab.click("Bright Week, 2–8 May") }
  other.click("Remove")
  expect other.count(css(".meetings li")) == 4
  wait(1s)
  one.type("Name", "Renewal Week")
  one.click("Save")
  one.reload()
  one.click("Decide: St John the Theologian with Renewal Week")
  expect one.has_text(css(".preview"), "The booklet is on the shelf.")
}

test "a dialog that outlasts its records can't spoil the new ones, or take their booklets" {
  set_time_limit(120s)
  (one, other) = (open_tab("/"), open_tab("/"))
  one.click(each("Hypapante, 2–9 February", charalambos))
  for button in ["Scriptorium", "Start an empty house", "Replace", "Seasons"] {
    other.click(button)
  }

  // The first gets the id that Hypapante had, in its own cycle. The second gets St Charalambos's,
  // in the other.
  for (cycle, name) in [("fixed", "Saint"), ("movable", "Pascha")] {
    other.click("Add a {cycle} season")
    other.type("Name", name)
    other.click("Save")
  }

  other.click("Shelf")
  pick(other, "Saint", "Pascha", "Put on the shelf")
  wait(1s)
  one.click("Save")
  expect refusals(one) == ["This has been changed since you opened it. Cancel, and open it again."]
  one.reload()
  one.click("Shelf")
  expect one.is_visible("Take off: Saint with Pascha")
}

test "a season that's opened and saved keeps its days, and its rest" {
  tab = open_tab("/")
  for bar in [
    "Great Lent, 15 March – 23 April",
    "Bright Week, 2–8 May",
    "Pentecost, 20–26 June",
    "Nativity, 25–31 December",
  ] {
    tab.click(bar)
    tab.click("Save")
    expect tab.count(css("dialog")) == 0 and tab.is_visible(bar) and tab.is_disabled("Undo")
  }
}

test "a new fixed season is dated by the house's calendar" {
  tab = open_tab("/")
  tab.click("Scriptorium")
  tab.type("Calendar", "Old Calendar")
  tab.click("Seasons")
  tab.click("Add a fixed season")
  tab.type("Name", "Founder")
  tab.click("Save")
  expect tab.is_visible("Founder, Sunday 19 April")
}

test "renaming a season doesn't take back the days that another tab has given it" {
  (one, other) = (open_tab("/"), open_tab("/"))
  for tab in [one, other] { tab.click(charalambos) }
  other.type("Length in days", "3")
  other.click("Save")
  wait(1s)
  one.type("Name", "St Haralambos")
  one.click("Save")
  wait(1s)
  expect other.is_visible("St Charalambos, 10–12 February")
}

fn open_season(tab: BrowserTab, name: Str) {
  for button in ["Seasons", "Change: {name}"] { tab.click(button) }
}

fn save_name(tab: BrowserTab, former: Str, name: Str) {
  open_season(tab, former)
  tab.type("Name", name)
  tab.click("Save")
}

fn remove_named(tab: BrowserTab, name: Str) {
  open_season(tab, name)
  tab.click("Remove")
}

test "a made booklet isn't scheduled again when its season comes back spaced or accented anew" {
  set_time_limit(120s)
  constantine = "Sts Constantine & Helen"
  (first, again) = each(
    ("Sts Constantine & Helen", "Sts Constantine&Helen"),
    ("Αγ. Κωνσταντίνος", "Αγ.Κωνσταντίνος"),
    ("Άγιος", "\u{384}Αγιος"),
    ("Ἅγιος", "\u{1fde}Αγιος"),
  )
  tab = open_tab("/")
  go_to_year(tab, 2026)
  tab.click("Mark as made: {constantine} with Ascension")
  save_name(tab, constantine, first)
  remove_named(tab, first)
  add_fixed_season(tab, again, 21, "May")
  title = "{again} with Ascension"
  for button in ["Decide: {title}", "Save"] { tab.click(button) }
  expect meetings_of(tab, title)[0][1] == "Combined. The booklet is on the shelf."
  expect tab.texts(css(".jobs h3 .fixed")) == ["Hypapante", "Annunciation"]
  tab.click("Shelf")
  expect cells_after(tab, title, 1) == ["2029"]
}

test "seasons whose names differ in a letter or a full stop can all be added" {
  set_time_limit(120s)
  tab = open_tab("/")
  added = ["Α΄ Νηστειών", "Β΄ Νηστειών", "St. George"]
  for name in added { add_fixed_season(tab, name, 1, "October") }
  for name in added { expect tab.is_visible("{name}, Friday 1 October") }
  expect tab.is_visible("St George, Monday 3 May, transferred from Friday 23 April")
}

const question = css("dialog:not(.editor)")

fn shelf_of(tab: BrowserTab) -> List<Text> {
  tab.click("Shelf")
  tab.texts(css("tbody tr > :first-child"))
}

test "a rename asks before it takes a removed season's booklets, and declining changes nothing" {
  set_time_limit(120s)
  tab = open_tab("/")
  remove_named(tab, "Forty Martyrs")
  before = tab.stored(:local, "house")
  save_name(tab, "Annunciation", "Forty Martyrs")
  expect tab.count(question) == 1
  expect tab.has_text(question, "Is this the same feast as the removed Forty Martyrs?")
  expect tab.has_text(question, "“Forty Martyrs with Great Lent” (made).")
  expect tab.count(css(".editor form[aria-busy]")) == 1
  if each(true, false) { tab.click("No") } else { tab.press("escape") }
  expect tab.count(question) == 0 and tab.value("Name") == "Forty Martyrs"
  for button in ["Cancel", "The year’s work"] { tab.click(button) }
  expect tab.stored(:local, "house") == before
  expect tab.texts(css(".jobs li:first-child :is(h3, .when)"))
    == ["Annunciation with Great Lent", "Fr Loukas, 18 February – 17 March (24 days of copying)"]
  expect shelf_of(tab)
    == ["Forty Martyrs with Great Lent", "St John the Theologian with Bright Week"]
}

test "agreeing that it's the same feast takes its booklets, made or begun, in one step of Undo" {
  set_time_limit(120s)
  tab = open_tab("/")
  tab.click("Mark as begun: Forty Martyrs with Cheesefare Week")
  remove_named(tab, "Forty Martyrs")
  add_fixed_season(tab, "Fourty Martyrs", 9, "March")
  before = tab.stored(:local, "house")
  save_name(tab, "Fourty Martyrs", "Forty Martyrs")
  expect tab.has_text(
    question,
    "“Forty Martyrs with Great Lent” (made), “Forty Martyrs with Cheesefare Week” (begun).",
  )
  tab.click("Yes, it’s the same")
  expect tab.count(css("dialog")) == 0
  tab.click("Undo")
  expect tab.stored(:local, "house") == before
  for button in ["Redo", "The year’s work", "Decide: Forty Martyrs with Cheesefare Week", "Save"] {
    tab.click(button)
  }

  expect tab.texts(css(".jobs li:first-child .begun")) == ["Begun"]
  go_to_year(tab, 2028)
  for button in ["Decide: Forty Martyrs with Great Lent", "Save"] { tab.click(button) }
  expect meetings_of(tab, "Forty Martyrs with Great Lent")[0][1]
    == "Combined. The booklet is on the shelf."
}

test "a movable season that's renamed takes a removed one's booklet too, and Undo gives it back" {
  set_time_limit(120s)
  martyrs = "Forty Martyrs with Great Lent"
  tab = open_tab("/")
  remove_named(tab, "Bright Week")
  expect tab.is_visible("Bright Week is removed, with its rules. Its booklets stay on the shelf.")
  save_name(tab, "Ascension", "bright week")
  expect tab.has_text(question, "Is this the same feast as the removed Bright Week?")
  expect tab.has_text(question, ": “St John the Theologian with Bright Week” (made).")
  tab.click("Yes, it’s the same")
  expect shelf_of(tab) == [martyrs, "St John the Theologian with bright week"]
  tab.click("Undo")
  expect shelf_of(tab) == [martyrs, "St John the Theologian with Bright Week"]
}

test "a season keeps its booklets, made or begun, when its name is only spelled another way" {
  set_time_limit(120s)
  tab = open_tab("/")
  tab.click("Mark as begun: Forty Martyrs with Cheesefare Week")
  for (former, name) in [("Forty Martyrs", "FORTY-MARTYRS"), ("FORTY-MARTYRS", "Forty – Martyrs")] {
    save_name(tab, former, name)
    expect tab.count(css("dialog")) == 0
  }

  tab.click("The year’s work")
  expect job_at(tab, 1) == ["Fr Ioasaph, 16 February – 1 March (12 days of copying)", "Begun"]
  tab.click("Shelf")
  expect cells_after(tab, "Forty – Martyrs with Great Lent", 1) == ["2028"]
}

test "nothing is asked of a rename to the name of a removed season that has no booklets" {
  tab = open_tab("/")
  remove_named(tab, "Theophany")
  save_name(tab, "Dormition", "Theophany")
  expect tab.count(css("dialog")) == 0 and tab.is_visible("Theophany, 15–23 August")
}

test "agreeing takes no booklet that another tab has brought in since the question was asked" {
  set_time_limit(120s)
  tab = open_tab("/")
  tab.click("Mark as begun: Forty Martyrs with Cheesefare Week")
  remove_named(tab, "Forty Martyrs")
  with_mark = stored_records(tab) else panic("it has been saved")
  var unmarked = copy with_mark
  unmarked.mark_not_begun(2027, with_mark.begun[0].booklet())
  store_records(tab, unmarked)
  save_name(tab, "Annunciation", "Forty Martyrs")
  expect tab.count(question) == 1 and not tab.has_text(question, "Cheesefare")
  store_records(tab, with_mark)
  tab.click("Yes, it’s the same")
  expect stored_records(tab) == with_mark
  expect refusals(tab) == ["Another tab has changed those booklets. Save again to see them."]
  tab.click("Save")
  expect tab.has_text(question, "“Forty Martyrs with Cheesefare Week” (begun)")
}

test "Enter pressed twice doesn't agree, and the focus then comes back to the name" {
  set_time_limit(120s)
  tab = open_tab("/")
  remove_named(tab, "Forty Martyrs")
  open_season(tab, "Annunciation")
  tab.type("Name", "Forty Martyrs")
  tab.press("enter")
  expect tab.is_focused("No")
  wait(1s)
  tab.press("enter")
  wait(1s)
  expect tab.count(question) == 0 and tab.is_focused("Name")
}
