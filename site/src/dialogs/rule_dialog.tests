import test_tabs { BrowserTab, css, open_tab, role, wait }
import ../visits {
  cells_after, choose_run, choose_weekdays, combine, days_field, go_to_year, jobs_of, meetings_of,
  refusals, transfer_after_pascha, transfer_to,
}

with test_tabs

const forerunner = "Birth of the Forerunner with Pentecost"

test "deciding to combine two feasts lays copying before them" {
  tab = open_tab("/")
  tab.click("Decide: {forerunner}")
  tab.type("Days of copying", "5")
  tab.click("Save")
  expect tab.count(css(".undecided")) == 0
  expect tab.texts(css(".jobs h3"))[3] == forerunner
  expect tab.texts(css(".jobs .when"))[3] == "Fr Ioasaph, 11–16 June (5 days of copying)"
}

test "a movable season is transferred for one year, and no other" {
  tab = open_tab("/")
  tab.click("Decide: {forerunner}")
  tab.click("Transfer one of them")
  tab.type("Transfer", "Pentecost")
  tab.type("Days after", "3")
  tab.click("In 2027 only")
  expect tab.texts(css(".preview p")) == [
    "In 2027: Pentecost is transferred to 27 June – 3 July.",
    "Its transfer causes a meeting: Sts Peter & Paul with Pentecost, 29–30 June.",
  ]
  tab.click("Save")
  expect tab.is_visible("Pentecost, 27 June – 3 July, transferred from 20–26 June")

  // Pascha falls on 2 May in 2032 as well.
  go_to_year(tab, 2032)
  expect tab.is_visible("Pentecost, 20–26 June") and tab.is_visible("Decide: {forerunner}")
}

test "an exception leaves the standing rule, until it's made the standing rule itself" {
  tab = open_tab("/")
  tab.click("Change rule: Annunciation with Great Lent")
  tab.click("Sing both from the usual books")
  tab.click("In 2027 only")
  tab.click("Save")
  expect tab.count(css(".jobs li")) == 2
  go_to_year(tab, 2032)
  expect tab.count(css(".jobs li")) == 3

  go_to_year(tab, 2027)
  tab.click("Change rule: Annunciation with Great Lent")
  tab.click("In 2027 only")
  tab.click("Combine them, with a booklet")
  expect tab.has_text(css(".preview"), "replaces another rule")
  tab.click("Save")
  expect tab.is_visible("42 days at the desk in all")
}

test "without its rule, a transferred feast goes back to its date and awaits a decision" {
  tab = open_tab("/")
  tab.click("Change rule: St George with Great Lent")
  tab.click("Remove")
  expect tab.is_visible("St George, Friday 23 April") and tab.is_visible("2 for you to decide")
}

test "a rule that's unfinished, out of range or canceled changes nothing" {
  tab = open_tab("/")
  tab.click("Decide: {forerunner}")
  tab.type("Days of copying", "0")
  tab.click("Save")
  transfer_after_pascha(tab, 231)
  tab.click("Save")
  expect tab.has_text(role(:alert), "230 days after")
  tab.press("escape")
  expect tab.is_visible("1 for you to decide") and tab.is_disabled("Undo")
}

test "a rule is refused if another tab has removed its season, and the next dialog has no refusal" {
  set_time_limit(120s)
  (tab, other) = (open_tab("/"), open_tab("/"))
  tab.click("Decide: {forerunner}")
  for button in ["Pentecost, 20–26 June", "Remove"] { other.click(button) }
  wait(1s)
  tab.click("Save")
  expect refusals(tab) == ["One of these seasons has been removed in another tab."]
  for button in ["Cancel", "Change rule: Annunciation with Great Lent"] { tab.click(button) }
  expect tab.is_visible("Save") and refusals(tab).is_empty()
  for button in ["Cancel", "House rules"] { tab.click(button) }
  expect tab.count(css("tbody tr")) == 10
}

test "a transfer that doesn't part two feasts leaves them for the scribe" {
  tab = open_tab("/")
  tab.click("Decide: {forerunner}")
  transfer_after_pascha(tab, 50)
  tab.click("Save")
  expect tab.is_visible("1 for you to decide")
  expect tab.texts(css(".meetings .undecided .outcome"))
    == ["They still meet after the transfer that their rule calls for."]
}

test "a rule for one year keeps that year when it's changed from another" {
  tab = open_tab("/")
  tab.click("Decide: {forerunner}")
  tab.click("In 2027 only")
  tab.click("Save")
  go_to_year(tab, 2032)
  tab.click("House rules")
  tab.click("Change: {forerunner}, 2027 only")
  tab.click("Sing both from the usual books")
  tab.click("Save")
  expect tab.is_visible("Change: {forerunner}, 2027 only")
  tab.click("The year’s work")
  expect tab.is_visible("Decide: {forerunner}")
}

test "days of copying that are only a space are asked for" {
  tab = open_tab("/")
  tab.click("Decide: {forerunner}")
  tab.type("Days of copying", " ")
  tab.click("Save")
  expect refusals(tab) == ["Say how many days it takes to copy."]
}

test "whichever number a rule lacks, the dialog asks for that one" {
  (target, field, problem) = each(
    ("", "Days of copying", "Say how many days it takes to copy."),
    ("before Pentecost", "Days before", "Say how many days before it."),
    ("after Pentecost", "Days after", "Say how many days after it."),
    ("a day counted from Pascha", "Days from Pascha", "Say how many days from Pascha."),
  )
  tab = open_tab("/")
  tab.click("Decide: {forerunner}")
  if not target.is_empty() {
    tab.click("Transfer one of them")
    tab.type("To", target)
  }

  tab.type(field, " ")
  tab.click("Save")
  expect refusals(tab) == [problem] and tab.is_disabled("Undo")
}

test "a feast can be transferred to the next or the previous weekday" {
  (side, kept) = each(("next", "Monday 28 June"), ("previous", "Monday 21 June"))
  tab = open_tab("/")
  tab.click("Decide: {forerunner}")
  transfer_to(tab, side, "Monday")
  for button in ["Save", "House rules"] { tab.click(button) }
  expect tab.is_visible("Birth of the Forerunner, {kept}, transferred from Thursday 24 June")
  expect tab.is_visible("Transfer Birth of the Forerunner to the {side} Monday")
}

test "the preview says when a rule doesn't decide the meeting, and names one that it causes" {
  set_time_limit(120s)
  tab = open_tab("/")
  tab.click("Decide: {forerunner}")
  choose_weekdays(tab, ["Sunday"])
  combine(tab, 12)
  expect tab.texts(css(".preview p")) == [
    "This rule doesn’t decide 2027’s meeting, on Thursday 24 June (53 days after Pascha).",
    "In 2027: No rule covers this meeting.",
  ]
  tab.click("Save")
  expect meetings_of(tab, forerunner) == [["Thursday 24 June", "No rule covers this meeting."]]
  go_to_year(tab, 2040)
  expect jobs_of(tab, forerunner) == [("{forerunner}, on Sunday", "4–16 June")]

  go_to_year(tab, 2027)
  tab.click("Decide: {forerunner}")
  choose_weekdays(tab, ["Thursday"])
  transfer_to(tab, "next", "Sunday")
  expect tab.texts(css(".preview p")) == [
    "In 2027: Birth of the Forerunner is transferred to Sunday 27 June.",
    "Its transfer causes a meeting: Birth of the Forerunner with All Saints, Sunday 27 June.",
  ]
  tab.click("Save")
  expect tab.texts(css(".meetings .undecided h3")) == ["Birth of the Forerunner with All Saints"]
}

test "the preview warns of a begun booklet that a rule sets aside, whose mark then waits" {
  set_time_limit(120s)
  plain = "Annunciation with Great Lent"
  thursday = "{plain}, on Thursday"
  tab = open_tab("/")
  for button in ["Mark as begun: {plain}", "Change rule: {plain}"] { tab.click(button) }
  expect tab.count(css(".preview .urgent")) == 0
  choose_weekdays(tab, ["Thursday"])
  combine(tab, 20)
  expect tab.texts(css(".preview .urgent"))
    == ["“{plain}” is begun, but would no longer be needed in 2027."]
  tab.click("Save")
  expect jobs_of(tab, plain) == [(thursday, "23 February – 17 March")]
    and tab.count(css(".begun")) == 0

  for button in [
    "Mark as made: {thursday}",
    "Shelf",
    "Take off: {thursday}",
    "The year’s work",
    "Change rule: {thursday}",
    "Remove",
  ] {
    tab.click(button)
  }

  expect tab.texts(css(".jobs li:nth-child(2) :is(h3, .when, .begun)"))
    == [plain, "Fr Loukas, 18 February – 17 March (24 days of copying)", "Begun"]
}

const on_saturday = "Birth of the Forerunner, Saturday 26 June, transferred from Thursday 24 June"

// He's then still in Pentecost's week, and this leaves that second meeting to be decided.
fn transfer_to_saturday(is_for_thursday: Bool, is_for_one_year: Bool = false) -> BrowserTab {
  tab = open_tab("/")
  tab.click("Decide: {forerunner}")
  if is_for_thursday { choose_weekdays(tab, ["Thursday"]) }
  if is_for_one_year { tab.click("In 2027 only") }
  transfer_to(tab, "next", "Saturday")
  tab.click("Save")
  tab
}

const decide_saturday = "Decide: {forerunner} (Saturday 26 June)"

fn expect_combined_on_saturday(tab: BrowserTab) {
  expect tab.is_visible(on_saturday) and tab.count(css(".undecided")) == 0
  expect tab.texts(css(".jobs li:last-child :is(h3, .due, .when)")) == [
    "{forerunner}, 55 days after Pascha",
    "Ready by Saturday 19 June, to be sung on 26 June.",
    "Fr Ioasaph, 5–18 June (12 days of copying)",
  ]
}

test "deciding a second meeting for one year keeps the transfer that caused it" {
  tab = transfer_to_saturday(true)
  tab.click(decide_saturday)
  tab.click("In 2027 only")
  combine(tab, 12)
  expect tab.count(css(".preview .urgent")) == 0
  expect tab.value(days_field) == "one_day" and tab.value("Which day") == "55"
  expect tab.value("Day counted") == "after"
  tab.click("Save")
  expect_combined_on_saturday(tab)
}

const undone = "This would undo the transfer of Birth of the Forerunner to Saturday 26 June. It would be kept on Thursday 24 June."

test "other days can be chosen for a second meeting, with a warning if that undoes the transfer" {
  tab = transfer_to_saturday(true)
  tab.click(decide_saturday)
  tab.type(days_field, "any day")
  expect tab.count(css(".preview .urgent")) == 0
  tab.click("In 2027 only")
  expect tab.texts(css(".preview .urgent")) == [undone]
  tab.click("Save")
  expect tab.is_visible("Birth of the Forerunner, Thursday 24 June")
}

test "deciding where two seasons still meet adds a rule beside their transfer's" {
  set_time_limit(120s)
  tab = transfer_to_saturday(false)
  expect meetings_of(tab, forerunner)[1][1]
    == "They still meet after the transfer that their rule calls for."
  tab.click(decide_saturday)
  expect not tab.is_visible("Remove") and not tab.is_checked("In 2027 only")
  combine(tab, 12)
  tab.click("Save")
  expect_combined_on_saturday(tab)
  tab.click("House rules")
  expect cells_after(tab, forerunner, 2)
    == ["Transfer Birth of the Forerunner to the next Saturday", "Every year"]
  expect cells_after(tab, "{forerunner}, 55 days after Pascha", 2)
    == ["Combine, with a booklet that takes 12 days to copy", "Every year"]
}

test "where they still meet under a decision for the year, the new rule is for that year too" {
  tab = transfer_to_saturday(false, is_for_one_year: true)
  tab.click(decide_saturday)
  expect tab.is_checked("In 2027 only")
  combine(tab, 12)
  tab.click("Save")
  expect_combined_on_saturday(tab)
}

test "a second meeting that lies in its transfer's run of days can be decided for the year alone" {
  set_time_limit(120s)
  run = "50 to 55 days after Pascha"
  tab = open_tab("/")
  tab.click("Decide: {forerunner}")
  choose_run(tab, 50, 55)
  transfer_to(tab, "next", "Saturday")
  for button in ["Save", "Decide: {forerunner}, {run} (Saturday 26 June)", "Save"] {
    tab.click(button)
  }

  expect refusals(tab)
    == ["This shares a day with the rule for {run}. Choose other days, or change that rule."]
  for button in ["In 2027 only", "Save"] { tab.click(button) }
  expect_combined_on_saturday(tab)
}

test "changing the rule of a second meeting warns too, but changing the transfer's own doesn't" {
  tab = transfer_to_saturday(true)
  tab.click(decide_saturday)
  tab.type(days_field, "any day")
  tab.click("Save")
  for button in ["Change rule: {forerunner} (Saturday 26 June)", "In 2027 only"] {
    tab.click(button)
  }

  expect tab.texts(css(".preview .urgent")) == [undone]
  for button in ["Cancel", "Change rule: {forerunner}, on Thursday (Thursday 24 June)"] {
    tab.click(button)
  }

  combine(tab, 12)
  expect tab.texts(css(".preview p")) == ["In 2027: Combined. There is no booklet yet."]
}
