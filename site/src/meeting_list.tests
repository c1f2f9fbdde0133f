import test_tabs { BrowserTab, css, open_tab }
import ./visits {
  add_fixed_season, add_movable_season, choose_weekdays, combine, go_to_year, jobs_of, meetings_of,
  save_rule, transfer_after_pascha, transfer_to, write_rule,
}

with test_tabs

test "the meetings of 2027 are listed in order, each with what comes of it" {
  tab = open_tab("/")
  expect tab.texts(css(".meetings h3")) == [
    "Forty Martyrs with Cheesefare Week",
    "Annunciation with Great Lent",
    "St George with Great Lent",
    "St George with Bright Week",
    "St John the Theologian with Bright Week",
    "Birth of the Forerunner with Pentecost",
  ]
  expect tab.texts(css(".meetings .when")) == [
    "Tuesday 9 March", "Thursday 25 March", "Friday 23 April", "Monday 3 May", "Saturday 8 May",
    "Thursday 24 June",
  ]
  expect tab.texts(css(".meetings .outcome")) == [
    "Combined. There is no booklet yet.",
    "Combined. There is no booklet yet.",
    "St George is transferred to Monday 3 May.",
    "Combined. There is no booklet yet.",
    "Combined. The booklet is on the shelf.",
    "No rule covers this meeting.",
  ]
  expect tab.texts(css(".meetings .grounds"))
    == List<Text>.filled(4, "Its rule is for any day.")
      + ["Its rule is for any day. The booklet for any day serves it."]
  expect tab.is_visible("1 for you to decide")
}

test "a medal on the chart leads to its meeting, whichever tab is open" {
  tab = open_tab("/")
  tab.click("Scriptorium")
  tab.click("Meeting 2: Annunciation with Great Lent")
  expect tab.is_focused(css("#meeting-2"))
}

test "the meeting under the pointer is lit in both lists and on the chart, until the pointer leaves" {
  title = "Annunciation with Great Lent"
  tab = open_tab("/")
  tab.hover(css("#meeting-2"))
  expect tab.count(css(".lit")) == 5
  expect tab.texts(css(".meetings .lit h3")) == [title]
    and tab.texts(css(".jobs .lit h3")) == [title]
  expect tab.texts(css(".meeting.lit")) == ["2"] and tab.count(css(".shaft.lit")) == 1
  expect tab.texts(css(".stint.lit")) == ["Annunciation"]
  tab.hover(css("h1"))
  expect tab.count(css(".lit")) == 0
}

const catherine = "St Catherine with Late Week"

// In 2027 the Late Week is from 21 to 27 November. This leaves the dialog open.
fn transfer_catherine(gap: Int) -> BrowserTab {
  tab = open_tab("/")
  add_fixed_season(tab, "St Catherine", 25, "November")
  add_movable_season(tab, "Late Week", 203, 7)
  tab.click("Decide: {catherine}")
  tab.click("Transfer one of them")
  tab.type("Days after", "{gap}")
  tab
}

test "a feast can be transferred to the last day of the year" {
  set_time_limit(120s)
  tab = transfer_catherine(34)
  tab.click("Save")
  expect tab.is_visible("St Catherine, Friday 31 December, transferred from Thursday 25 November")
}

test "a feast that its rule would transfer over New Year stays, and is left for the scribe" {
  set_time_limit(120s)
  tab = transfer_catherine(each(35, 72))
  expect tab.texts(css(".preview p")) == ["In 2027: Its rule would transfer it over New Year."]
  tab.click("Save")
  expect tab.is_visible("St Catherine, Thursday 25 November")

  // The first two are the Forerunner's, and the Entry of the Theotokos with the Late Week.
  expect tab.texts(css(".meetings .undecided .outcome")) == [
    "No rule covers this meeting.",
    "No rule covers this meeting.",
    "Its rule would transfer it over New Year.",
  ]

  for button in ["Decide: {catherine}", "Combine them, with a booklet", "In 2027 only", "Save"] {
    tab.click(button)
  }

  expect tab.texts(css(".jobs h3")).last() == catherine
  expect tab.texts(css(".jobs .due")).last()
    == "Ready by Thursday 18 November, to be sung on 25 November."
}

test "a rule that would cross New Year in one year works in another" {
  set_time_limit(120s)
  tab = transfer_catherine(35)
  tab.click("Save")

  // Pascha is on 30 April in 2062, so the Late Week ends on the 25th.
  go_to_year(tab, 2062)
  expect tab.texts(css(".meetings .outcome")).last()
    == "St Catherine is transferred to Saturday 30 December."
}

const george = "St George with Great Friday"

fn transfer_george(tab: BrowserTab, days_after_pascha: Int, is_for_one_year: Bool) {
  transfer_after_pascha(tab, days_after_pascha)
  if is_for_one_year { tab.click("In 2038 only") }
  save_rule(tab)
}

// In 2038 St George is on Great Friday, and the rule for Holy Week would put him on Bright Monday.
fn transfer_george_from_great_friday(is_for_one_year: Bool) -> BrowserTab {
  tab = open_tab("/")
  add_movable_season(tab, "Great Friday", -2, 1)
  go_to_year(tab, 2038)
  write_rule(tab, "St George", "Great Friday")
  transfer_george(tab, 2, is_for_one_year)
  tab
}

test "the rule for Great Friday comes before Holy Week's, for one year or for all" {
  set_time_limit(120s)
  tab = transfer_george_from_great_friday(each(true, false))
  expect tab.is_visible("St George, Tuesday 27 April, transferred from Friday 23 April")
  at = tab.texts(css(".meetings h3")).find(george) else panic("the meeting is listed")
  expect tab.texts(css(".meetings .outcome"))[at] == "St George is transferred to Tuesday 27 April."
}

test "a decision for the year comes before a standing rule for shorter seasons" {
  set_time_limit(120s)
  tab = transfer_george_from_great_friday(false)
  for button in ["House rules", "Change: St George with Palms & Holy Week, Every year"] {
    tab.click(button)
  }

  transfer_george(tab, 3, true)
  expect tab.is_visible("St George, Wednesday 28 April, transferred from Friday 23 April")
}

test "the Forty Martyrs go from a weekday to the next Saturday, and meet Lent again by that day" {
  set_time_limit(120s)
  title = "Forty Martyrs with Great Lent"
  tab = open_tab("/")
  go_to_year(tab, 2028)
  tab.click("Change rule: {title}")
  choose_weekdays(tab, ["Monday", "Tuesday", "Wednesday", "Thursday", "Friday"])
  transfer_to(tab, "next", "Saturday")
  tab.click("Save")
  by_weekday = "Its rule is for Monday to Friday."
  expect meetings_of(tab, title) == [
    ["Thursday 9 March", "Forty Martyrs is transferred to Saturday 11 March.", by_weekday],
    [
      "Saturday 11 March",
      "Combined. The booklet is on the shelf.",
      "Its rule is for any day. The booklet for any day serves it.",
    ],
  ]

  tab.click("Change rule: {title} (Saturday 11 March)")
  choose_weekdays(tab, ["Saturday"])
  combine(tab, 8)
  tab.click("Save")
  expect jobs_of(tab, title) == [("{title}, on Saturday", "24 February – 3 March")]

  tab.click("Change rule: {title}, on Monday to Friday (Thursday 9 March)")
  tab.type("Weekday", "Thursday")
  tab.click("Save")
  expect tab.is_visible("Forty Martyrs, Thursday 16 March, transferred from Thursday 9 March")
  expect jobs_of(tab, title).is_empty()
  expect meetings_of(tab, title)[1] == [
    "Thursday 16 March",
    "They still meet after the transfer that their rule calls for.",
    by_weekday,
  ]
}

test "Hypapante's meeting goes by the first of its days, and not by those that follow" {
  set_time_limit(120s)
  title = "Hypapante with Publican’s Week"
  tab = open_tab("/")
  go_to_year(tab, 2028)
  write_rule(tab, "Hypapante", "Publican’s Week")
  choose_weekdays(tab, ["Monday"])
  combine(tab, 5)
  save_rule(tab)
  expect meetings_of(tab, title)
    == [["6–9 February", "Combined. There is no booklet yet.", "Its rule is for any day."]]
  expect jobs_of(tab, title) == [(title, "19–29 January")]

  tab.click("Change rule: {title}")
  choose_weekdays(tab, ["Sunday"])
  transfer_to(tab, "previous", "Saturday")
  tab.click("Save")
  expect tab.is_visible("Hypapante, 29 January – 5 February, transferred from 2–9 February")
  expect jobs_of(tab, title).is_empty()
  go_to_year(tab, 2029)
  expect meetings_of(tab, title).map(lines => lines[0]) == ["2–3 February"]
  expect tab.is_visible("Hypapante, 2–9 February")
}
