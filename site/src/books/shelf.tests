import test_tabs { BrowserTab, css, open_tab, role }
import ../visits {
  carry_to_another_desk, cells_after, choose_run, choose_weekdays, combine, days_field, go_to_year,
  jobs_of, meetings_of, pick, save_rule, write_rule,
}

with test_tabs

const plain = "Annunciation with Great Lent"
const weekend = "Annunciation with Great Lent, on Saturday or Sunday"
const on_the_shelf = "Combined. The booklet is on the shelf."

fn jobs_in(tab: BrowserTab, year: Int) -> List<(Text, Text)> {
  go_to_year(tab, year)
  jobs_of(tab, plain)
}

// Returns the first cell of each of the Annunciation's rows, and goes back to the year's work.
fn listed_under(tab: BrowserTab, book: Str) -> List<Text> {
  tab.click(book)
  titles = tab.texts(css("tbody :is(td, th):first-child")).filter(title => title.starts_with(plain))
  tab.click("The year’s work")
  titles
}

fn with_weekend_rule() -> BrowserTab {
  tab = open_tab("/")
  for button in ["Mark as made: {plain}", "Change rule: {plain}"] { tab.click(button) }
  choose_weekdays(tab, ["Saturday", "Sunday"])
  combine(tab, 30)
  tab.click("Save")
  tab
}

fn with_both_made() -> BrowserTab {
  tab = with_weekend_rule()
  go_to_year(tab, 2028)
  tab.click("Mark as made: {weekend}")
  tab
}

test "the weekday booklet doesn't serve a Saturday that has a rule of its own" {
  set_time_limit(120s)
  tab = with_weekend_rule()
  expect listed_under(tab, "House rules") == [plain, weekend]
  expect meetings_of(tab, plain) == [
    [
      "Thursday 25 March",
      on_the_shelf,
      "Its rule is for any day. The booklet for any day serves it.",
    ],
  ]
  expect jobs_in(tab, 2027).is_empty()
  expect jobs_in(tab, 2028) == [(weekend, "12 February – 17 March")]
  expect meetings_of(tab, plain) == [
    [
      "Saturday 25 March",
      "Combined. There is no booklet yet.",
      "Its rule is for Saturday or Sunday.",
    ],
  ]
  expect tab.is_visible(role(:img, "Copy {weekend}, 12 February – 17 March"))
  expect tab.texts(css(".stint")).has("Annunciation, on Saturday or Sunday")
}

fn expect_both_made(tab: BrowserTab) {
  expect listed_under(tab, "Shelf") == [plain, weekend]
  expect jobs_in(tab, 2028).is_empty() and jobs_in(tab, 2029).is_empty()
  expect meetings_of(tab, plain)[0][2]
    == "Its rule is for Saturday or Sunday. The booklet for Saturday or Sunday serves it."
}

test "booklets keep their days after a reload, and in a copy" {
  set_time_limit(120s)
  tab = with_both_made()
  expect_both_made(tab)
  tab.reload()
  expect_both_made(tab)
  expect_both_made(carry_to_another_desk(tab))
}

test "the Saturday of the Akathist needs a third booklet, but for the year that decides otherwise" {
  set_time_limit(120s)
  akathist = "{plain}, 15 days before Pascha"
  tab = with_both_made()
  before = meetings_of(tab, plain)
  write_rule(tab, "Annunciation", "Great Lent")
  tab.type(days_field, "one day, counted from Pascha")
  tab.type("Which day", "15")
  combine(tab, 20)
  save_rule(tab)
  expect meetings_of(tab, plain) == before and jobs_of(tab, plain).is_empty()
  expect jobs_in(tab, 2034) == [(akathist, "23 February – 17 March")]

  tab.click("Change rule: {akathist}")
  tab.type(days_field, "any day")
  for button in ["Sing both from the usual books", "In 2034 only", "Save"] { tab.click(button) }
  expect jobs_of(tab, plain).is_empty()
  expect meetings_of(tab, plain)[0][2] == "Its rule is for any day, in 2034 only."
  expect jobs_in(tab, 2045).map(job => job.0) == [akathist]
}

test "a booklet goes on serving its days when its rule is changed, or removed" {
  set_time_limit(120s)
  longer = "{plain}, on Friday, Saturday or Sunday"
  tab = with_both_made()
  for button in ["Change rule: {weekend}", "Friday", "Save"] { tab.click(button) }
  expect listed_under(tab, "House rules") == [plain, longer]
  expect listed_under(tab, "Shelf") == [plain, weekend]
  expect jobs_in(tab, 2028).is_empty() and jobs_in(tab, 2029).is_empty()
  expect jobs_in(tab, 2033) == [(longer, "11 February – 17 March")]

  for button in [
    "Change rule: {longer}",
    "Remove",
    "Shelf",
    "Take off: {plain}",
    "The year’s work",
  ] {
    tab.click(button)
  }

  expect jobs_in(tab, 2027) == [(plain, "18 February – 17 March")]
  for year in [2028, 2029] {
    expect jobs_in(tab, year).is_empty()
    expect meetings_of(tab, plain)[0][1..]
      == [on_the_shelf, "Its rule is for any day. The booklet for Saturday or Sunday serves it."]
  }
}

test "the shelf takes a booklet with any days, and each is taken off by itself" {
  set_time_limit(120s)
  tab = open_tab("/")
  tab.click("Shelf")
  choose_weekdays(tab, [])
  pick(tab, "Annunciation", "Great Lent", "Put on the shelf")
  expect tab.has_text(css(".toast"), "Choose at least one weekday.") and tab.is_disabled("Undo")
  for button in ["Saturday", "Sunday", "Put on the shelf"] { tab.click(button) }
  choose_run(tab, -15, -14)
  tab.click("Put on the shelf")

  run = "{plain}, 15 to 14 days before Pascha"
  expect cells_after(tab, weekend, 1) == ["2028"] and cells_after(tab, run, 1) == ["2029"]
  tab.resize(360, 740)
  expect not tab.overflows_horizontally(css("html"))
  tab.resize(1280, 800)
  tab.click("Take off: {weekend}")
  expect listed_under(tab, "Shelf") == [run]
  tab.click("Undo")
  expect listed_under(tab, "Shelf").sorted() == [run, weekend]
}
