import test_tabs { css, open_tab }

with test_tabs

test "the meetings of 2027 are listed in order, each with what comes of it" {
  tab = open_tab("/")
  expect tab.texts(css(".meetings h3")) == [
    "Forty Martyrs with Cheesefare Week",
    "Annunciation with Great Lent",
    "St George with Great Lent",
    "St George with Bright Week",
    "St John the Theologian with Bright Week",
    "Birth of the Forerunner with Pentecost",
  ]
  expect tab.texts(css(".meetings .when")) == [
    "Tuesday 9 March", "Thursday 25 March", "Friday 23 April", "Monday 3 May", "Saturday 8 May",
    "Thursday 24 June",
  ]
  expect tab.texts(css(".meetings .outcome")) == [
    "Combined. There is no booklet yet.",
    "Combined. There is no booklet yet.",
    "St George is transferred to Monday 3 May.",
    "Combined. There is no booklet yet.",
    "Combined. The booklet is on the shelf.",
    "No rule covers this meeting.",
  ]
  expect tab.is_visible("1 for you to decide")
}

test "a medal on the chart leads to its meeting, whichever tab is open" {
  tab = open_tab("/")
  tab.click("Scriptorium")
  tab.click("Meeting 2: Annunciation with Great Lent")
  expect tab.is_focused(css("#meeting-2"))
}
