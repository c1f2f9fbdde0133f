import test_tabs { css, open_tab }
import ./visits { cells_after, go_to_year, job_at, meetings_of }

with test_tabs

test "README.md's example takes a meeting from undecided to the shelf" {
  set_time_limit(120s)
  title = "Birth of the Forerunner with Pentecost"
  laid = "Fr Ioasaph, 3–16 June (12 days of copying)"
  tab = open_tab("/")
  go_to_year(tab, 2027)
  expect tab.texts(css(".meetings h3")).last() == title
  expect meetings_of(tab, title) == [["Thursday 24 June", "No rule covers this meeting."]]

  tab.click("Decide: {title}")
  expect tab.is_checked("Combine them, with a booklet") and tab.value("Days of copying") == "12"
  tab.click("Save")
  expect tab.texts(css(".jobs li:last-child :is(h3, .due strong, .when)"))
    == [title, "Ready by Thursday 17 June", laid]

  tab.click("Mark as begun: {title}")
  expect job_at(tab, 4) == [laid, "Begun"]

  tab.click("Mark as made: {title}")
  expect not tab.texts(css(".jobs h3")).has(title)
  expect meetings_of(tab, title)[0][1] == "Combined. The booklet is on the shelf."
  tab.click("Shelf")
  expect cells_after(tab, title, 1) == ["2027"]
}

test "changing the year changes Pascha" {
  tab = open_tab("/")
  expect tab.texts(css(".pascha-date h2")) == ["Pascha, 2 May"]
  tab.click("Next year")
  expect tab.texts(css(".pascha-date h2")) == ["Pascha, 16 April"]
  go_to_year(tab, 27)
  expect tab.texts(css(".pascha-date h2")) == ["Pascha, 16 April"]
  tab.click("Next year")
  tab.press("]")
  expect tab.value("Year shown") == "2030"
  go_to_year(tab, 1700)
  expect tab.is_disabled("Previous year")
}

test "the strip of years says what each leaves to do, and leads to it" {
  tab = open_tab("/")
  expect tab.is_visible("2027: Pascha on 2 May, 1 to decide, 3 to copy")

  // Here St Charalambos is in the Publican's Week, and St George is on the Sunday of Thomas.
  tab.click("2028: Pascha on 16 April, 1 to decide, 2 to copy")
  expect tab.texts(css(".jobs h3"))
    == ["Hypapante with Publican’s Week", "Annunciation with Great Lent"]
  expect tab.texts(css(".year-strip [aria-pressed=true] b")) == ["1", "2"]
}

test "nothing that's clicked or typed makes the page panic" {
  set_time_limit(120s)
  tab = open_tab("/")
  tab.run_random_steps(120)
}

test "the strip draws each Pascha by how long after 4 April it falls" {
  tab = open_tab("/")
  expect tab.attribute(css("[aria-pressed=true] .lateness"), "style") is some(style)
    and style.contains(": 28")
}
