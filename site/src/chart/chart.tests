// These measure the drawing itself, in a real browser.
import test_tabs { BrowserTab, css, open_tab, wait }

with test_tabs

// Returns the days of the year that each match covers, where 1 is New Year's Day.
fn days_covered(tab: BrowserTab, target: Str) -> List<(Int, Int)> {
  year = tab.bounding_box(css("#chart .year"))
  tab.bounding_boxes(target).map(box => {
    first = ((box.x - year.x) * 366.0 / year.width).round().to_int_clamped(-999, 999)
    (first + 1, first + (box.width * 366.0 / year.width).round().to_int_clamped(0, 999))
  })
}

fn bar(name: Str) -> Text { css(".season button", text: name) }

test "a change of year slides the movable seasons, and leaves the fixed ones" {
  tab = open_tab("/")
  expect days_covered(tab, bar("Hypapante")) == [(33, 40)]
  expect days_covered(tab, bar("Great Lent")) == [(74, 113)]
  expect days_covered(tab, css(".pascha")) == [(122, 122)]
  tab.set_reduced_motion(true)
  tab.click("Previous year")
  wait(1s)
  expect days_covered(tab, bar("Hypapante")) == [(33, 40)]
  expect days_covered(tab, bar("Great Lent")) == [(54, 93)]
  expect days_covered(tab, css(".wash"))[2] == (54, 93)
}

test "a transferred feast leaves an outline on its own date, at every scale" {
  tab = open_tab("/")
  for choice in Zoom.all {
    tab.click(choice.label)
    expect days_covered(tab, css(".vacated")) == [(113, 113)]
    expect days_covered(tab, bar("St George")) == [(123, 123)]
    expect days_covered(tab, css(".month"))[2] == (60, 90)
    expect days_covered(tab, css(".today")) == [(60, 60)]
  }
}

test "gold marks the days on which two seasons are kept together" {
  tab = open_tab("/")
  expect days_covered(tab, css(".shaft"))
    == [(68, 68), (84, 84), (123, 123), (128, 128), (175, 175)]
  expect days_covered(tab, css(".meeting.settled")) == [(113, 113)]
  expect days_covered(tab, css(".meeting.undecided")) == [(175, 175)]
}

test "each scribe's copying is drawn at that scribe's desk, and leads to its feast" {
  tab = open_tab("/")
  expect days_covered(tab, css(".desk:not(:last-child) .stint")) == [(47, 60), (93, 113)]
  expect days_covered(tab, css(".desk:last-child .stint")) == [(49, 76)]
  expect days_covered(tab, css(".deadline")) == [(61, 61), (116, 116), (77, 77)]
  expect days_covered(tab, css(".thread")) == [(60, 68), (113, 123), (76, 84)]
  expect days_covered(tab, css(".rest")).sorted() == [(84, 84), (114, 121), (122, 128), (359, 365)]
}

test "no name is cut off or covers another, at any scale" {
  tab = open_tab("/")
  tab.resize(390, 800)
  for choice in Zoom.all {
    tab.click(choice.label)
    year = tab.bounding_box(css("#chart .year"))
    labels = tab.bounding_boxes(css(".season span, .stint span, .meeting .medal"))
    for i, label in labels {
      expect label.x + label.width <= year.x + year.width
      expect not labels[..i].any(other => other.overlaps(label))
    }
  }
}

test "the rulers number the Sundays, by the month and from Pascha" {
  tab = open_tab("/")
  expect tab.texts(css(".month:nth-child(3) .tick")) == ["7", "14", "21", "28"]
  expect days_covered(tab, css(".month:nth-child(3) .tick"))[0] == (66, 66)
  expect days_covered(tab, css(".weeks .tick", text: "−56")) == [(66, 66)]
}

test "a season that runs over New Year shows at both ends of the chart" {
  tab = open_tab("/")
  tab.click("Nativity, 25–31 December")
  tab.type("Length in days", "11")
  tab.click("Save")
  expect days_covered(tab, bar("Nativity")) == [(1, 4), (359, 365)]
}

test "a long season's name is at its start, or at the chart's edge once that has scrolled away" {
  tab = open_tab("/")
  name = css(".season span", text: "Great Lent")
  expect tab.bounding_box(name).x == tab.bounding_box(bar("Great Lent")).x
  tab.click("Days")
  wait(1s)
  expect (tab.bounding_box(name).x - tab.bounding_box(css("#chart")).x).abs() <= 2.0
}

test "a feast that its rule would transfer into next year is drawn on its own day" {
  tab = open_tab("/")
  tab.click("Decide: Birth of the Forerunner with Pentecost")
  tab.click("Transfer one of them")
  tab.type("Days after", "200")
  tab.click("Save")
  expect days_covered(tab, css(".vacated")) == [(113, 113)]
  expect days_covered(tab, bar("Birth of the Forerunner")) == [(175, 175)]
}

test "whatever a rule asks, a season has its outline or its bar on its own days, and is in sight" {
  (name, proper) = each(("Birth of the Forerunner", (175, 175)), ("Pentecost", (171, 177)))
  (side, gap) = (each("before", "after"), each(100, 200))
  tab = open_tab("/")
  tab.click("Decide: Birth of the Forerunner with Pentecost")
  tab.click("Transfer one of them")
  tab.type("Transfer", name)
  tab.type(
    "To",
    "{side} {if name == "Pentecost" { "Birth of the Forerunner" } else { "Pentecost" }}",
  )
  tab.type("Days {side}", "{gap}")
  tab.click("Save")
  wait(1s)

  // A transfer by 200 days would cross New Year, so it isn't made.
  expect days_covered(tab, css(".vacated")).has(proper) == (gap == 100)
  expect days_covered(tab, bar(name)).has(proper) == (gap == 200)

  // Its button has to be on the chart, and not past the edge where only the Tab key finds it.
  [(first, last)] = days_covered(tab, bar(name)) else panic("it has one button")
  expect 1 <= first <= last <= 365
}
