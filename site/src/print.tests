// These measure the page with its print styles, in a real browser.
import json
import test_tabs { BoundingBox, BrowserTab, css, open_tab, wait }
import ./chart/scale { Zoom }
import ./sample { sample_house }
import ./seasons { Anchor, Season }
import ./visits { go_to_year, store_records }

with test_tabs

// The width that print.css leaves on a sheet, in pixels.
table Paper | width: Int {
  a4        | 1047
  letter    | 980
}

// This is all that the browser's own menu does.
fn print_on(tab: BrowserTab, paper: Paper) {
  tab.resize(paper.width, 720)
  tab.set_printing(true)
}

fn expect_apart(tab: BrowserTab, selector: Str) {
  sheet = tab.bounding_box(css("#chart"))
  boxes = tab.bounding_boxes(css(selector))
  for i, box in boxes {
    expect sheet.x <= box.x and box.x + box.width <= sheet.x + sheet.width
    expect not boxes[..i].any(other => other.overlaps(box))
  }
}

test "printed from the browser's menu, the chart has the whole year, and all of it can be read" {
  set_time_limit(120s)
  tab = open_tab("/")
  tab.click(each(Zoom.all).label)
  print_on(tab, each(Paper.all))
  expect tab.count(css(".month")) == 12 and tab.count(css(".season span")) == 24
  expect_apart(tab, ".month b")
  expect_apart(tab, ".season span, .stint span, .meeting .medal")
  expect tab.texts(css(".month:nth-child(3) .tick")) == ["7", "14", "21", "28"]
}

fn printed_chart(tab: BrowserTab) -> List<BoundingBox> {
  // A meeting that the pointer rests on would be lit, and its medal larger.
  tab.hover(css("h1"))
  print_on(tab, :letter)
  top = tab.bounding_box(css("#chart")).y
  boxes = tab.bounding_boxes(css("#chart *")).map(box => BoundingBox { ..box, y: box.y - top })
  tab.set_printing(false)
  boxes
}

test "every part of the chart prints where the Print button puts it, whatever the screen's scale" {
  set_time_limit(120s)
  tab = open_tab("/")
  tab.set_reduced_motion(true)
  go_to_year(tab, each(2027, 2038))
  tab.click("Print")
  wait(1s)
  expected = printed_chart(tab)
  for choice in Zoom.all {
    tab.click(choice.label)
    wait(1s)
    expect printed_chart(tab) == expected

    // The screen then has its own scale again.
    expect tab.count(css(".zoom-{choice.name}")) == 1
  }
}

test "the Print button leaves the Year scale chosen, and the browser's menu leaves the choice alone" {
  set_time_limit(120s)
  pressed = css(".segmented [aria-pressed=true]")
  tab = open_tab("/")
  for button in ["Days", "Print"] { tab.click(button) }
  wait(1s)
  expect tab.texts(pressed) == ["Year"]
  tab.click("Days")
  print_on(tab, :a4)
  tab.set_printing(false)
  expect tab.texts(pressed) == ["Days"]
}

fn row_heights(tab: BrowserTab, selector: Str) -> List<F64> {
  tab.bounding_boxes(css(selector)).map(box => box.height)
}

test "the sample's seasons are printed a line each, without the buttons that the screen has" {
  set_time_limit(120s)
  tab = open_tab("/")
  for button in ["Seasons", "Print"] { tab.click(button) }
  print_on(tab, each(Paper.all))
  heights = row_heights(tab, ".ledger tbody tr")
  expect heights.size == 24 and heights.all(height => (height - heights[0]).abs() <= 1.0)
  expect tab.count(css(".ledger button", text: "Change")) == 0
  tab.set_printing(false)
  expect tab.is_visible("Change: Theophany") and tab.is_visible("Change: Pentecost")
}

// Each cycle begins with two seasons that differ only in their names, one of which is a letter.
fn open_with_season_named(word: Str) -> BrowserTab {
  var records = sample_house()
  for i, anchor in [Anchor.date(1, 1), :pascha(-80)] {
    for name in ["{i}", "{word}{i}"] {
      records.save_season(Season { id: records.unused_id(), name, anchor }) catch _ {
        panic("it's new")
      }
    }
  }

  tab = open_tab("/")
  store_records(tab, records)
  tab
}

test "a long word stays whole on paper, in either cycle's list" {
  set_time_limit(120s)
  tab = open_with_season_named(each("Μεσοπεντηκοστή", "ΚΩΝΣΤΑΝΤΙΝΟΥΠΟΛΕΩΣ"))
  tab.click("Seasons")
  print_on(tab, each(Paper.all))
  for cycle in ["fixed", "movable"] {
    heights = row_heights(tab, "section.{cycle} tbody tr")
    expect (heights[1] - heights[0]).abs() <= 1.0
  }
}

test "no list is printed with its rows' buttons, or runs off the sheet, however long a word is" {
  set_time_limit(120s)
  tab = open_with_season_named("W".repeat(200))
  tab.click(each("Seasons", "House rules", "Shelf"))
  buttons = css("tbody button:not(.link)")
  expect tab.is_visible(buttons)
  print_on(tab, :letter)
  expect not tab.is_visible(buttons)
  expect_apart(tab, ".ledger table")
}
