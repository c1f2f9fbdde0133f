import test_tabs { BrowserTab, css, open_tab }

with test_tabs

// Points at the middle of one of a ground's days, where 0 is its first.
fn point_at_day(tab: BrowserTab, cycle: Cycle, day: Int) {
  ground = css(".{cycle.name} .ground")
  box = tab.bounding_box(ground)
  day_width = box.width / if cycle == :fixed { 365.0 } else { 311.0 }
  tab.point_at(ground, (F64(day) + 0.5) * day_width, box.height - 3.0)
}

fn begin_stroke(tab: BrowserTab, cycle: Cycle, from: Int, to: Int) {
  point_at_day(tab, cycle, from)
  tab.pointer_down()
  point_at_day(tab, cycle, to)
}

fn finish_stroke(tab: BrowserTab, name: Str) {
  tab.pointer_up()
  tab.type("Name", name)
  tab.click("Save")
}

test "of two seasons drawn over the same days, one keeps its date and the other follows Pascha" {
  tab = open_tab("/")
  begin_stroke(tab, :fixed, 130, 133)
  expect tab.texts(css(".stroke")) == ["11–14 May, 4 days"]
  finish_stroke(tab, "Founders")
  begin_stroke(tab, :movable, 92, 89)
  finish_stroke(tab, "Procession")
  expect tab.is_visible("Founders, 11–14 May") and tab.is_visible("Procession, 11–14 May")
  expect tab.is_visible("Decide: Founders with Procession")

  tab.click("Next year")
  expect tab.is_visible("Founders, 11–14 May") and tab.is_visible("Procession, 25–28 April")
}

test "Escape or a change of year abandons a stroke" {
  tab = open_tab("/")
  for key in ["escape", "]"] {
    begin_stroke(tab, :fixed, 20, 25)
    expect tab.count(css(".stroke")) == 1
    tab.press(key)
    tab.pointer_up()
    expect tab.count(css(".stroke")) == 0 and tab.count(css("dialog")) == 0
  }
}
