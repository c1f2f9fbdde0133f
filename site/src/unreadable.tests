import test_tabs { BrowserTab, css, open_tab, wait }
import ./visits { add_scribe }

with test_tabs

const button = "Download the unreadable records"

fn open_with_saved(text: Str) -> BrowserTab {
  tab = open_tab("/")
  tab.store(:local, "house", text)
  tab.reload()
  tab
}

fn downloaded_by(tab: BrowserTab, target: Str) -> Text? {
  count = tab.downloads().size
  tab.click(target)
  tab.downloads().get(count).map(file => file.text())
}

test "unreadable records are downloaded exactly, beside the warning and after later changes" {
  text = each("broken records", "", " \{\"seasons\": [\r\n\t\"Εὐαγγελισμός\"\n")
  tab = open_with_saved(text)
  expect tab.has_text(css(".alert"), "They’ll be kept")
  expect downloaded_by(tab, button) == text

  add_scribe(tab, "Fr Markos")
  expect tab.count(css(".alert")) == 0 and downloaded_by(tab, button) == text
  tab.reload()
  expect not tab.is_visible(button)
  tab.click("Scriptorium")
  expect tab.is_visible("Remove: Fr Markos") and downloaded_by(tab, button) == text
}

test "nothing is offered until the browser has unreadable records, which another tab may leave" {
  tab = open_tab("/")
  add_scribe(tab, "Fr Markos")
  tab.reload()
  tab.click("Scriptorium")
  expect tab.count(button) == 0
  tab.store(:local, "house", "broken records")
  wait(1s)
  expect tab.count(button) == 2
  expect downloaded_by(tab, css("[role=tabpanel] button", text: button)) == "broken records"
}

test "records that were unreadable before are still offered, after any number of others" {
  set_time_limit(120s)
  tab = open_tab("/")
  for number in 1..=11 {
    tab.store(:local, "house", "broken {number}")
    tab.reload()
    expect downloaded_by(tab, button) == "broken {number}"
    add_scribe(tab, "Fr Markos")
  }

  tab.reload()
  tab.click("Scriptorium")
  expect downloaded_by(tab, button) == "broken 11"
  for age in 1..=10 {
    wait(1s)
    expect downloaded_by(tab, "Download earlier ones ({age})") == "broken {11 - age}"
  }
}

test "unreadable records outlast a change that a full browser couldn't save" {
  tab = open_with_saved("broken records")
  tab.set_storage_full(true)
  add_scribe(tab, "Fr Markos")
  tab.reload()
  expect downloaded_by(tab, button) == "broken records"
}
