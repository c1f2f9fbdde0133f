import test_tabs { css, open_tab }
import ./visits { go_to_year }

with test_tabs

test "changing the year changes Pascha" {
  tab = open_tab("/")
  expect tab.texts(css(".pascha-date h2")) == ["Pascha, 2 May"]
  tab.click("Next year")
  expect tab.texts(css(".pascha-date h2")) == ["Pascha, 16 April"]
  go_to_year(tab, 27)
  expect tab.texts(css(".pascha-date h2")) == ["Pascha, 16 April"]
  tab.click("Next year")
  tab.press("]")
  expect tab.value("Year shown") == "2030"
  go_to_year(tab, 1700)
  expect tab.is_disabled("Previous year")
}
