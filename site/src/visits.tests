// What the page tests share. A test's clock starts on Monday 1 March 2027.
import test_tabs { BrowserTab }

pub fn go_to_year(tab: BrowserTab, year: Int) {
  tab.type("Year shown", "{year}")
  tab.press("enter")
}
