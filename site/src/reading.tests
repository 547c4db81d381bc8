// Helpers that read the drawn map back, for the page tests.
import test_tabs { BrowserTab, open_tab, wait }

pub fn open_studio() -> BrowserTab {
  tab = open_tab("/")
  wait(1s)
  tab
}

pub fn type_stops(tab: BrowserTab, stops: Str) {
  tab.type("Stops, one on each row", stops.replace(", ", "\n"))
  wait(1s)
}
