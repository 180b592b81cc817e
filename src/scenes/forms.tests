// Filling in the forms that several features' scenes use.
import test_tabs { BrowserTab }

pub fn fill_in(tab: BrowserTab, day: Str, from: Str, until: Str) {
  tab.type("Which day", day)
  enter_hours(tab, from, until)
}

// This leaves the day as the form suggests it.
pub fn enter_hours(tab: BrowserTab, from: Str, until: Str) {
  tab.type("From", from)
  tab.type("Until", until)
}
