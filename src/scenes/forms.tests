// Filling in the forms that several features' scenes use.
import test_tabs { BrowserTab }

pub fn fill_in(tab: BrowserTab, day: Str, from: Str, until: Str) {
  tab.type("Which day", day)
  tab.type("From", from)
  tab.type("Until", until)
}
