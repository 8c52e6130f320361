// Steps and readings for the page tests to share.
import test_tabs { BrowserTab, css }

pub fn enter(tab: BrowserTab, field: Str, text: Str) {
  tab.type(field, text)
  tab.press("enter")
}

pub fn verdict(tab: BrowserTab) -> Text { tab.texts(css(".verdict h2, .verdict p")).join(": ") }
