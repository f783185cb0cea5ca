// What the page says in words.
import test_tabs { BrowserTab, css }

pub fn field_name(tab: BrowserTab) -> Text { tab.texts(css(".masthead h2")).join("") }

pub fn selected_sign(tab: BrowserTab) -> Text {
  tab.texts(css(".sign[aria-pressed=true]")).join("|")
}

pub fn caption(tab: BrowserTab) -> Text { tab.texts(css(".caption")).join("") }
