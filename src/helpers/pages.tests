// Reading and using a checklist's page, as its client or a preparer.
import test_tabs { BrowserTab, css }

// Presses a button in one question's row.
pub fn press(tab: BrowserTab, id: Str, label: Str) { tab.click(css("#q-{id} button", text: label)) }

// How many are checked, to be checked, sent back and not answered.
pub fn figures(tab: BrowserTab) -> Text { tab.texts(css(".legend dd")).join(" ") }

pub fn badges(tab: BrowserTab) -> Text { tab.texts(css(".item .badge")).join(", ") }

pub fn badge(tab: BrowserTab, id: Str) -> Text { tab.texts(css("#q-{id} .badge")).join(" ") }

pub fn row_text(tab: BrowserTab, id: Str) -> Text { tab.texts(css("#q-{id}")).join(" ") }

pub fn buttons(tab: BrowserTab, id: Str) -> Text { tab.texts(css("#q-{id} button")).join(", ") }
