// Reading and using a checklist's page, as its client or a preparer.
import test_tabs { BrowserTab, css }

// Presses a button in one question's row.
pub fn press(tab: BrowserTab, id: Str, label: Str) { tab.click(css("#q-{id} button", text: label)) }

// How many are checked, to be checked, sent back and not answered.
pub fn figures(tab: BrowserTab) -> Text { tab.texts(css(".legend dd")).join(" ") }

pub fn badges(tab: BrowserTab) -> Text { tab.texts(css(".item .badge")).join(", ") }
