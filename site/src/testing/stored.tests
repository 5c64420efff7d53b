// Reads and writes what the browser has stored, behind the page's back.
import test_tabs { BrowserTab }

// This isn't taken from the page, so the tests fail if the page's key changes.
const storage_key = "nested-parts-list"

pub fn saved_text(tab: BrowserTab) -> Text {
  tab.stored(:unsent, storage_key) else panic("nothing has been saved")
}

// Where the page keeps saved text that it couldn't read.
pub fn unread_text(tab: BrowserTab) -> Text? { tab.stored(:unsent, "{storage_key}.unread") }

// Stores text as another window would. A window that's busy or frozen doesn't hear of that.
pub fn store_text(tab: BrowserTab, text: Str, is_heard: Bool = true) {
  tab.store(:unsent, storage_key, text, is_heard: is_heard)
}

pub fn store_workshop(tab: BrowserTab, encoded: Str) {
  store_text(tab, `{"workshop":` + encoded + "}")
}

// Replaces some of the saved text, as another window's edit would.
pub fn save_elsewhere(tab: BrowserTab, was: Str, now: Str, is_heard: Bool) {
  text = saved_text(tab)
  if not text.contains(was) { panic("{was} isn't in the saved text") }
  store_text(tab, text.replace(was, now), is_heard: is_heard)
}
