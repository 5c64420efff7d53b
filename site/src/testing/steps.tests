// What an owner does on the page, for the page tests.
import test_tabs { BrowserTab, css }

// Types a value into a field, and confirms it.
pub fn enter(tab: BrowserTab, field: Str, text: Str) {
  tab.type(field, text)
  tab.press("enter")
}

pub fn open_row(tab: BrowserTab, words: Str) { tab.click(css(".branch .name", text: words)) }

// Opens the first order in the editor, and goes back to the list that was showing.
pub fn edit_first_order(tab: BrowserTab) {
  shown = tab.texts(css("[role=tab][aria-selected=true]"))[0]
  tab.click("Orders")
  tab.click(css(".order:first-child [aria-label^=Edit]"))
  tab.click(shown)
}

// Sets how many of a product the first order wants.
pub fn set_first_order(tab: BrowserTab, product: Str, number: Str) {
  edit_first_order(tab)
  enter(tab, "{product} ordered", number)
  tab.click("Close the editor")
}
