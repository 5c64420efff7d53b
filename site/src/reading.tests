// Reads what the page shows, for the page tests.
import test_tabs { BrowserTab, css }

// Each row of the outline: its name, what's needed, what comes off the shelf, and the rest.
pub fn outline_rows(tab: BrowserTab) -> List<Text> {
  (needed, taken) = (tab.texts(css(".branch .needed")), tab.texts(css(".branch .taken")))
  (names, rest) = (tab.texts(css(".branch .name")), tab.texts(css(".branch .rest")))
  List.filled_by(names.size, at => "{names[at]} | {needed[at]} | {taken[at]} | {rest[at]}")
}

// Each order on the Orders tab: its name, how it stands, and what it lacks.
pub fn order_lines(tab: BrowserTab) -> List<Text> {
  List.filled_by(tab.count(css(".order")), at => {
    tab.texts(css(".order:nth-child({at + 1}) :is(h3, .badges, .lacks)")).join(" | ")
  })
}

pub fn summary_lines(tab: BrowserTab) -> List<Text> { tab.texts(css(".summary li")) }

// Types a value into a field, and confirms it.
pub fn enter(tab: BrowserTab, field: Str, text: Str) {
  tab.type(field, text)
  tab.press("enter")
}

pub fn open_row(tab: BrowserTab, words: Str) { tab.click(css(".branch .name", text: words)) }

// Opens the first order in the editor, and goes back to the list that was showing.
pub fn edit_order(tab: BrowserTab) {
  shown = tab.texts(css("[role=tab][aria-selected=true]"))[0]
  tab.click("Orders")
  tab.click(css(".order:first-child [aria-label^=Edit]"))
  tab.click(shown)
}

// Sets how many of a product the first order wants.
pub fn order(tab: BrowserTab, product: Str, number: Str) {
  edit_order(tab)
  enter(tab, "{product} ordered", number)
  tab.click("Close the editor")
}

// The total on a product's card.
pub fn card_total(tab: BrowserTab, product: Str) -> Text {
  tab.texts(css(".product[aria-label='{product}'] .on-order b")).join(" and ")
}

pub fn saved_text(tab: BrowserTab) -> Text {
  tab.stored(:unsent, "nested-parts-list") else panic("nothing has been saved")
}

// Replaces some of the saved text, as another tab's edit would. A frozen tab doesn't hear of that.
pub fn save_elsewhere(tab: BrowserTab, was: Str, now: Str, is_heard: Bool) {
  text = saved_text(tab)
  if not text.contains(was) { panic("{was} isn't in the saved text") }
  tab.store(:unsent, "nested-parts-list", text.replace(was, now), is_heard: is_heard)
}
