// What an owner does on the page, for the page tests.
import test_tabs { BrowserTab, css }

// Types a value into a field, and confirms it.
pub fn enter(tab: BrowserTab, field: Str, text: Str) {
  tab.type(field, text)
  tab.press("enter")
}

pub fn open_row(tab: BrowserTab, words: Str) { tab.click(css(".branch .name", text: words)) }

// Opens the first order in the editor, and goes back to the list that was showing.
pub fn edit_first_order(tab: BrowserTab) {
  shown = tab.texts(css("[role=tab][aria-selected=true]"))[0]
  tab.click("Orders")
  tab.click(css(".order:first-child [aria-label^=Edit]"))
  tab.click(shown)
}

// Sets how many of a product the first order wants.
pub fn set_first_order(tab: BrowserTab, product: Str, number: Str) {
  edit_first_order(tab)
  enter(tab, "{product} ordered", number)
  tab.click("Close the editor")
}

pub fn new_product(tab: BrowserTab, name: Str) {
  tab.click("New product")
  enter(tab, "Product name", name)
}

// Opens an order's Send dialog from the Orders tab, and types how many of some products are going.
pub fn start_sending(tab: BrowserTab, order: Str, going: [(Str, Str)] = []) {
  tab.click("Send {order}…")
  for (product, number) in going { tab.type("{product} going", number) }
}

pub fn say_yes(tab: BrowserTab) { tab.click("Yes, it's sent") }

// A product that isn't named keeps the number that the dialog starts with.
pub fn send(tab: BrowserTab, order: Str, going: [(Str, Str)] = []) {
  start_sending(tab, order, going: going)
  say_yes(tab)
}

// Ticks parts on the shopping list, and puts them on the shelves.
pub fn deliver(tab: BrowserTab, parts: [Str]) {
  tab.click("Shopping list")
  for part in parts { tab.click("Select {part}") }
  tab.click("Put ticked parts on the shelves")
}

pub fn pick_from_menu(tab: BrowserTab, choice: Str) {
  tab.click("Workshop")
  tab.click(choice)
}

// Saves the workshop to a file, and returns the file's text.
pub fn download_workshop(tab: BrowserTab) -> ignorable Text {
  pick_from_menu(tab, "Save to a file")
  tab.downloads().last()?.text() else panic("nothing was downloaded")
}

pub fn open_file(tab: BrowserTab, text: Str, is_dropped: Bool = false) {
  pick_from_menu(tab, "Open a file…")
  give_file(tab, text, is_dropped: is_dropped)
}

// Gives a file to the dialog that asks for one, by its button or by dropping it there.
pub fn give_file(tab: BrowserTab, text: Str, is_dropped: Bool = false) {
  name = "workshop.json"
  tab.add_file(name, "application/json", text.bytes)
  if is_dropped {
    tab.drop_files(css(".drop-zone"), [name])
  } else {
    tab.type("Choose a file", name)
  }
}

// Presses wherever the pointer is, whatever has come to be under it.
pub fn press_here(tab: BrowserTab) {
  tab.pointer_down()
  tab.pointer_up()
}
