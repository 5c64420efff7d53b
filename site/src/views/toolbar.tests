import json
import test_tabs { BrowserTab, css, open_tab, wait }
import ../rules/shops { four_orders }
import ../rules/workshop_file { old_file }
import ../testing/opening { open_one_order, open_orders }
import ../testing/reading { card_total, four_lines, order_lines, outline_rows, summary_lines }
import ../testing/steps {
  download_workshop, enter, give_file, new_product, open_file, open_row, pick_from_menu,
  set_first_order,
}
import ../testing/stored { saved_text, store_text, store_workshop, unread_text }

with test_tabs

test "starting afresh leaves helpful empty lists, and can be undone" {
  tab = open_tab("/")
  tab.click("Start my own")
  expect tab.has_text(css(".products"), "Add the first thing that you make")
  expect tab.has_text(css(".lists"), "Each product unfolds here")
  tab.click("Shelves")
  expect tab.has_text(css(".lists"), "Items appear here")
  tab.click("Shopping list")
  expect tab.has_text(css(".lists"), "Nothing is ordered.")
  expect not tab.is_visible("Start my own")
  tab.click("Undo")
  expect tab.count(css(".product")) == 3 and tab.is_visible("Start my own")
}

test "the example can be kept, with its edits" {
  tab = open_tab("/")
  set_first_order(tab, "Desk lamp", "10")
  tab.click("Keep this one")
  tab.reload()
  expect card_total(tab, "Desk lamp") == "15" and not tab.is_visible("Start my own")
}

test "a workshop is saved to a file, and opened in another browser" {
  tab = open_one_order()
  set_first_order(tab, "Desk lamp", "7")
  other = open_tab("/", browser: "laptop")
  open_file(other, download_workshop(tab), is_dropped: true)
  expect card_total(other, "Desk lamp") == "7" and outline_rows(other) == outline_rows(tab)
}

test "a file that isn't a workshop changes nothing" {
  tab = open_tab("/")
  open_file(tab, `{"birds":[]}`, is_dropped: true)
  expect tab.has_text(css("dialog"), "That isn't a workshop")
  tab.click("Cancel")
  expect tab.count(css(".product")) == 3
}

// A cart is ordered, and takes one each of two parts.
fn cart_of(first: Str, second: Str) -> Text {
  cart = `{"id":1,"name":"Cart","kind":"product","ordered":1,"contents":[[2,1],[3,1]]}`
  a = `{"id":2,"kind":"part","name":"` + first + `"}`
  b = `{"id":3,"kind":"part","name":"` + second + `"}`
  `{"items":[` + "{cart},{a},{b}" + `]}`
}

test "a file with a shared or a blank name is refused, and opens once that's mended" {
  tab = open_tab("/")
  pick_from_menu(tab, "Open a file…")
  for (name, why) in [
    ("Bolt", "Two items in that file are named “Bolt”"),
    ("", "An item in that file has no name"),
  ] {
    give_file(tab, cart_of("Bolt", name), is_dropped: true)
    expect tab.texts(css("dialog .alert")) == ["{why}, so nothing was changed."]
    expect tab.count(css(".product")) == 3
  }

  give_file(tab, cart_of("Bolt", "Nut"), is_dropped: true)
  expect summary_lines(tab) == ["Bolt 1", "Nut 1"]
}

test "a browser that has already saved a shared name keeps its workshop, and can rename one" {
  tab = open_tab("/")
  store_workshop(tab, cart_of("Bolt", "BOLT"))
  tab.reload()
  open_row(tab, "Bolt × 1")
  enter(tab, "Name", "bolt")
  expect tab.value("Name") == "Bolt"
  enter(tab, "Name", "Nut")
  tab.click("Close the editor")
  expect summary_lines(tab) == ["BOLT 1", "Nut 1"]
}

test "the menu asks before it replaces a workshop" {
  tab = open_tab("/")
  pick_from_menu(tab, "Start an empty one…")
  tab.click("Cancel")
  expect tab.count(css(".product")) == 3
  for (choice, products) in [("Start an empty one…", 0), ("Load the example…", 3)] {
    pick_from_menu(tab, choice)
    tab.click("Replace")
    expect tab.count(css(".product")) == products
  }
}

test "damaged storage is reported, and its text is kept" {
  tab = open_tab("/")
  store_text(tab, "damaged")
  tab.reload()
  expect tab.has_text(css("main"), "can't be read")
  tab.click("Start my own")
  expect unread_text(tab) == "damaged"
}

test "Start my own asks first, once the example holds the owner's work" {
  tab = open_tab("/")
  new_product(tab, "Stool")
  tab.reload()
  tab.click("Start my own")
  expect tab.count(css(".product")) == 4
  tab.click("Cancel")
  tab.reload()
  expect tab.count(css(".product")) == 4
  tab.click("Start my own")
  tab.click("Replace")
  expect tab.count(css(".product")) == 0
}

test "another program's file doesn't empty the workshop" {
  tab = open_tab("/")
  open_file(tab, `{"customer":"Ada","items":[]}`)
  expect tab.count(css(".product")) == 3
  expect tab.has_text(css("dialog"), "That isn't a workshop")
}

fn save_cart_of(first: Str, second: Str) -> BrowserTab {
  tab = open_tab("/")
  store_workshop(tab, cart_of(first, second))
  download_workshop(tab)
  tab
}

test "saving a workshop that has a shared name warns that the file won't open" {
  tab = save_cart_of("Bolt", "BOLT")
  expect tab.texts(css(".toast")) == [
    "Two items in that file are named “BOLT”, so it won't open. Mend the name, and save again. ×",
  ]
}

test "a saved file opens in another browser, unless there was a warning" {
  tab = save_cart_of("Bolt", each("Nut", "Écrou", " bolt", "", " "))
  other = open_tab("/", browser: "laptop")
  open_file(other, tab.downloads()[0].text())
  expect (other.texts(css(".product h3")) == ["Cart"]) == (tab.count(css(".toast")) == 0)
}

test "the book is saved to a file, and opened in another browser" {
  (tab, other) = (open_orders(four_orders()), open_tab("/", browser: "laptop"))
  open_file(other, download_workshop(tab))
  other.click("Orders")
  expect order_lines(other) == four_lines and saved_text(other).contains(json.encode(four_orders()))
}

test "a file with a damaged order changes nothing" {
  (was, now) = each(("[[1,3]]", "[[4,3]]"), ("2099-03-01", "2099-02-30"), ("Cafe", " "))
  tab = open_orders(four_orders())
  before = saved_text(tab)
  open_file(tab, json.encode(four_orders()).replace(was, now))
  expect tab.has_text(css("dialog"), "so nothing was changed") and saved_text(tab) == before
}

test "a workshop from before the book opens with one order, from the browser or from a file" {
  tab = open_one_order()
  if each(true, false) {
    store_text(tab, `{"workshop":` + old_file + `,"is_example":false}`)
  } else {
    open_file(tab, old_file)
  }

  tab.reload()
  tab.click("Orders")
  expect order_lines(tab) == ["Order | Short | Lacks: Screw × 16, Shade × 2"]
  expect tab.texts(css(".due, .wants")) == ["No due date", "Lamp × 7"]
  expect summary_lines(tab) == ["Screw 1 pack of 50", "Shade 1 pack of 4"]

  // Once it's saved again, the old order isn't added a second time.
  set_first_order(tab, "Lamp", "5")
  tab.reload()
  expect card_total(tab, "Lamp") == "5"
}

test "saving again doesn't repeat a warning that's still showing" {
  tab = save_cart_of("Bolt", "BOLT")
  wait(1m)
  download_workshop(tab)
  expect tab.downloads().size == 2 and tab.count(css(".toast")) == 1
}
