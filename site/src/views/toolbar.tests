import test_tabs { css, open_tab }
import ../reading { enter, outline_rows }

with test_tabs

test "starting afresh leaves helpful empty lists, and can be undone" {
  tab = open_tab("/")
  tab.click("Start my own")
  expect tab.has_text(css(".products"), "Add the first thing that you make")
  expect tab.has_text(css(".lists"), "Each product unfolds here")
  tab.click("Shelves")
  expect tab.has_text(css(".lists"), "Items appear here")
  tab.click("Shopping list")
  expect tab.has_text(css(".lists"), "Nothing is ordered.")
  expect not tab.is_visible("Start my own")
  tab.click("Undo")
  expect tab.count(css(".product")) == 3 and tab.is_visible("Start my own")
}

test "the example can be kept, with its edits" {
  tab = open_tab("/")
  enter(tab, "Desk lamp ordered", "7")
  tab.click("Keep this one")
  tab.reload()
  expect tab.value("Desk lamp ordered") == "7" and not tab.is_visible("Start my own")
}

test "a workshop is saved to a file, and opened in another browser" {
  tab = open_tab("/")
  enter(tab, "Desk lamp ordered", "7")
  tab.click("Workshop")
  tab.click("Save to a file")

  other = open_tab("/", browser: "laptop")
  other.click("Workshop")
  other.click("Open a file…")
  other.add_file("lamps.json", "application/json", tab.downloads()[0].body)
  other.drop_files(css(".drop-zone"), ["lamps.json"])
  expect other.value("Desk lamp ordered") == "7" and outline_rows(other) == outline_rows(tab)
}

test "a file that isn't a workshop changes nothing" {
  tab = open_tab("/")
  tab.click("Workshop")
  tab.click("Open a file…")
  tab.add_file("other.json", "application/json", `{"birds":[]}`.bytes)
  tab.drop_files(css(".drop-zone"), ["other.json"])
  expect tab.has_text(css("dialog"), "That isn't a workshop")
  tab.click("Cancel")
  expect tab.count(css(".product")) == 3
}

test "the menu asks before it replaces a workshop" {
  tab = open_tab("/")
  tab.click("Workshop")
  tab.click("Start an empty one…")
  tab.click("Cancel")
  expect tab.count(css(".product")) == 3
  for (choice, products) in [("Start an empty one…", 0), ("Load the example…", 3)] {
    tab.click("Workshop")
    tab.click(choice)
    tab.click("Replace")
    expect tab.count(css(".product")) == products
  }
}

test "damaged storage is reported, and its text is kept" {
  tab = open_tab("/")
  tab.store(:unsent, "nested-parts-list", "damaged")
  tab.reload()
  expect tab.has_text(css("main"), "can't be read")
  tab.click("Start my own")
  expect tab.stored(:unsent, "nested-parts-list.unread") == "damaged"
}
