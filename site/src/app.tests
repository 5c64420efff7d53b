import test_tabs { css, open_tab, wait }
import ./reading { enter, open_row, outline_rows }

with test_tabs

test "a deleted assembly leaves every product, and Undo brings it back" {
  tab = open_tab("/")
  before = outline_rows(tab)
  open_row(tab, "Swing arm × 2")
  tab.click("Delete everywhere")
  expect outline_rows(tab).size == before.size - 12 and not tab.is_visible(css(".editor"))
  tab.click("Undo")
  expect outline_rows(tab) == before and tab.is_disabled("Undo")
  tab.click("Redo")
  expect outline_rows(tab).size == before.size - 12
}

test "the keys undo and redo one edit at a time, and a refused edit isn't one" {
  tab = open_tab("/")
  enter(tab, "Desk lamp ordered", "20")
  enter(tab, "Desk lamp ordered", "30")
  open_row(tab, "Desk lamp")
  enter(tab, "Name", "")
  tab.click("Close the editor")
  tab.press("ctrl+z")
  expect tab.value("Desk lamp ordered") == "20"
  tab.press("ctrl+shift+z")
  expect tab.value("Desk lamp ordered") == "30"
}

test "an item that's added after an Undo doesn't take over the editor" {
  tab = open_tab("/")
  tab.click("New product")
  enter(tab, "Product name", "Lantern")
  expect tab.is_visible(css(".editor"))
  tab.click("Undo")
  other = open_tab("/")
  other.click("New product")
  enter(other, "Product name", "Torch")
  expect tab.count(css(".product")) == 4 and not tab.is_visible(css(".editor"))
}

test "two tabs keep each other's edits, and Undo can't erase the other's" {
  (first, second) = (open_tab("/"), open_tab("/"))
  first.type("Desk lamp ordered", "20")
  enter(second, "Wall light ordered", "9")
  first.press("enter")
  wait(1s)
  for tab in [first, second] {
    expect tab.value("Desk lamp ordered") == "20" and tab.value("Wall light ordered") == "9"
  }

  expect second.is_disabled("Undo")
  first.click("Undo")
  expect first.value("Desk lamp ordered") == "12" and first.value("Wall light ordered") == "9"
}
