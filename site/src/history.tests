import test_tabs { css }
import ./rules/shops { hotel_then_fair }
import ./testing/opening { open_one_order, open_with }
import ./testing/reading { card_total, outline_rows, shelves }
import ./testing/steps { enter, open_row, set_first_order }

with test_tabs

test "a deleted assembly leaves every product, and Undo brings it back" {
  tab = open_one_order()
  before = outline_rows(tab)
  open_row(tab, "Swing arm × 2")
  tab.click("Delete everywhere")
  expect outline_rows(tab).size == before.size - 12 and not tab.is_visible(css(".editor"))
  tab.click("Undo")
  expect outline_rows(tab) == before and tab.is_disabled("Undo")
  tab.click("Redo")
  expect outline_rows(tab).size == before.size - 12
}

test "the keys undo and redo one edit at a time, and a refused edit isn't one" {
  tab = open_one_order()
  set_first_order(tab, "Desk lamp", "20")
  set_first_order(tab, "Desk lamp", "30")
  open_row(tab, "Desk lamp")
  enter(tab, "Name", "")
  tab.click("Close the editor")
  tab.press("ctrl+z")
  expect card_total(tab, "Desk lamp") == "20"
  tab.press("ctrl+shift+z")
  expect card_total(tab, "Desk lamp") == "30"
}

test "the last 200 edits can be undone, and a new edit ends Redo" {
  set_time_limit(5m)
  tab = open_with(hotel_then_fair())
  tab.click("Shelves")
  for _ in 0..201 { tab.click("Screw on the shelf, one more") }
  expect tab.value("Screw on the shelf") == "221"
  for _ in 0..200 { tab.click("Undo") }
  expect tab.value("Screw on the shelf") == "21" and tab.is_disabled("Undo")
  tab.click("Redo")
  expect tab.value("Screw on the shelf") == "22" and tab.is_enabled("Redo")
  tab.click("Shade on the shelf, one more")
  expect shelves(tab) == ["1", "3", "5", "22"] and tab.is_disabled("Redo")
}
