import test_tabs { css, open_tab, role, wait }
import ./testing/large
import ./testing/opening { open_one_order, open_with }
import ./testing/reading { card_total, outline_rows, summary_lines }
import ./testing/steps { deliver, edit_first_order, enter, new_product, open_row, set_first_order }
import ./testing/stored { save_elsewhere, saved_text }

with test_tabs

test "a deleted assembly leaves every product, and Undo brings it back" {
  tab = open_one_order()
  before = outline_rows(tab)
  open_row(tab, "Swing arm × 2")
  tab.click("Delete everywhere")
  expect outline_rows(tab).size == before.size - 12 and not tab.is_visible(css(".editor"))
  tab.click("Undo")
  expect outline_rows(tab) == before and tab.is_disabled("Undo")
  tab.click("Redo")
  expect outline_rows(tab).size == before.size - 12
}

test "the keys undo and redo one edit at a time, and a refused edit isn't one" {
  tab = open_one_order()
  set_first_order(tab, "Desk lamp", "20")
  set_first_order(tab, "Desk lamp", "30")
  open_row(tab, "Desk lamp")
  enter(tab, "Name", "")
  tab.click("Close the editor")
  tab.press("ctrl+z")
  expect card_total(tab, "Desk lamp") == "20"
  tab.press("ctrl+shift+z")
  expect card_total(tab, "Desk lamp") == "30"
}

test "an item that's added after an Undo doesn't take over the editor" {
  tab = open_tab("/")
  new_product(tab, "Lantern")
  expect tab.is_visible(css(".editor"))
  tab.click("Undo")
  other = open_tab("/")
  new_product(other, "Torch")
  expect tab.count(css(".product")) == 4 and not tab.is_visible(css(".editor"))
}

test "two tabs keep each other's edits, and Undo can't erase the other's" {
  (first, second) = (open_one_order(), open_tab("/"))
  edit_first_order(first)
  first.type("Desk lamp ordered", "20")
  set_first_order(second, "Wall light", "9")
  first.press("enter")
  wait(1s)
  for tab in [first, second] {
    expect card_total(tab, "Desk lamp") == "20" and card_total(tab, "Wall light") == "9"
  }

  expect second.is_disabled("Undo")
  first.click("Undo")
  expect card_total(first, "Desk lamp") == "12" and card_total(first, "Wall light") == "9"
}

test "no list is wider than the screen, with or without the editor" {
  set_time_limit(2m)
  tab = open_tab("/")
  for width in [360, 1000, 1360] {
    tab.resize(width, 800)
    if width == 1000 { tab.click(css(".product .item-link", text: "Desk lamp")) }
    for list in ["Outline", "Orders", "Shelves", "Shopping list"] {
      tab.click(list)
      expect not tab.overflows_horizontally(css("html"))
      room = tab.bounding_box(css(".lists")).width
      expect tab.bounding_box(css(".lists :is(table, ol, [role=tree])")).width <= room
    }
  }
}

test "a workshop of 500 items is counted" {
  set_time_limit(2m)
  tab = open_with(large.catalog())

  // Product 1 takes 2 each of parts 20 to 24, and 4 each of parts 25 to 44.
  expect tab.texts(css(".buildable strong"))[1] == "6"
  expect tab.texts(css(".first-out"))[1] == "Runs out first: Part 25, Part 26, Part 27"

  // A long outline only draws the rows that are near the screen.
  tab.resize(1360, 1600)
  edit_first_order(tab)
  tab.click("Product 0 ordered, one more")
  expect outline_rows(tab)[2] == "Part 0 × 2 | 22 | 0 | buy 22"
}

test "a long book is cut off in the outline, and its last order is still counted" {
  set_time_limit(2m)
  tab = open_with(large.busy_catalog(100))
  expect tab.has_text(css(".outline"), "Only the first 5,000 rows are shown.")
  tab.click("Orders")
  expect tab.count(css(".order")) == 101

  // Part 0 goes twice into assemblies 0 and 79, and ten of each product take 30 of those.
  expect tab.has_text(css(".order:last-child .lacks"), "Lacks: Part 0 × 60,")
}

test "an outline of millions of rows is cut off, and its shopping list is still exact" {
  set_time_limit(2m)
  tab = open_with(large.doubling())
  expect tab.has_text(css(".outline"), "Only the first 5,000 rows are shown.")
  expect summary_lines(tab) == ["Bolt 33,554,432"]
  tab.click("Orders")
  expect tab.texts(css(".lacks")) == ["Lacks: Bolt × 33,554,432"]
  tab.click("Shelves")
  tab.click("Bolt")
  expect tab.has_text(css(".editor"), "Branches past the end of the outline aren't listed.")
}

test "random clicking and typing never breaks the page" {
  set_time_limit(5m)
  open_tab("/").run_random_steps(150)
}

test "the owner is told when the browser has no room to save" {
  tab = open_one_order()
  tab.set_storage_full(true)
  set_first_order(tab, "Desk lamp", "20")
  expect tab.has_text(role(:alert), "Your changes couldn't be saved on this device.")
  expect outline_rows(tab)[0] == "Desk lamp | 20 | 2 | build 18"
}

test "Undo keeps another tab's work that this one hasn't heard of" {
  tab = open_one_order()
  set_first_order(tab, "Desk lamp", "20")
  save_elsewhere(tab, "Wall light", "Sconce", is_heard: false)
  tab.click("Undo")
  expect tab.texts(css(".product h3")) == ["Desk lamp", "Sconce", "Triple pendant"]
  expect tab.is_disabled("Undo") and tab.is_disabled("Redo")
}

test "no button saves over work that this tab hasn't heard of" {
  set_time_limit(2m)
  tab = open_one_order()
  for number in ["20", "21"] { set_first_order(tab, "Desk lamp", number) }
  tab.click("Undo")
  open_row(tab, "Swing arm × 2")
  save_elsewhere(tab, "Wall light", "Sconce", is_heard: false)
  tab.click(
    each(
      "Undo",
      "Redo",
      "Keep this one",
      "Start my own",
      "Stock, one more",
      "Take out Brass tube",
      "Delete everywhere",
    )
  )
  expect saved_text(tab).contains("Sconce")
}

test "edits that there's no room to save can still be undone one at a time, and added to" {
  tab = open_one_order()
  if each(true, false) { set_first_order(tab, "Desk lamp", "19") }
  tab.set_storage_full(true)
  for number in ["20", "21"] { set_first_order(tab, "Desk lamp", number) }
  tab.click("Undo")
  expect card_total(tab, "Desk lamp") == "20"
  tab.click("Start my own")
  tab.click("Cancel")
  deliver(tab, ["Tension spring"])
  expect card_total(tab, "Desk lamp") == "20" and not tab.texts(css(".part")).has("Tension spring")
}
