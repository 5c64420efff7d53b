import test_tabs { BrowserTab, css, open_tab }
import ./testing/large
import ./testing/opening { open_with }
import ./testing/reading { order_lines, outline_rows, shelves, shopping_rows, summary_lines }
import ./testing/steps { deliver, edit_first_order, enter, new_product, send }

with test_tabs

fn fill_in_part(tab: BrowserTab, stock: Str, pack_size: Str, price: Str) {
  tab.type("Stock", stock)
  tab.type("Pack size", pack_size)
  tab.type("Pack price", price)
  tab.click("Close the editor")
}

test "README.md's example runs as shown" {
  set_time_limit(2m)
  tab = open_tab("/")
  tab.resize(1366, 900)
  tab.click("Start my own")
  new_product(tab, "Lamp")
  enter(tab, "What to add", "Shade")
  tab.type("How many to add", "2")
  tab.type("What to add", "Arm")
  tab.click(css(".choice", text: "New assembly “Arm”"))
  tab.click(css(".contents .item-link", text: "Arm"))
  tab.type("Stock", "3")
  tab.type("How many to add", "4")
  enter(tab, "What to add", "Screw")
  tab.click(css(".contents .item-link", text: "Screw"))
  fill_in_part(tab, "20", "50", "4.90")
  tab.click("Shelves")
  tab.click("Shade")
  fill_in_part(tab, "5", "4", "10")
  expect tab.texts(css(".buildable, .first-out"))
    == ["4 can be built today", "Runs out first: Screw (8 short for the next)"]

  for button in ["Orders", "New order"] { tab.click(button) }
  enter(tab, "Order name", "Hotel")
  tab.type("Lamp ordered", "6")
  tab.click("Close the editor")
  expect order_lines(tab) == ["Hotel | Short | Lacks: Screw × 16, Shade × 1"]
  tab.click("Outline")
  expect outline_rows(tab)[2..] == ["Arm × 2 | 12 | 3 | build 9", "Screw × 4 | 36 | 20 | buy 16"]
  expect shopping_rows(tab) == [
    "Screw | 1 pack of 50 |  | 36 | 20 | 16 | 34 | 4.90",
    "Shade | 1 pack of 4 |  | 6 | 5 | 1 | 3 | 10.00",
  ]
  expect tab.texts(css(".total")) == ["Total 14.90"]

  deliver(tab, ["Screw", "Shade"])
  tab.click("Orders")
  expect order_lines(tab) == ["Hotel | Ready"]
  send(tab, "Hotel")
  expect order_lines(tab).is_empty() and shelves(tab) == ["0", "0", "3", "34"]
}

test "no list is wider than the screen, with or without the editor" {
  set_time_limit(2m)
  tab = open_tab("/")
  for width in [360, 1000, 1360] {
    tab.resize(width, 800)
    if width == 1000 { tab.click(css(".product .item-link", text: "Desk lamp")) }
    for list in ["Outline", "Orders", "Shelves", "Shopping list"] {
      tab.click(list)
      expect not tab.overflows_horizontally(css("html"))
      room = tab.bounding_box(css(".lists")).width
      expect tab.bounding_box(css(".lists :is(table, ol, [role=tree])")).width <= room
    }
  }
}

test "a workshop of 500 items is counted" {
  set_time_limit(2m)
  tab = open_with(large.catalog())

  // Product 1 takes 2 each of parts 20 to 24, and 4 each of parts 25 to 44.
  expect tab.texts(css(".buildable strong"))[1] == "6"
  expect tab.texts(css(".first-out"))[1] == "Runs out first: Part 25, Part 26, Part 27"

  // A long outline only draws the rows that are near the screen.
  tab.resize(1360, 1600)
  edit_first_order(tab)
  tab.click("Product 0 ordered, one more")
  expect outline_rows(tab)[2] == "Part 0 × 2 | 22 | 0 | buy 22"
}

test "a long book is cut off in the outline, and its last order is still counted" {
  set_time_limit(2m)
  tab = open_with(large.busy_catalog(100))
  expect tab.has_text(css(".outline"), "Only the first 5,000 rows are shown.")
  tab.click("Orders")
  expect tab.count(css(".order")) == 101

  // Part 0 goes twice into assemblies 0 and 79, and ten of each product take 30 of those.
  expect tab.has_text(css(".order:last-child .lacks"), "Lacks: Part 0 × 60,")
}

test "an outline of millions of rows is cut off, and its shopping list is still exact" {
  set_time_limit(2m)
  tab = open_with(large.doubling())
  expect tab.has_text(css(".outline"), "Only the first 5,000 rows are shown.")
  expect summary_lines(tab) == ["Bolt 33,554,432"]
  tab.click("Orders")
  expect tab.texts(css(".lacks")) == ["Lacks: Bolt × 33,554,432"]
  tab.click("Shelves")
  tab.click("Bolt")
  expect tab.has_text(css(".editor"), "Branches past the end of the outline aren't listed.")
}

test "random clicking and typing never breaks the page" {
  set_time_limit(5m)
  open_tab("/").run_random_steps(150)
}
