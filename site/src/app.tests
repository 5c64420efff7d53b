import test_tabs { css, open_tab }
import ./testing/large
import ./testing/opening { open_with }
import ./testing/reading { outline_rows, summary_lines }
import ./testing/steps { edit_first_order }

with test_tabs

test "no list is wider than the screen, with or without the editor" {
  set_time_limit(2m)
  tab = open_tab("/")
  for width in [360, 1000, 1360] {
    tab.resize(width, 800)
    if width == 1000 { tab.click(css(".product .item-link", text: "Desk lamp")) }
    for list in ["Outline", "Orders", "Shelves", "Shopping list"] {
      tab.click(list)
      expect not tab.overflows_horizontally(css("html"))
      room = tab.bounding_box(css(".lists")).width
      expect tab.bounding_box(css(".lists :is(table, ol, [role=tree])")).width <= room
    }
  }
}

test "a workshop of 500 items is counted" {
  set_time_limit(2m)
  tab = open_with(large.catalog())

  // Product 1 takes 2 each of parts 20 to 24, and 4 each of parts 25 to 44.
  expect tab.texts(css(".buildable strong"))[1] == "6"
  expect tab.texts(css(".first-out"))[1] == "Runs out first: Part 25, Part 26, Part 27"

  // A long outline only draws the rows that are near the screen.
  tab.resize(1360, 1600)
  edit_first_order(tab)
  tab.click("Product 0 ordered, one more")
  expect outline_rows(tab)[2] == "Part 0 × 2 | 22 | 0 | buy 22"
}

test "a long book is cut off in the outline, and its last order is still counted" {
  set_time_limit(2m)
  tab = open_with(large.busy_catalog(100))
  expect tab.has_text(css(".outline"), "Only the first 5,000 rows are shown.")
  tab.click("Orders")
  expect tab.count(css(".order")) == 101

  // Part 0 goes twice into assemblies 0 and 79, and ten of each product take 30 of those.
  expect tab.has_text(css(".order:last-child .lacks"), "Lacks: Part 0 × 60,")
}

test "an outline of millions of rows is cut off, and its shopping list is still exact" {
  set_time_limit(2m)
  tab = open_with(large.doubling())
  expect tab.has_text(css(".outline"), "Only the first 5,000 rows are shown.")
  expect summary_lines(tab) == ["Bolt 33,554,432"]
  tab.click("Orders")
  expect tab.texts(css(".lacks")) == ["Lacks: Bolt × 33,554,432"]
  tab.click("Shelves")
  tab.click("Bolt")
  expect tab.has_text(css(".editor"), "Branches past the end of the outline aren't listed.")
}

test "random clicking and typing never breaks the page" {
  set_time_limit(5m)
  open_tab("/").run_random_steps(150)
}
