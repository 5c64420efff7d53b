import test_tabs { css, open_tab }
import ../rules/shops { hotel_then_fair }
import ../testing/opening { open_one_order, open_with }
import ../testing/reading { card_total, outline_rows, summary_lines }
import ../testing/steps { enter, open_row, press_here, set_first_order }
import ../testing/stored { saved_text }

with test_tabs

test "an item's stock is traced to each branch that's promised some" {
  tab = open_one_order()
  open_row(tab, "M4 screw × 4")
  expect tab.texts(css(".parents li")) == ["Lamp head", "Pivot joint", "Wall light"]
  expect tab.value("Stock") == "64"
  expect tab.texts(css(".shares li")) == [
    "Order › Desk lamp › Lamp head gets 12 of 12",
    "Order › Desk lamp › Swing arm › Pivot joint gets 9 of 9",
    "Order › Wall light › Lamp head gets 12 of 12",
    "Order › Wall light › Swing arm › Pivot joint gets 6 of 6",
    "Order › Wall light gets 24 of 24",
    "Order › Triple pendant › Lamp head gets 1 of 30",
  ]
}

test "a new pack size or price reaches the shopping list, even if Enter isn't pressed" {
  tab = open_one_order()
  open_row(tab, "Cast iron base × 1")
  enter(tab, "Stock", "3")
  tab.type("Pack size", "6")
  tab.type("Pack price", "60.5")
  tab.click("Close the editor")
  expect summary_lines(tab)[4] == "Cast iron base 2 packs of 6"
  expect tab.texts(css(".total")) == ["Total 407.40"]
}

test "the total says when a part has no price" {
  tab = open_one_order()
  open_row(tab, "Cast iron base × 1")
  enter(tab, "Pack price", "")
  enter(tab, "Supplier", "")
  tab.click("Shopping list")
  expect tab.texts(css(".total")) == ["Total 286.40 plus 1 with no price"]
  expect tab.texts(css(".subtotal")) == ["no price", "17.50", "24.10", "244.80"]
}

test "what's half entered for one item doesn't land on the next" {
  tab = open_one_order()
  open_row(tab, "Cast iron base × 1")
  tab.type("Stock", "9")
  open_row(tab, "Wall plate × 1")
  expect tab.value("Stock") == "10"
  expect outline_rows(tab).has("Cast iron base × 1 | 10 | 9 | buy 1")
}

test "a refused change is explained, and the field goes back" {
  tab = open_one_order()
  open_row(tab, "Lamp head × 3")
  enter(tab, "Name", "plug")
  expect tab.is_visible("Something else already has that name.")
  tab.type("Kind", "Part")
  expect tab.value("Name") == "Lamp head" and tab.value("Kind") == "assembly"
  enter(tab, "Name", "Hood")
  expect outline_rows(tab).count(row => row.starts_with("Hood ×")) == 3
}

test "on a phone the editor is a sheet, and a tap outside keeps what was typed" {
  tab = open_tab("/")
  tab.resize(390, 800)
  tab.click(css(".product .item-link", text: "Desk lamp"))
  expect tab.is_visible(css("dialog .editor"))
  tab.type("Stock", "7")
  tab.point_at(css("dialog"), 20.0, -20.0)
  press_here(tab)
  expect not tab.is_visible(css(".editor"))
  expect tab.texts(css(".finished"))[0] == "7 already built"
}

test "a part's unit shows wherever it's counted" {
  tab = open_one_order()
  open_row(tab, "Cast iron base × 1")
  enter(tab, "Counted in", "kg")
  expect outline_rows(tab).has("Cast iron base × 1 kg | 10 | 8 | buy 2 kg")
}

test "an assembly has its own buildable number, and can be sold as a spare" {
  tab = open_one_order()
  open_row(tab, "Swing arm × 2")
  expect tab.texts(css(".editor .buildable strong")) == ["8"]
  tab.type("Kind", "Product")
  set_first_order(tab, "Swing arm", "3")
  tab.click(css(".product .item-link", text: "Swing arm"))
  expect tab.texts(css(".shares li"))
    == ["Order gets 3 of 3", "Order › Desk lamp gets 2 of 20", "Order › Wall light gets 0 of 6"]
}

test "turning a tablet keeps what's being typed" {
  tab = open_one_order()
  tab.resize(1024, 768)
  open_row(tab, "Cast iron base × 1")
  tab.type("Stock", "77")
  tab.resize(768, 1024)
  expect tab.is_visible(css("dialog .editor")) and tab.value("Stock") == "77"
}

type Interruption = turn | reload | hide | close

test "what's typed is saved, however the typing is cut short" {
  set_time_limit(2m)
  (width, height) = each((1024, 768), (768, 1024))
  tab = open_tab("/")
  tab.resize(width, height)
  tab.click(css(".product .item-link", text: "Desk lamp"))
  tab.type("Stock", "77")
  match each(Interruption.all) {
    :turn => tab.resize(height, width)
    :reload => tab.reload()
    :hide => tab.hide()
    :close => tab.close()
  }

  expect open_tab("/").texts(css(".finished"))[0] == "77 already built"
}

test "arrowing through the kinds doesn't erase a product's order in silence" {
  tab = open_one_order()
  open_row(tab, "Desk lamp")
  for key in ["down", "up"] { tab.press_in("Kind", key) }
  expect tab.texts(css(".toast"))
    == ["Desk lamp is no longer a product, so it's off 1 order. Undo brings it back. ×"]
  for _ in 0..2 { tab.click("Undo") }
  expect card_total(tab, "Desk lamp") == "12"
}

test "the editor's fields warn just when they change the order" {
  set_time_limit(2m)
  (field, text) = each(("Kind", "Assembly"), ("Kind", "Part"), ("Name", "Lamp"), ("Stock", "3"))
  ordered = each("0", "7")
  tab = open_one_order()
  set_first_order(tab, "Desk lamp", ordered)
  open_row(tab, "Desk lamp")
  tab.type(field, text)
  tab.press("tab")
  is_cleared = ordered != "0" and not saved_text(tab).contains("[16,{ordered}]")
  expect tab.texts(css(".toast")).any(toast => toast.contains("off 1 order")) == is_cleared
}

test "an item's stock is traced to each order in turn" {
  tab = open_tab("/")
  tab.click("Shelves")
  tab.click("Cast iron base")
  expect tab.texts(css(".shares li"))
    == ["Harbor Cafe › Desk lamp gets 5 of 5", "Station Hotel › Desk lamp gets 3 of 5"]
}

test "on a phone, Escape closes the editor and drops what was being typed" {
  tab = open_with(hotel_then_fair())
  tab.resize(390, 844)
  tab.click(css(".product .item-link", text: "Lamp"))
  tab.type("Stock", "9")
  tab.press("escape")
  expect not tab.is_visible(css(".editor"))
  expect tab.texts(css(".finished"))[0] == "1 already built" and tab.is_disabled("Undo")
}
