import test_tabs { BrowserTab, css, open_blank_tab }
import ../rules/item { max_count }
import ../rules/shops { four_orders, id_of, order_id, short_hotel }
import ../testing/large
import ../testing/opening { open_orders, open_with }
import ../testing/reading { card_total, four_lines, order_lines, shelves, wants }
import ../testing/steps { deliver, say_yes, send, start_sending }
import ../testing/stored { saved_text }

with test_tabs

fn refusal(tab: BrowserTab) -> List<Text> { tab.texts(css("dialog .alert p")) }

test "one lamp comes off its own shelf, and the order keeps its date" {
  tab = open_orders(short_hotel())
  send(tab, "Hotel", going: [("Lamp", "1"), ("Sconce", "0")])
  expect shelves(tab) == ["0", "3", "4", "20"]
  expect wants(tab) == ["Lamp × 5, Sconce × 2", "Lamp × 1"]
  expect tab.texts(css(".due"))[0] == "Due 10 March 2099" and card_total(tab, "Lamp") == "6"
}

test "three lamps leave the shortages as they were, and one Undo brings them back" {
  tab = open_orders(short_hotel())
  lines = order_lines(tab)
  expect lines[0] == "Hotel | Short | Lacks: Screw × 16, Shade × 3"
  send(tab, "Hotel", going: [("Lamp", "3"), ("Sconce", "0")])
  expect shelves(tab) == ["0", "0", "2", "16"] and wants(tab)[0] == "Lamp × 3, Sconce × 2"
  expect order_lines(tab) == lines
  tab.click("Shopping list")
  expect tab.texts(css(".part, .buy")) == ["Screw", "1 pack of 50", "Shade", "1 pack of 4"]
  tab.click("Undo")
  expect shelves(tab) == ["1", "3", "4", "20"] and wants(tab)[0] == "Lamp × 6, Sconce × 2"
  expect tab.is_disabled("Undo")
}

test "two products go at once, and that outlasts a reload" {
  tab = open_orders(short_hotel())
  send(tab, "Hotel", going: [("Lamp", "2"), ("Sconce", "2")])
  expect shelves(tab) == ["0", "0", "1", "16"] and wants(tab)[0] == "Lamp × 4"
  tab.reload()
  expect shelves(tab) == ["0", "0", "1", "16"] and wants(tab)[0] == "Lamp × 4"
}

test "six lamps are refused with what they lack, and five then go" {
  tab = open_orders(short_hotel())
  before = saved_text(tab)
  send(tab, "Hotel", going: [("Lamp", "6"), ("Sconce", "0")])
  expect refusal(tab)
    == ["There isn't the stock to make these, so nothing was sent.", "Lacks: Screw × 8, Shade × 1"]
  expect saved_text(tab) == before
  tab.type("Lamp going", "5")
  expect refusal(tab).is_empty()
  say_yes(tab)
  expect shelves(tab) == ["0", "0", "0", "0"] and wants(tab)[0] == "Lamp × 1, Sconce × 2"
}

test "a wrong number, none of anything and a cancel all change nothing" {
  set_time_limit(2m)
  tab = open_orders(short_hotel())
  before = saved_text(tab)
  start_sending(tab, "Hotel", going: [("Lamp", "0"), ("Sconce", "1")])
  for wrong in ["7", "-1", "1.5", "lots", "", "1000000000"] {
    tab.type("Lamp going", wrong)
    say_yes(tab)
    expect refusal(tab) == ["For Lamp, enter a whole number from 0 to 6."]
    expect tab.value("Lamp going") == wrong and not tab.screen().contains("isn't valid")
  }

  tab.type("Lamp going", "0")
  tab.type("Sconce going", "0")
  say_yes(tab)
  expect refusal(tab) == ["Enter at least 1 of something to send."]
  tab.type("Lamp going", "1")
  tab.click("Cancel")
  expect not tab.is_visible(css("dialog")) and saved_text(tab) == before and tab.is_disabled("Undo")
}

test "an order that goes in two sendings leaves the book, and takes what it would have whole" {
  tab = open_orders(short_hotel())
  deliver(tab, ["Shade", "Screw"])
  tab.click("Orders")
  send(tab, "Hotel", going: [("Lamp", "0"), ("Sconce", "2")])
  expect shelves(tab) == ["1", "1", "6", "70"]
  start_sending(tab, "Hotel")
  expect tab.value("Lamp going") == "6" and tab.count(css("dialog input")) == 1
  say_yes(tab)
  expect order_lines(tab) == ["Fair | Ready"] and shelves(tab) == ["0", "0", "1", "34"]
}

test "a later order can't send what an earlier one holds" {
  tab = open_orders(short_hotel())
  send(tab, "Fair", going: [("Lamp", "1")])
  expect refusal(tab) == [
    "There isn't the stock to make these, so nothing was sent. Earlier orders keep their shares.",
    "Lacks: Screw × 8, Shade × 1",
  ]
}

test "a refusal names an empty assembly too" {
  var shop = short_hotel()
  shop.take_out(id_of(shop, "Arm"), id_of(shop, "Screw"))
  tab = open_orders(shop)
  send(tab, "Hotel", going: [("Lamp", "3"), ("Sconce", "0")])
  expect refusal(tab)[1..] == ["Held up, since nothing is listed inside: Arm × 1"]
}

test "an order that isn't counted, or wants nothing, can't be sent" {
  var shop = short_hotel()
  shop.change_order(order_id(shop, "Fair"), :quantity(id_of(shop, "Lamp"), max_count))
  shop.change_order(shop.add_order("Inn"), :due(shops.day("2099-01-01")))
  tab = open_orders(shop)
  expect ["Inn", "Hotel", "Fair"].map(name => tab.is_enabled("Send {name}…"))
    == [false, true, false]
}

test "typing replaces a number, and Enter moves on until it reaches the yes" {
  tab = open_orders(short_hotel())
  start_sending(tab, "Hotel")
  for key in ["2", "escape"] { tab.press(key) }
  start_sending(tab, "Hotel")
  expect tab.value("Lamp going") == "0"
  for key in ["1", "enter", "2", "enter"] { tab.press(key) }
  expect tab.is_focused("Yes, it's sent") and wants(tab)[0] == "Lamp × 6, Sconce × 2"
  tab.press("enter")
  expect wants(tab)[0] == "Lamp × 5"
}

test "some of a ready order is sent by touch on a phone" {
  open_with(four_orders()).close()
  tab = open_blank_tab()
  tab.add_touch_screen()
  tab.resize(320, 600)
  tab.visit("/")
  tab.tap("Orders")
  tab.tap("Send Cafe…")
  box = tab.bounding_box(css("dialog"))
  expect box.x >= 0 and box.x + box.width <= 320 and not tab.overflows_horizontally(css("dialog"))
  tab.tap("Lamp going")
  tab.press("2")
  tab.tap("Yes, it's sent")
  expect wants(tab)[0] == "Lamp × 1" and shelves(tab) == ["0", "1", "3", "20"]
}

test "a refusal is in sight under twenty products on a phone" {
  set_time_limit(2m)
  tab = open_orders(large.catalog())
  tab.resize(360, 640)
  send(tab, "Order", going: [("Product 0", "1")])
  expect refusal(tab)[1..] == ["Lacks: Part 0 × 2, Part 1 × 1"]
  (box, room) = (tab.bounding_box(css("dialog .lacks")), tab.bounding_box(css("dialog")))
  expect box.y >= room.y and box.y + box.height <= room.y + room.height
}

test "a double click on the yes sends once, and doesn't answer the next question" {
  tab = open_orders(short_hotel())
  start_sending(tab, "Hotel", going: [("Lamp", "1"), ("Sconce", "0")])
  tab.double_click("Yes, it's sent")
  start_sending(tab, "Hotel")
  expect tab.is_visible(css("dialog")) and wants(tab)[0] == "Lamp × 5, Sconce × 2"
}

test "some of a long book's first order goes, and no order lacks more" {
  set_time_limit(2m)
  tab = open_orders(large.busy_catalog(100))
  lacks = tab.texts(css(".lacks"))
  send(tab, "Customer 0", going: [("Product 7", "1")])
  expect wants(tab)[0] == "Product 0 × 1, Product 14 × 1" and tab.texts(css(".lacks")) == lacks
}

test "an order is sent out of turn after a yes, and one Undo brings it back" {
  tab = open_orders(four_orders())
  start_sending(tab, "Hotel")
  tab.click("Cancel")
  expect order_lines(tab) == four_lines
  send(tab, "Hotel")
  expect shelves(tab) == ["1", "3", "2", "4"]
  expect order_lines(tab) == four_lines[..1] + four_lines[2..]
  expect tab.is_enabled("Send Cafe…") and tab.is_enabled("Send School…")
  tab.click("Undo")
  expect shelves(tab) == ["1", "3", "4", "20"] and order_lines(tab) == four_lines
}
