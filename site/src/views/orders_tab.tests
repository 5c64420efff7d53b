import test_tabs { BrowserTab, css, open_blank_tab, wait }
import time
import ../large
import ../reading { order_lines }
import ../rules/shops { four_orders, id_of, order_id }
import ../rules/workshop { Workshop }

with test_tabs

pub fn open_orders(shop: Workshop) -> BrowserTab {
  tab = large.open_with(shop)
  tab.click("Orders")
  tab
}

pub const four_lines: List<Text> = [
  "Cafe | Ready",
  "Hotel | Ready",
  "School | Short | Lacks: Screw × 8, Shade × 1",
  "Fair | Short | Lacks: Screw × 8, Shade × 1",
]

test "the orders are listed in turn, and each is ready or says what it lacks" {
  tab = open_orders(four_orders())
  expect order_lines(tab) == four_lines
  expect tab.texts(css(".wants")) == ["Lamp × 3", "Lamp × 2", "Lamp × 1", "Lamp × 1"]
  expect tab.texts(css(".due"))
    == ["Due 1 March 2099", "Due 10 March 2099", "Due 10 March 2099", "No due date"]
}

test "an order names the empty assembly that holds it up, or says that it wants nothing" {
  var shop = four_orders()
  shop.take_out(id_of(shop, "Arm"), id_of(shop, "Screw"))
  _ = shop.add_order("Inn")
  held_up = "Held up, since nothing is listed inside"
  expect order_lines(open_orders(shop)) == [
    "Cafe | Short | {held_up}: Arm × 1",
    "Hotel | Short | {held_up}: Arm × 4",
    "School | Short | Lacks: Shade × 1 | {held_up}: Arm × 2",
    "Fair | Short | Lacks: Shade × 1 | {held_up}: Arm × 2",
    "Inn | Wants nothing",
  ]
}

test "an empty book says so" {
  expect open_orders(Workshop()).has_text(css(".orders"), "There are no orders.")
}

test "an order is late by the owner's own calendar, which an open page follows" {
  // These zones are 24 hours apart, so one of them is never on the same day as UTC.
  var shop = four_orders()
  shop.change_order(order_id(shop, "Cafe"), :due(time.date(Clock.now() - 10h)))
  large.open_with(shop).close()
  (zone, line) =
    each(("Pacific/Honolulu", "Cafe | Ready"), ("Pacific/Kiritimati", "Cafe | Late Ready"))
  tab = open_blank_tab()
  tab.set_time_zone(zone)
  tab.visit("/")
  tab.click("Orders")
  expect order_lines(tab)[0] == line
  if zone == "Pacific/Honolulu" { wait(24h) }
  expect order_lines(tab)[0] == "Cafe | Late Ready"
}
