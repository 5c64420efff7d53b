import test_tabs { css, open_blank_tab, open_tab, wait }
import time
import ../rules/shops { four_orders, id_of, order_id }
import ../rules/workshop { Workshop }
import ../testing/opening { open_orders, open_with }
import ../testing/reading { four_lines, order_lines, wants }

with test_tabs

test "the orders are listed in turn, and each is ready or says what it lacks" {
  tab = open_orders(four_orders())
  expect order_lines(tab) == four_lines
  expect wants(tab) == ["Lamp × 3", "Lamp × 2", "Lamp × 1", "Lamp × 1"]
  expect tab.texts(css(".due"))
    == ["Due 1 March 2099", "Due 10 March 2099", "Due 10 March 2099", "No due date"]
}

test "an order names the empty assembly that holds it up, or says that it wants nothing" {
  var shop = four_orders()
  shop.take_out(id_of(shop, "Arm"), id_of(shop, "Screw"))
  _ = shop.add_order("Inn")
  held_up = "Held up, since nothing is listed inside"
  expect order_lines(open_orders(shop)) == [
    "Cafe | Short | {held_up}: Arm × 1",
    "Hotel | Short | {held_up}: Arm × 4",
    "School | Short | Lacks: Shade × 1 | {held_up}: Arm × 2",
    "Fair | Short | Lacks: Shade × 1 | {held_up}: Arm × 2",
    "Inn | Wants nothing",
  ]
}

test "the example has three customers, of whom one is ready" {
  tab = open_tab("/")
  tab.click("Orders")
  expect tab.texts(css(".on-order")) == ["12 on order", "6 on order", "5 on order"]
  expect order_lines(tab) == [
    "Harbor Cafe | Ready",
    "Station Hotel | Short | Lacks: "
      + "Brass tube × 135 cm, Cast iron base × 2, Enamel shade × 6, "
      + "M4 screw × 5, Tension spring × 26",
    "Corner Gallery | Short | Lacks: Bulb holder × 2, Enamel shade × 12, M4 screw × 24",
  ]
}

test "an empty book says so" {
  expect open_orders(Workshop()).has_text(css(".orders"), "There are no orders.")
}

test "an order is late by the owner's own calendar, which an open page follows" {
  // These zones are 24 hours apart, so one of them is never on the same day as UTC.
  var shop = four_orders()
  shop.change_order(order_id(shop, "Cafe"), :due(time.date(Clock.now() - 10h)))
  open_with(shop).close()
  (zone, line) =
    each(("Pacific/Honolulu", "Cafe | Ready"), ("Pacific/Kiritimati", "Cafe | Late Ready"))
  tab = open_blank_tab()
  tab.set_time_zone(zone)
  tab.visit("/")
  tab.click("Orders")
  expect order_lines(tab)[0] == line
  if zone == "Pacific/Honolulu" { wait(24h) }
  expect order_lines(tab)[0] == "Cafe | Late Ready"
}
