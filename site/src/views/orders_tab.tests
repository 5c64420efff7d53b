import test_tabs { BrowserTab, css, open_blank_tab, open_tab, wait }
import time
import ../rules/shops { four_orders, id_of, order_id }
import ../rules/workshop { Workshop }
import ../testing/opening { open_orders, open_with }
import ../testing/reading { four_lines, order_lines, shelves, wants }
import ../testing/steps { enter, say_yes, send, start_sending }
import ../testing/stored { save_elsewhere, saved_text }

with test_tabs

test "the orders are listed in turn, and each is ready or says what it lacks" {
  tab = open_orders(four_orders())
  expect order_lines(tab) == four_lines
  expect wants(tab) == ["Lamp × 3", "Lamp × 2", "Lamp × 1", "Lamp × 1"]
  expect tab.texts(css(".due"))
    == ["Due 1 March 2099", "Due 10 March 2099", "Due 10 March 2099", "No due date"]
}

test "an order names the empty assembly that holds it up, or says that it wants nothing" {
  var shop = four_orders()
  shop.take_out(id_of(shop, "Arm"), id_of(shop, "Screw"))
  _ = shop.add_order("Inn")
  held_up = "Held up, since nothing is listed inside"
  expect order_lines(open_orders(shop)) == [
    "Cafe | Short | {held_up}: Arm × 1",
    "Hotel | Short | {held_up}: Arm × 4",
    "School | Short | Lacks: Shade × 1 | {held_up}: Arm × 2",
    "Fair | Short | Lacks: Shade × 1 | {held_up}: Arm × 2",
    "Inn | Wants nothing",
  ]
}

test "the example has three customers, of whom one is ready" {
  tab = open_tab("/")
  tab.click("Orders")
  expect tab.texts(css(".on-order")) == ["12 on order", "6 on order", "5 on order"]
  expect order_lines(tab) == [
    "Harbor Cafe | Ready",
    "Station Hotel | Short | Lacks: "
      + "Brass tube × 135 cm, Cast iron base × 2, Enamel shade × 6, "
      + "M4 screw × 5, Tension spring × 26",
    "Corner Gallery | Short | Lacks: Bulb holder × 2, Enamel shade × 12, M4 screw × 24",
  ]
}

test "an empty book says so" {
  expect open_orders(Workshop()).has_text(css(".orders"), "There are no orders.")
}

test "an order is late by the owner's own calendar, which an open page follows" {
  // These zones are 24 hours apart, so one of them is never on the same day as UTC.
  var shop = four_orders()
  shop.change_order(order_id(shop, "Cafe"), :due(time.date(Clock.now() - 10h)))
  open_with(shop).close()
  (zone, line) =
    each(("Pacific/Honolulu", "Cafe | Ready"), ("Pacific/Kiritimati", "Cafe | Late Ready"))
  tab = open_blank_tab()
  tab.set_time_zone(zone)
  tab.visit("/")
  tab.click("Orders")
  expect order_lines(tab)[0] == line
  if zone == "Pacific/Honolulu" { wait(24h) }
  expect order_lines(tab)[0] == "Cafe | Late Ready"
}

test "an order is sent out of turn after a yes, and one Undo brings it back" {
  tab = open_orders(four_orders())
  start_sending(tab, "Hotel")
  tab.click("Cancel")
  expect order_lines(tab) == four_lines
  send(tab, "Hotel")
  expect shelves(tab) == ["1", "3", "2", "4"]
  expect order_lines(tab) == four_lines[..1] + four_lines[2..]
  expect tab.is_enabled("Send Cafe…") and tab.is_enabled("Send School…")
  tab.click("Undo")
  expect shelves(tab) == ["1", "3", "4", "20"] and order_lines(tab) == four_lines
}

fn two_tabs() -> (BrowserTab, BrowserTab) {
  (first, second) = (open_orders(four_orders()), open_tab("/"))
  second.click("Orders")
  (first, second)
}

test "an order that two tabs both mark as sent comes off the shelves once" {
  (first, second) = two_tabs()
  for tab in [first, second] { start_sending(tab, "Cafe") }
  for tab in [first, second] { say_yes(tab) }
  for tab in [first, second] { expect shelves(tab) == ["0", "0", "2", "16"] }
}

test "an order isn't sent if another tab has made it too large meanwhile" {
  (first, second) = two_tabs()
  start_sending(first, "Cafe")
  second.click("Edit Cafe")
  enter(second, "Lamp ordered", "6")
  say_yes(first)
  expect first.has_text(css(".toast"), "Another tab has changed the workshop")
  expect wants(first)[0] == "Lamp × 6" and shelves(first) == ["1", "3", "4", "20"]
}

test "a yes to one order doesn't send the next, which another tab has entered meanwhile" {
  (first, second) = two_tabs()
  second.click("Edit School")
  enter(second, "Due date", "2020-01-01")
  for tab in [first, second] { start_sending(tab, "School") }
  say_yes(second)

  // The new order gets the sent one's id, and is ready too.
  second.click("New order")
  enter(second, "Order name", "Inn")
  enter(second, "Due date", "2020-01-01")
  enter(second, "Lamp ordered", "1")
  say_yes(first)
  expect order_lines(first)[0] == "Inn | Late Ready"
  expect first.has_text(css(".toast"), "Another tab has changed the workshop")
}

test "an order is only sent from the workshop that the owner was looking at" {
  set_time_limit(2m)
  (was, now) = each(("[[1,3]]", "[[1,2]]"), (`"stock":20`, `"stock":56`), ("[[4,4]]", "[[4,3]]"))
  tab = open_orders(four_orders())
  start_sending(tab, "Hotel")

  // The question hides even a change that's heard.
  save_elsewhere(tab, was, now, is_heard: each(true, false))
  before = saved_text(tab)
  say_yes(tab)
  expect saved_text(tab) == before
  expect tab.has_text(css(".toast"), "Another tab has changed the workshop")
}
