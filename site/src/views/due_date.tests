import json
import random
import test_tabs { BrowserTab, css, role }
import time { Date }
import ../rules/shops { four_orders, hotel_then_fair, order_id }
import ../testing/opening { open_orders }
import ../testing/reading { four_lines, order_lines }
import ../testing/steps { enter }
import ../testing/stored { saved_text }

with test_tabs

test "a date that's typed key by key is one edit, and a date can be cleared" {
  tab = open_orders(four_orders())
  tab.click("Edit Cafe")
  tab.focus("Due date")
  for digit in "02022098".chars { tab.press("{digit}") }
  tab.press("enter")
  expect tab.texts(css(".due"))[0] == "Due 2 February 2098"
  tab.click("Undo")
  expect tab.value("Due date") == "2099-03-01" and tab.is_disabled("Undo")
  enter(tab, "Due date", "")
  expect tab.texts(css(".order h3")) == ["Hotel", "School", "Fair", "Cafe"]
}

test "a date that's picked is saved at once" {
  tab = open_orders(four_orders())
  tab.click("Edit Cafe")

  // The browser's own calendar runs in real time, so this sends the events that a pick would.
  tab.type("Due date", "2099-03-02")
  for event in ["pointerdown", "change"] { tab.fire_event("Due date", event) }
  expect tab.texts(css(".due"))[0] == "Due 2 March 2099"
}

test "a date that's being typed outlasts a reload" {
  tab = open_orders(four_orders())
  tab.click("Edit Fair")
  tab.focus("Due date")
  for digit in "02022098".chars { tab.press("{digit}") }
  tab.reload()
  expect saved_text(tab).contains("2098-02-02")
}

test "half a date doesn't cost an order its turn" {
  tab = open_orders(four_orders())
  tab.click("Edit Cafe")
  tab.press_in("Due date", "backspace")
  tab.click("Name")
  expect order_lines(tab) == four_lines and tab.has_text(css(".toast"), "That isn't a date")
}

test "typing 30 February doesn't save the 3 February that it passed through" {
  tab = open_orders(four_orders())
  tab.click("Edit Cafe")
  tab.focus("Due date")
  for digit in "0230".chars { tab.press("{digit}") }
  if each(true, false) { tab.press("enter") }
  tab.click("Name")
  expect tab.texts(css(".due"))[0] == "Due 1 March 2099" and tab.is_disabled("Undo")
  expect tab.has_text(css(".toast"), "That isn't a date") and tab.value("Due date") == "2099-03-01"
}

fn edit_hotel() -> BrowserTab {
  tab = open_orders(hotel_then_fair())
  tab.click("Edit Hotel")
  tab
}

// Empties the month, the day and the year, and goes back to the month.
fn empty_the_date(tab: BrowserTab) {
  tab.focus("Due date")
  for key in ["backspace", "right", "backspace", "right", "backspace", "left", "left"] {
    tab.press(key)
  }
}

fn press_each(tab: BrowserTab, keys: Str) {
  for key in keys.chars { tab.press("{key}") }
}

type WayOut = enter | other_field | close | reload

fn leave(tab: BrowserTab, way: WayOut) {
  match way {
    :enter => tab.press("enter")
    :other_field => tab.click("Name")
    :close => tab.click("Close the editor")
    :reload => {
      tab.reload()
      tab.click("Orders")
    }
  }
}

test "a date that's emptied and then mistyped is refused, and the old one stays" {
  set_time_limit(2m)
  tab = edit_hotel()
  lines = order_lines(tab)
  expect lines[1] == "Fair | Short | Lacks: Screw × 8, Shade × 1"
  empty_the_date(tab)
  press_each(tab, each("02/30/2099", "04/15"))
  way = each(WayOut.all)
  leave(tab, way)
  expect tab.texts(css(".due")) == ["Due 10 March 2099", "Due 1 April 2099"]
  expect order_lines(tab) == lines and tab.is_disabled("Undo")
  expect way == :reload or tab.has_text(css(".toast"), "That isn't a date")
}

test "a date that's emptied and retyped is one edit, and one that's left empty is removed" {
  tab = edit_hotel()
  empty_the_date(tab)
  press_each(tab, "04/15/2099")
  tab.press("enter")
  expect order_lines(tab)[0] == "Fair | Ready"
  tab.click("Undo")
  expect tab.value("Due date") == "2099-03-10" and tab.is_disabled("Undo")
  empty_the_date(tab)
  tab.press("enter")
  expect tab.texts(css(".order h3, .due")) == ["Fair", "Due 1 April 2099", "Hotel", "No due date"]
  expect tab.count(css(".toast")) == 0 and tab.count(role(:alert)) == 0
}

// What may be typed in each part of the field.
table MonthEntry | keys: Str {
  april          | "04"
  february       | "02"
  blank          | ""
}

table DayEntry | keys: Str {
  fifteenth    | "15"
  thirtieth    | "30"
  blank        | ""
}

table YearEntry | keys: Str {
  whole         | "2098"
  two_digits    | "98"
  three_digits  | "209"
  blank         | ""
}

test "a due date changes just if the field is left with a whole, real date, or wholly empty" {
  set_time_limit(2m)
  (month, day, year) = (each(MonthEntry.all), each(DayEntry.all), each(YearEntry.all))

  // Every entry is tried. Trying each in every setting would take many minutes, so that's drawn.
  var dice = random.new(u64(Int(month) * 100 + Int(day) * 10 + Int(year)))
  (was_dated, is_emptied_first) = (dice.below(3) > 0, dice.below(2) == 0)
  way = WayOut.all[dice.below(WayOut.all.size)]
  var shop = hotel_then_fair()
  hotel = order_id(shop, "Hotel")
  if not was_dated { shop.change_order(hotel, :due(none)) }
  tab = open_orders(shop)
  tab.click("Edit Hotel")
  if is_emptied_first { empty_the_date(tab) } else { tab.focus("Due date") }
  for keys in [month.keys, day.keys] {
    if keys.is_empty() {
      for key in ["backspace", "right"] { tab.press(key) }
    }

    press_each(tab, keys)
  }

  if year == :blank { tab.press("backspace") } else { press_each(tab, year.keys) }
  leave(tab, way)

  typed = Date.parse("{year.keys}-{month.keys}-{day.keys}")
  is_refused = typed is none and (month, day, year) != (:blank, :blank, :blank)
  if not is_refused { shop.change_order(hotel, :due(typed)) }
  expect saved_text(tab).contains(json.encode(shop))
  if way == :reload { return }
  expect tab.texts(css(".toast")).any(it => it.contains("That isn't a date")) == is_refused
  if way == :close { tab.click("Edit Hotel") }
  expect Date.parse(tab.value("Due date")) == shop.find_order(hotel)?.due
  expect tab.count(css("input[type=date]:invalid")) == 0
}

test "a lone 0, or a short year, isn't taken for a date or for an empty field" {
  tab = edit_hotel()
  empty_the_date(tab)
  press_each(tab, each("0", "04/15/99"))
  tab.press("enter")
  expect tab.value("Due date") == "2099-03-10" and tab.is_disabled("Undo")
  expect tab.has_text(css(".toast"), "That isn't a date") and tab.count(css(":invalid")) == 0
}

test "a reload doesn't save a date that the typing passed through" {
  tab = edit_hotel()
  before = saved_text(tab)
  tab.focus("Due date")
  press_each(tab, each("043098", "0230"))
  tab.reload()
  expect saved_text(tab) == before
}
