// One workshop that's open in two windows. test/two_windows.py does the same in real time.
import test_tabs { BrowserTab, css, open_tab, wait }
import ./rules/shops { four_orders, short_hotel }
import ./rules/workshop { Workshop }
import ./testing/opening { open_desk_lamps, open_one_order, open_orders, open_shelves }
import ./testing/reading { card_total, order_lines, shelves, tells_of_loss, wants }
import ./testing/steps {
  edit_first_order, enter, new_product, open_row, pick_from_menu, say_yes, send, set_first_order,
  start_sending,
}
import ./testing/stored { save_elsewhere, saved_text, store_text }

with test_tabs

fn open_two_on_orders(shop: Workshop) -> (BrowserTab, BrowserTab) {
  (first, second) = (open_orders(shop), open_tab("/"))
  second.click("Orders")
  (first, second)
}

// Each window keeps the other's edits.

test "two tabs keep each other's edits, and Undo can't erase the other's" {
  (first, second) = (open_one_order(), open_tab("/"))
  edit_first_order(first)
  first.type("Desk lamp ordered", "20")
  set_first_order(second, "Wall light", "9")
  first.press("enter")
  wait(1s)
  for tab in [first, second] {
    expect card_total(tab, "Desk lamp") == "20" and card_total(tab, "Wall light") == "9"
  }

  expect second.is_disabled("Undo")
  first.click("Undo")
  expect card_total(first, "Desk lamp") == "12" and card_total(first, "Wall light") == "9"
}

test "Undo keeps another tab's work that this one hasn't heard of" {
  tab = open_one_order()
  set_first_order(tab, "Desk lamp", "20")
  save_elsewhere(tab, "Wall light", "Sconce", is_heard: false)
  tab.click("Undo")
  expect tab.texts(css(".product h3")) == ["Desk lamp", "Sconce", "Triple pendant"]
  expect tab.is_disabled("Undo") and tab.is_disabled("Redo")
}

test "no button saves over work that this tab hasn't heard of" {
  set_time_limit(2m)
  tab = open_one_order()
  for number in ["20", "21"] { set_first_order(tab, "Desk lamp", number) }
  tab.click("Undo")
  open_row(tab, "Swing arm × 2")
  save_elsewhere(tab, "Wall light", "Sconce", is_heard: false)
  tab.click(
    each(
      "Undo",
      "Redo",
      "Keep this one",
      "Start my own",
      "Stock, one more",
      "Take out Brass tube",
      "Delete everywhere",
    )
  )
  expect saved_text(tab).contains("Sconce")
}

test "two tabs that edit one order keep each other's changes" {
  (first, second) = open_two_on_orders(four_orders())
  for tab in [first, second] { tab.click("Edit Cafe") }
  first.type("Lamp ordered", "4")
  enter(second, "Due date", "2098-01-01")
  first.press("enter")
  wait(1s)
  for tab in [first, second] {
    expect tab.value("Lamp ordered") == "4" and tab.value("Due date") == "2098-01-01"
  }

  expect second.is_disabled("Undo")
}

test "an order's edits don't save over work that this tab hasn't heard of" {
  tab = open_orders(four_orders())
  tab.click("Edit Cafe")
  save_elsewhere(tab, "Hotel", "Motel", is_heard: false)
  if each(true, false) { enter(tab, "Lamp ordered", "4") } else { tab.click("Delete this order") }
  expect saved_text(tab).contains("Motel")
}

test "a press adds to a count that another window has changed, though this one hasn't heard" {
  tab = open_orders(short_hotel())
  tab.click("Edit Hotel")
  tab.click("Shelves")
  save_elsewhere(tab, `"stock":20`, `"stock":50`, is_heard: false)
  tab.click("Screw on the shelf, one more")
  save_elsewhere(tab, "[[1,6]", "[[1,9]", is_heard: false)
  tab.click("Lamp ordered, one fewer")
  expect tab.value("Screw on the shelf") == "51" and tab.value("Lamp ordered") == "8"
}

test "a press that would take another window's count below 0 is refused" {
  tab = open_orders(short_hotel())
  tab.click("Shelves")
  save_elsewhere(tab, `"stock":20`, `"stock":0`, is_heard: false)
  tab.click("Screw on the shelf, one fewer")
  expect tab.value("Screw on the shelf") == "0" and tab.has_text(css(".toast"), "Another tab has")
}

test "the warning counts an order that this tab hasn't heard of" {
  var shop = four_orders()
  torch = shop.add("Torch", :product)
  tab = open_orders(shop)
  tab.click("Torch")
  save_elsewhere(tab, "[[1,3]]", "[[1,3],[{torch},1]]", is_heard: false)
  if each(true, false) { tab.click("Delete everywhere") } else { tab.type("Kind", "Assembly") }
  expect tab.has_text(css(".toast"), "so it's off 1 order.")
}

test "Start my own asks too if the work is another tab's, and hasn't been heard of" {
  tab = open_tab("/")
  for number in ["8", "7"] { set_first_order(tab, "Desk lamp", number) }
  save_elsewhere(tab, "Wall light", "Sconce", is_heard: false)
  tab.click("Start my own")
  expect tab.is_visible("Replace this workshop?")
}

test "an item that's added after an Undo doesn't take over the editor" {
  tab = open_tab("/")
  new_product(tab, "Lantern")
  expect tab.is_visible(css(".editor"))
  tab.click("Undo")
  other = open_tab("/")
  new_product(other, "Torch")
  expect tab.count(css(".product")) == 4 and not tab.is_visible(css(".editor"))
}

// Stock moves once, and only in the workshop that the owner saw.

test "an order that two tabs both mark as sent comes off the shelves once" {
  (first, second) = open_two_on_orders(four_orders())
  for tab in [first, second] { start_sending(tab, "Cafe") }
  for tab in [first, second] { say_yes(tab) }
  for tab in [first, second] { expect shelves(tab) == ["0", "0", "2", "16"] }
}

test "a sending that two tabs both say yes to comes off once" {
  set_time_limit(2m)
  (first, second) = open_two_on_orders(short_hotel())
  for tab in [first, second] {
    start_sending(tab, "Hotel", going: [("Lamp", "3"), ("Sconce", "0")])
  }

  for tab in [first, second] { say_yes(tab) }
  expect second.has_text(css(".toast"), "Another tab has changed the workshop")
  for tab in [first, second] {
    expect shelves(tab) == ["0", "0", "2", "16"] and wants(tab)[0] == "Lamp × 3, Sconce × 2"
  }
}

test "an order isn't sent if another tab has made it too large meanwhile" {
  (first, second) = open_two_on_orders(four_orders())
  start_sending(first, "Cafe")
  second.click("Edit Cafe")
  enter(second, "Lamp ordered", "6")
  say_yes(first)
  expect first.has_text(css(".toast"), "Another tab has changed the workshop")
  expect wants(first)[0] == "Lamp × 6" and shelves(first) == ["1", "3", "4", "20"]
}

test "a yes to one order doesn't send the next, which another tab has entered meanwhile" {
  (first, second) = open_two_on_orders(four_orders())
  second.click("Edit School")
  enter(second, "Due date", "2020-01-01")
  for tab in [first, second] { start_sending(tab, "School") }
  say_yes(second)

  // The new order gets the sent one's id, and is ready too.
  second.click("New order")
  enter(second, "Order name", "Inn")
  enter(second, "Due date", "2020-01-01")
  enter(second, "Lamp ordered", "1")
  say_yes(first)
  expect order_lines(first)[0] == "Inn | Late Ready"
  expect first.has_text(css(".toast"), "Another tab has changed the workshop")
}

test "an order is only sent from the workshop that the owner was looking at" {
  set_time_limit(2m)
  (was, now) = each(("[[1,3]]", "[[1,2]]"), (`"stock":20`, `"stock":56`), ("[[4,4]]", "[[4,3]]"))
  tab = open_orders(four_orders())
  start_sending(tab, "Hotel")

  // The question hides even a change that's heard.
  save_elsewhere(tab, was, now, is_heard: each(true, false))
  before = saved_text(tab)
  say_yes(tab)
  expect saved_text(tab) == before
  expect tab.has_text(css(".toast"), "Another tab has changed the workshop")
}

test "a part that two tabs have ticked is delivered once" {
  (first, second) = (open_desk_lamps(12), open_tab("/"))
  for tab in [first, second] {
    tab.click("Shopping list")
    tab.click("Select Tension spring")
  }

  second.click("Select Cast iron base")
  for tab in [first, second] { tab.click("Put ticked parts on the shelves") }
  first.click("Shelves")
  expect first.value("Tension spring on the shelf") == "36"
  expect first.value("Cast iron base on the shelf") == "10"
}

test "a delivery only goes into the workshop that the owner was looking at" {
  set_time_limit(2m)
  (was, now) = each(("[16,5]", "[16,4]"), (`"stock":16`, `"stock":56`), (`,35]`, `,30]`))

  tab = open_desk_lamps(5)
  set_first_order(tab, "Wall light", "8")
  tab.click("Shopping list")
  tab.click("Select Tension spring")
  save_elsewhere(tab, was, now, is_heard: false)
  before = saved_text(tab)
  tab.click("Put ticked parts on the shelves")
  expect saved_text(tab) == before
  expect tab.has_text(css(".toast"), "Another tab has changed the workshop")
}

test "a refused delivery keeps its ticks for another try" {
  tab = open_desk_lamps(12)
  tab.click("Shopping list")
  tab.click("Select Tension spring")
  save_elsewhere(tab, "Wall light", "Sconce", is_heard: false)
  tab.click("Put ticked parts on the shelves")
  expect tab.is_checked("Select Tension spring") and tab.is_visible("Sconce")
  tab.click("Put ticked parts on the shelves")
  expect tab.texts(css(".part")) == ["Cast iron base"]
}

// An edit that a busy window saves over is told of.

// One for each way that the page has of saving.
type Edit = count | order | sending | starting_over | undoing

fn make(tab: BrowserTab, kind: Edit) {
  match kind {
    :count => {
      tab.click("Shelves")
      tab.click("Shade on the shelf, one more")
    }
    :order => {
      tab.click("Edit Fair")
      enter(tab, "Name", "Show")
    }
    :sending => send(tab, "Hotel", going: [("Lamp", "1")])
    :starting_over => {
      pick_from_menu(tab, "Start an empty one…")
      tab.click("Replace")
    }
    :undoing => tab.click("Undo")
  }
}

// Has a window add a product as a busy one would, to what was saved when it was last idle.
fn add_while_busy(tab: BrowserTab, last_seen: Str) {
  store_text(tab, last_seen, is_heard: false)
  new_product(tab, "Torch")
}

test "whatever the edit, its window says that it wasn't kept just if it was saved over" {
  set_time_limit(2m)
  (kind, is_saved_over) = (each(Edit.all), each(true, false))
  (tab, other) = (open_orders(short_hotel()), open_shelves())
  if kind == :undoing { make(tab, :order) }
  before = saved_text(tab)
  make(tab, kind)
  add_while_busy(other, if is_saved_over { before } else { saved_text(tab) })
  tab.set_frame_rate(1)
  other.set_frame_rate(1)
  wait(10s)
  expect tells_of_loss(tab, "this window") == is_saved_over
  expect not tells_of_loss(other, "in this window") and (is_saved_over or not tells_of_loss(other))
}

test "an edit that's saved over after its window has gone is still told of, once" {
  (tab, other) = (open_orders(short_hotel()), open_shelves())
  other.click("Screw on the shelf, one more")
  before = saved_text(tab)
  make(tab, :count)
  tab.close()
  add_while_busy(other, before)
  expect tells_of_loss(other, "another window")
  other.reload()
  expect not tells_of_loss(other)
}

test "an edit that's saved over as the last window closes is told of in the next" {
  (tab, other) = (open_orders(short_hotel()), open_shelves())
  other.click("Screw on the shelf, one more")
  before = saved_text(tab)
  make(tab, :count)
  other.close()
  store_text(tab, before, is_heard: false)
  tab.close()
  expect tells_of_loss(open_shelves(), "another window")
}

test "a save that can't be read isn't blamed on another window" {
  tab = open_orders(short_hotel())
  make(tab, :count)
  store_text(tab, "damaged", is_heard: false)
  tab.reload()
  tab.click("Keep this one")
  expect not tells_of_loss(tab)
}

test "a window that edits again before it hears of a loss still tells of it" {
  tab = open_orders(short_hotel())
  before = saved_text(tab)
  make(tab, :count)
  store_text(tab, before, is_heard: false)
  make(tab, :count)
  expect tab.value("Shade on the shelf") == "5" and tells_of_loss(tab, "this window")
}
