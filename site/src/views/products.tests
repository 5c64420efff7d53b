import test_tabs { BrowserTab, css, open_tab }
import ../rules/shops { four_orders }
import ../rules/workshop { Workshop }
import ../testing/opening { open_one_order, open_orders, open_with }
import ../testing/reading { card_total, four_lines, order_lines, outline_rows }
import ../testing/steps { edit_first_order, enter, new_product }
import ../testing/stored { save_elsewhere }

with test_tabs

test "each product shows how many can be built, and what runs out" {
  tab = open_tab("/")

  // There are 5 swing arms and springs for 8 more, and 4 lamp heads and shades for 9 more.
  expect tab.texts(css(".buildable strong")) == ["6", "10", "4"]
  expect tab.texts(css(".finished"))[0] == "2 already built"
  expect tab.texts(css(".first-out")) == [
    "Runs out first: Tension spring (2 short for the next)",
    "Runs out first: Wall plate (1 short for the next)",
    "Runs out first: Enamel shade (2 short for the next)",
  ]
}

test "the chart shows how far the scarcest parts go" {
  tab = open_tab("/")
  chart = "[aria-label='Desk lamp'] .limit"
  expect tab.texts(css("{chart} .names")) == ["Tension spring", "Cast iron base", "Brass tube"]
  expect tab.texts(css("{chart} .lasts")) == ["enough for 6", "enough for 8", "enough for 11"]
  widths = tab.bounding_boxes(css("{chart} .fill")).map(box => box.width)
  expect widths.map(width => (width / widths[2] * 11.0).to_fixed(0)) == ["6", "8", "11"]
}

test "the order can be typed or stepped, and is there after a reload" {
  tab = open_one_order()
  edit_first_order(tab)
  tab.type("Desk lamp ordered", "3")
  tab.click("Desk lamp ordered, one more")
  tab.click("Desk lamp ordered, one more")
  tab.click("Desk lamp ordered, one fewer")
  tab.reload()
  expect outline_rows(tab)[..3] == [
    "Desk lamp | 4 | 2 | build 2",
    "Lamp head × 1 | 2 | 2 | covered",
    "Enamel shade × 1 | 0 | 0 | not needed",
  ]
}

test "an order that isn't a whole number changes nothing" {
  tab = open_one_order()
  edit_first_order(tab)
  for mistake in ["-1", "2.5", "lots", "", "1000000000"] {
    tab.type("Desk lamp ordered", mistake)
    tab.press("tab")
    expect tab.value("Desk lamp ordered") == "12" and card_total(tab, "Desk lamp") == "12"
  }
}

test "an order that's too large to count is explained, and can be corrected" {
  tab = open_one_order()
  edit_first_order(tab)
  tab.type("Desk lamp ordered", "999999999")
  tab.press("enter")
  expect tab.has_text(css("main"), "a billion times or more") and outline_rows(tab).is_empty()
  tab.type("Desk lamp ordered", "1")
  tab.press("enter")
  expect outline_rows(tab)[0] == "Desk lamp | 1 | 1 | covered"
}

test "when many parts run out together, the card names three and counts the rest" {
  tab = open_tab("/")
  tab.click("Start my own")
  new_product(tab, "Stool")
  for part in ["Seat", "Leg", "Rung", "Wedge", "Pad"] { enter(tab, "What to add", part) }
  expect tab.texts(css(".product .first-out")) == ["Runs out first: Seat, Leg, Rung and 2 more"]
}

fn stool_of(parts: [Str]) -> BrowserTab {
  var shop = Workshop()
  stool = shop.add("Stool", :product)
  for part in parts { shop.add_inside(stool, part, :part, 1) }
  open_with(shop)
}

test "the parts that a card only counts can be read without a mouse" {
  tab = stool_of(["Seat", "Leg", "Rung", "Wedge", "Pad"])
  tab.press_in(css(".product .item-link"), "enter")
  expect tab.texts(css(".editor .names")) == ["Seat, Leg, Rung, Wedge, Pad"]
}

test "the editor's chart shows all that a hover on the card's does" {
  parts: List<Str> = [
    "Steam-bent ash seat",
    "Turned leg",
    "Rung",
    "Wedge",
    "Self-adhesive felt pad",
  ]
  tab = stool_of(parts[..each(1, 3, 5)])
  tab.resize(each(390, 1280), 800)
  hover = tab.attribute(css(".product .names"), "title")
  tab.click(css(".product .item-link"))
  expect tab.texts(css(".editor .names")).first() == hover
  expect not tab.overflows_horizontally(css(".editor .names"))
}

test "a card has the total of all the orders, and counts as if it had the shelves to itself" {
  tab = open_orders(four_orders())
  expect tab.texts(css(".on-order, .buildable")) == ["7 on order", "4 can be built today"]
}

test "a new product joins no order, and goes without a warning" {
  tab = open_orders(four_orders())
  new_product(tab, "Torch")
  expect card_total(tab, "Torch") == "0" and order_lines(tab) == four_lines
  tab.click("Delete everywhere")
  expect tab.texts(css(".toast")) == ["Torch is deleted. Undo brings it back. ×"]
}

test "a product that's deleted or changes its kind leaves every order, with a warning" {
  tab = open_orders(four_orders())
  tab.click("Lamp")
  fate = each("deleted", "no longer a product")
  if fate == "deleted" { tab.click("Delete everywhere") } else { tab.type("Kind", "Assembly") }
  expect tab.texts(css(".toast[data-kind=warning]"))
    == ["Lamp is {fate}, so it's off 4 orders. Undo brings it back. ×"]
  for at, name in ["Cafe", "Hotel", "School", "Fair"] {
    expect order_lines(tab)[at] == "{name} | Wants nothing" and tab.is_disabled("Send {name}…")
  }

  tab.click("Undo")
  expect order_lines(tab) == four_lines and card_total(tab, "Lamp") == "7"
}

test "the warning counts an order that this tab hasn't heard of" {
  var shop = four_orders()
  torch = shop.add("Torch", :product)
  tab = open_orders(shop)
  tab.click("Torch")
  save_elsewhere(tab, "[[1,3]]", "[[1,3],[{torch},1]]", is_heard: false)
  if each(true, false) { tab.click("Delete everywhere") } else { tab.type("Kind", "Assembly") }
  expect tab.has_text(css(".toast"), "so it's off 1 order.")
}

test "orders that only pass the limit together can still be edited" {
  tab = open_orders(four_orders())
  for name in ["Hotel", "School"] {
    expect not tab.has_text(css("main"), "a billion times or more")
    tab.click("Edit {name}")
    enter(tab, "Lamp ordered", "100000000")
  }

  expect tab.has_text(css(".orders"), "a billion times or more")
  expect tab.texts(css(".order .badges")) == ["Ready", "Short", "Not counted", "Not counted"]
  expect card_total(tab, "Lamp") == "200,000,004" and tab.is_disabled("Send Fair…")
  enter(tab, "Lamp ordered", "1")
  expect not tab.has_text(css("main"), "a billion times or more")
}
