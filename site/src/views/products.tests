import test_tabs { BrowserTab, css, open_tab }
import ../rules/shops { four_orders, hotel_then_fair }
import ../rules/workshop { Workshop }
import ../testing/opening { open_orders, open_with }
import ../testing/reading { card_total, four_lines, order_lines }
import ../testing/steps { enter, new_product }

with test_tabs

test "each product shows how many can be built, and what runs out" {
  tab = open_tab("/")

  // There are 5 swing arms and springs for 8 more, and 4 lamp heads and shades for 9 more.
  expect tab.texts(css(".buildable strong")) == ["6", "10", "4"]
  expect tab.texts(css(".finished"))[0] == "2 already built"
  expect tab.texts(css(".first-out")) == [
    "Runs out first: Tension spring (2 short for the next)",
    "Runs out first: Wall plate (1 short for the next)",
    "Runs out first: Enamel shade (2 short for the next)",
  ]
}

test "the chart shows how far the scarcest parts go" {
  tab = open_tab("/")
  chart = "[aria-label='Desk lamp'] .limit"
  expect tab.texts(css("{chart} .names")) == ["Tension spring", "Cast iron base", "Brass tube"]
  expect tab.texts(css("{chart} .lasts")) == ["enough for 6", "enough for 8", "enough for 11"]
  widths = tab.bounding_boxes(css("{chart} .fill")).map(box => box.width)
  expect widths.map(width => (width / widths[2] * 11.0).to_fixed(0)) == ["6", "8", "11"]
}

test "when many parts run out together, the card names three and counts the rest" {
  tab = open_tab("/")
  tab.click("Start my own")
  new_product(tab, "Stool")
  for part in ["Seat", "Leg", "Rung", "Wedge", "Pad"] { enter(tab, "What to add", part) }
  expect tab.texts(css(".product .first-out")) == ["Runs out first: Seat, Leg, Rung and 2 more"]
}

fn stool_of(parts: [Str]) -> BrowserTab {
  var shop = Workshop()
  stool = shop.add("Stool", :product)
  for part in parts { shop.add_inside(stool, part, :part, 1) }
  open_with(shop)
}

test "the parts that a card only counts can be read without a mouse" {
  tab = stool_of(["Seat", "Leg", "Rung", "Wedge", "Pad"])
  tab.press_in(css(".product .item-link"), "enter")
  expect tab.texts(css(".editor .names")) == ["Seat, Leg, Rung, Wedge, Pad"]
}

test "the editor's chart shows all that a hover on the card's does" {
  parts: List<Str> = [
    "Steam-bent ash seat",
    "Turned leg",
    "Rung",
    "Wedge",
    "Self-adhesive felt pad",
  ]
  tab = stool_of(parts[..each(1, 3, 5)])
  tab.resize(each(390, 1280), 800)
  hover = tab.attribute(css(".product .names"), "title")
  tab.click(css(".product .item-link"))
  expect tab.texts(css(".editor .names")).first() == hover
  expect not tab.overflows_horizontally(css(".editor .names"))
}

test "a card has the total of all the orders, and counts as if it had the shelves to itself" {
  tab = open_orders(four_orders())
  expect tab.texts(css(".on-order, .buildable")) == ["7 on order", "4 can be built today"]
}

test "a new product joins no order, and goes without a warning" {
  tab = open_orders(four_orders())
  new_product(tab, "Torch")
  expect card_total(tab, "Torch") == "0" and order_lines(tab) == four_lines
  tab.click("Delete everywhere")
  expect tab.texts(css(".toast")) == ["Torch is deleted. Undo brings it back. ×"]
}

test "a product that's deleted or changes its kind leaves every order, with a warning" {
  tab = open_orders(four_orders())
  tab.click("Lamp")
  fate = each("deleted", "no longer a product")
  if fate == "deleted" { tab.click("Delete everywhere") } else { tab.type("Kind", "Assembly") }
  expect tab.texts(css(".toast[data-kind=warning]"))
    == ["Lamp is {fate}, so it's off 4 orders. Undo brings it back. ×"]
  for at, name in ["Cafe", "Hotel", "School", "Fair"] {
    expect order_lines(tab)[at] == "{name} | Wants nothing" and tab.is_disabled("Send {name}…")
  }

  tab.click("Undo")
  expect order_lines(tab) == four_lines and card_total(tab, "Lamp") == "7"
}

test "a fifth product takes the charts off the cards, and the editor still has them" {
  tab = open_with(hotel_then_fair())
  for (product, shades) in [("Torch", "1"), ("Lantern", "2")] {
    new_product(tab, product)
    tab.type("How many to add", shades)
    enter(tab, "What to add", "Shade")
  }

  expect tab.count(css(".product")) == 4 and tab.count(css(".product:has(.limit)")) == 4
  tab.click("Shelves")
  tab.click(css(".item .item-link", text: "Arm"))
  tab.type("Kind", "Product")
  expect tab.count(css(".product .limit")) == 0
  expect tab.texts(css(".product :is(h3, .buildable strong)"))
    == ["Lamp", "4", "Arm", "5", "Sconce", "4", "Torch", "4", "Lantern", "2"]
  expect tab.texts(css(".product .first-out b"))
    == ["Screw, Shade", "Screw", "Shade", "Shade", "Shade"]
  expect tab.texts(css(".editor .limit :is(.names, .lasts)")) == ["Screw", "enough for 5"]
}
