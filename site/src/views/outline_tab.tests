import test_tabs { css }
import ../rules/shops { four_orders }
import ../testing/large
import ../testing/opening { open_one_order, open_with }
import ../testing/reading { outline_rows }
import ../testing/steps { enter, open_row }

with test_tabs

test "an order's outline multiplies downward and shares out the stock" {
  expect outline_rows(open_one_order()) == [
    "Desk lamp | 12 | 2 | build 10",
    "Lamp head × 1 | 10 | 4 | build 6",
    "Enamel shade × 1 | 6 | 6 | covered",
    "Bulb holder × 1 | 6 | 6 | covered",
    "M4 screw × 2 | 12 | 12 | covered",
    "Swing arm × 2 | 20 | 5 | build 15",
    "Brass tube × 35 cm | 525 | 525 | covered",
    "Tension spring × 2 | 30 | 16 | buy 14",
    "Pivot joint × 1 | 15 | 6 | build 9",
    "Wing nut × 1 | 9 | 9 | covered",
    "M4 screw × 1 | 9 | 9 | covered",
    "Power lead × 1 | 10 | 10 | covered",
    "Fabric cord × 2 m | 0 | 0 | not needed",
    "Plug × 1 | 0 | 0 | not needed",
    "Cast iron base × 1 | 10 | 8 | buy 2",
    "Wall light | 6 | 0 | build 6",
    "Lamp head × 1 | 6 | 0 | build 6",
    "Enamel shade × 1 | 6 | 3 | buy 3",
    "Bulb holder × 1 | 6 | 6 | covered",
    "M4 screw × 2 | 12 | 12 | covered",
    "Swing arm × 1 | 6 | 0 | build 6",
    "Brass tube × 35 cm | 210 | 75 | buy 135 cm",
    "Tension spring × 2 | 12 | 0 | buy 12",
    "Pivot joint × 1 | 6 | 0 | build 6",
    "Wing nut × 1 | 6 | 6 | covered",
    "M4 screw × 1 | 6 | 6 | covered",
    "Wall plate × 1 | 6 | 6 | covered",
    "M4 screw × 4 | 24 | 24 | covered",
    "Triple pendant | 5 | 0 | build 5",
    "Lamp head × 3 | 15 | 0 | build 15",
    "Enamel shade × 1 | 15 | 0 | buy 15",
    "Bulb holder × 1 | 15 | 13 | buy 2",
    "M4 screw × 2 | 30 | 1 | buy 29",
    "Fabric cord × 3 m | 15 | 15 | covered",
    "Ceiling rose × 1 | 5 | 5 | covered",
  ]
}

test "a row's bar is split between the shelf and the rest" {
  tab = open_one_order()
  whole = tab.bounding_boxes(css(".bar"))[0].width
  from_shelf =
    tab.bounding_boxes(css(".bar .from-shelf")).map(box => (box.width / whole).to_fixed(2))
  expect from_shelf[..6] == ["0.17", "0.40", "1.00", "1.00", "1.00", "0.25"]
  expect (tab.bounding_boxes(css(".bar .to-build"))[0].width / whole).to_fixed(2) == "0.83"
}

test "a closed branch stays closed through an edit, and the rows below it keep their own figures" {
  tab = open_one_order()
  open_row(tab, "Desk lamp")
  tab.press("left")
  tab.press("down")
  tab.press("enter")
  expect tab.value("Name") == "Wall light"
  enter(tab, "Stock", "1")
  expect outline_rows(tab)[..2] == ["Desk lamp | 12 | 2 | build 10", "Wall light | 6 | 1 | build 5"]
}

test "on a phone, a row that's twelve deep shows all of the number to buy" {
  tab = open_with(large.chain(12))
  tab.resize(360, 900)
  (tree, tag) = (tab.bounding_box(css("[role=tree]")), tab.bounding_box(css(".tag.to-buy")))
  expect tag.x + tag.width <= tree.x + tree.width
}

test "however deep a row is, its name and its figures each have room" {
  tab = open_with(large.chain(19))
  tab.resize(each(360, 600, 1000, 1300), 1400)
  tree = tab.bounding_box(css("[role=tree]"))
  boxes = tab.bounding_boxes(css(".branch:has(.times) :is(.words, .times, .needed, .tag)"))
  expect boxes.size == 19 * 4
  for row in boxes.chunks(4) {
    expect row[0].width >= 20.0 and row[3].x + row[3].width <= tree.x + tree.width
    for at in 1..4 { expect not row[at - 1].overlaps(row[at]) }
  }
}

test "the orders unfold in turn, and a product that's on no order follows" {
  var shop = four_orders()
  torch = shop.add("Torch", :product)
  shop.add_inside(torch, "Shade", :part, 1)
  _ = shop.add_order("Inn")
  tab = open_with(shop)
  tab.resize(1280, 1400)
  expect tab.texts(css("[aria-level='1'] :is(.words, .badges)")) == [
    "Cafe", "Ready", "Hotel", "Ready", "School", "Short", "Fair", "Short", "Inn", "Wants nothing",
    "Torch",
  ]
  gets_nothing: List<Text> = [
    "Lamp | 1 | 0 | build 1",
    "Arm × 2 | 2 | 0 | build 2",
    "Screw × 4 | 8 | 0 | buy 8",
    "Shade × 1 | 1 | 0 | buy 1",
  ]
  rows = outline_rows(tab)
  expect rows[..8] == [
    "Lamp | 3 | 1 | build 2",
    "Arm × 2 | 4 | 3 | build 1",
    "Screw × 4 | 4 | 4 | covered",
    "Shade × 1 | 2 | 2 | covered",
    "Lamp | 2 | 0 | build 2",
    "Arm × 2 | 4 | 0 | build 4",
    "Screw × 4 | 16 | 16 | covered",
    "Shade × 1 | 2 | 2 | covered",
  ]
  expect rows[8..16] == gets_nothing + gets_nothing
  expect rows[16..] == ["Torch | 0 | 0 | not needed", "Shade × 1 | 0 | 0 | not needed"]
  open_row(tab, "Torch")
  expect tab.value("Name") == "Torch"
}

test "an order's row opens it in the editor, and folds only its own branches" {
  tab = open_with(four_orders())
  tab.click(css(".order-heading .words", text: "Cafe"))
  expect tab.value("Lamp ordered") == "3"
  tab.press("left")
  expect outline_rows(tab)[..2] == ["Lamp | 2 | 0 | build 2", "Arm × 2 | 4 | 0 | build 4"]
}
