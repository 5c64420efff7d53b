import test_tabs { css, open_tab }
import ../large
import ../reading { enter, open_row, outline_rows }

with test_tabs

test "the example's outline multiplies downward and shares out the stock" {
  expect outline_rows(open_tab("/")) == [
    "Desk lamp | 12 | 2 | build 10",
    "Lamp head × 1 | 10 | 4 | build 6",
    "Enamel shade × 1 | 6 | 6 | covered",
    "Bulb holder × 1 | 6 | 6 | covered",
    "M4 screw × 2 | 12 | 12 | covered",
    "Swing arm × 2 | 20 | 5 | build 15",
    "Brass tube × 35 cm | 525 | 525 | covered",
    "Tension spring × 2 | 30 | 16 | buy 14",
    "Pivot joint × 1 | 15 | 6 | build 9",
    "Wing nut × 1 | 9 | 9 | covered",
    "M4 screw × 1 | 9 | 9 | covered",
    "Power lead × 1 | 10 | 10 | covered",
    "Fabric cord × 2 m | 0 | 0 | not needed",
    "Plug × 1 | 0 | 0 | not needed",
    "Cast iron base × 1 | 10 | 8 | buy 2",
    "Wall light | 6 | 0 | build 6",
    "Lamp head × 1 | 6 | 0 | build 6",
    "Enamel shade × 1 | 6 | 3 | buy 3",
    "Bulb holder × 1 | 6 | 6 | covered",
    "M4 screw × 2 | 12 | 12 | covered",
    "Swing arm × 1 | 6 | 0 | build 6",
    "Brass tube × 35 cm | 210 | 75 | buy 135 cm",
    "Tension spring × 2 | 12 | 0 | buy 12",
    "Pivot joint × 1 | 6 | 0 | build 6",
    "Wing nut × 1 | 6 | 6 | covered",
    "M4 screw × 1 | 6 | 6 | covered",
    "Wall plate × 1 | 6 | 6 | covered",
    "M4 screw × 4 | 24 | 24 | covered",
    "Triple pendant | 5 | 0 | build 5",
    "Lamp head × 3 | 15 | 0 | build 15",
    "Enamel shade × 1 | 15 | 0 | buy 15",
    "Bulb holder × 1 | 15 | 13 | buy 2",
    "M4 screw × 2 | 30 | 1 | buy 29",
    "Fabric cord × 3 m | 15 | 15 | covered",
    "Ceiling rose × 1 | 5 | 5 | covered",
  ]
}

test "a row's bar is split between the shelf and the rest" {
  tab = open_tab("/")
  whole = tab.bounding_boxes(css(".bar"))[0].width
  from_shelf =
    tab.bounding_boxes(css(".bar .from-shelf")).map(box => (box.width / whole).to_fixed(2))
  expect from_shelf[..6] == ["0.17", "0.40", "1.00", "1.00", "1.00", "0.25"]
  expect (tab.bounding_boxes(css(".bar .to-build"))[0].width / whole).to_fixed(2) == "0.83"
}

test "a closed branch stays closed through an edit, and the rows below it keep their own figures" {
  tab = open_tab("/")
  open_row(tab, "Desk lamp")
  tab.press("left")
  tab.press("down")
  tab.press("enter")
  expect tab.value("Name") == "Wall light"
  enter(tab, "Stock", "1")
  expect outline_rows(tab)[..2] == ["Desk lamp | 12 | 2 | build 10", "Wall light | 6 | 1 | build 5"]
}

test "on a phone, a row that's twelve deep shows all of the number to buy" {
  tab = large.open_with(large.chain(12))
  tab.resize(360, 900)
  (tree, tag) = (tab.bounding_box(css("[role=tree]")), tab.bounding_box(css(".tag.to-buy")))
  expect tag.x + tag.width <= tree.x + tree.width
}

test "however deep a row is, its name and its figures each have room" {
  tab = large.open_with(large.chain(19))
  tab.resize(each(360, 600, 1000, 1300), 1400)
  tree = tab.bounding_box(css("[role=tree]"))
  boxes = tab.bounding_boxes(css(".branch:has(.times) :is(.words, .times, .needed, .tag)"))
  expect boxes.size == 19 * 4
  for row in boxes.chunks(4) {
    expect row[0].width >= 20.0 and row[3].x + row[3].width <= tree.x + tree.width
    for at in 1..4 { expect not row[at - 1].overlaps(row[at]) }
  }
}
