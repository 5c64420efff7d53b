import test_tabs { css }
import ../rules/shops { id_of }
import ../rules/workshop { Workshop }
import ../testing/opening { open_shelves, open_with }
import ../testing/reading { summary_lines }
import ../testing/steps { enter }

with test_tabs

test "each item shows its need across the whole book, and what's not promised" {
  tab = open_shelves()
  tab.type("Find an item", "lamp")
  expect tab.texts(css(".item")) == ["Desk lamp", "Lamp head"]
  expect tab.texts(css(".planned")) == ["12", "0", "build 10", "31", "0", "build 27"]
  tab.type("Find an item", "cord")
  expect tab.value("Fabric cord on the shelf") == "18"
  expect tab.texts(css(".planned")) == ["15 m", "3 m", "covered"]
}

test "finished assemblies on the shelf take their parts off the shopping list" {
  tab = open_shelves()
  enter(tab, "Lamp head on the shelf", "31")
  enter(tab, "Swing arm on the shelf", "26")
  expect summary_lines(tab) == ["Cast iron base 2"]
  expect tab.texts(css(".buildable strong")) == ["8", "10", "6"]
}

test "the shortage that a card names is exactly what one more takes" {
  tab = open_shelves()
  tab.click("Tension spring on the shelf, one more")
  expect tab.texts(css(".buildable strong"))[0] == "6"
  tab.click("Tension spring on the shelf, one more")
  expect tab.texts(css(".buildable strong"))[0] == "7"
}

test "on a phone, a long name can be read to its end beside its count and unit" {
  var shop = Workshop()
  kit = shop.add("Kit", :product)
  for name in [
    "Socket head cap screw M4 x 12",
    "Socket head cap screw M4 x 16",
    "Socket head cap screw M4 x 20",
    "Stainless countersunk socket head machine screw M4 x 25",
    "Hexagonhead".repeat(6).first_bytes(60),
  ] {
    shop.add_inside(kit, name, :part, 1)
    shop.change(id_of(shop, name), :unit("pcs"))
  }

  tab = open_with(shop)
  tab.resize(each(320, 390), 1600)
  tab.click("Shelves")
  (names, counts) = (tab.bounding_boxes(css(".item .item-link")), tab.bounding_boxes(css(".stock")))
  expect names.size == 6 and names.all(name => counts.all(count => not name.overlaps(count)))
  expect not tab.overflows_horizontally(css("html, .data-table, .shelves td, .item-link"))
}
