import test_tabs { BrowserTab, css, open_tab }
import ../rules/workshop { Workshop }
import ../testing/opening { open_one_order, open_with }
import ../testing/reading { outline_rows }
import ../testing/steps { enter, new_product, open_row, set_first_order }

with test_tabs

fn pick(tab: BrowserTab, quantity: Str, typed: Str, choice: Str) {
  tab.type("How many to add", quantity)
  tab.type("What to add", typed)
  tab.click(css(".choice", text: choice))
}

test "a new product is made from a reused assembly, a new one and a new part" {
  tab = open_one_order()
  new_product(tab, "Floor lamp")
  expect tab.has_text(css("[aria-label='Floor lamp']"), "Nothing is listed inside it yet")
  set_first_order(tab, "Floor lamp", "2")
  tab.click(css(".product .item-link", text: "Floor lamp"))
  pick(tab, "3", "lead", "Power lead")
  pick(tab, "2", "Tripod", "New assembly “Tripod”")
  expect outline_rows(tab).last() == "Tripod × 2 | 4 | 0 | no contents"
  tab.click(css(".contents .item-link", text: "Tripod"))
  tab.type("How many to add", "3")
  enter(tab, "What to add", "Oak leg")

  rows = outline_rows(tab)
  expect rows[rows.size - 6..] == [
    "Floor lamp | 2 | 0 | build 2",
    "Power lead × 3 | 6 | 1 | build 5",
    "Fabric cord × 2 m | 10 | 3 | buy 7 m",
    "Plug × 1 | 5 | 5 | covered",
    "Tripod × 2 | 4 | 0 | build 4",
    "Oak leg × 3 | 12 | 0 | buy 12",
  ]
}

test "a change to a shared assembly shows in every product" {
  tab = open_one_order()
  open_row(tab, "Lamp head × 3")
  enter(tab, "Quantity of Bulb holder", "2")
  tab.click("Take out Enamel shade")
  expect outline_rows(tab).filter(row => row.starts_with("Bulb") or row.starts_with("Enamel")) == [
    "Bulb holder × 2 | 12 | 12 | covered",
    "Bulb holder × 2 | 12 | 12 | covered",
    "Bulb holder × 2 | 30 | 1 | buy 29",
  ]
}

test "a loop isn't offered, and mistakes in the form change nothing" {
  tab = open_one_order()
  before = outline_rows(tab)
  open_row(tab, "Swing arm × 2")
  tab.type("What to add", "lamp")
  expect tab.texts(css(".choice")) == ["Lamp head", "New part “lamp”", "New assembly “lamp”"]
  enter(tab, "What to add", "Desk lamp")
  expect tab.has_text(css(".contents"), "An assembly can't go inside itself")
  enter(tab, "What to add", "brass TUBE")
  expect tab.has_text(css(".contents"), "That's in it already.")
  enter(tab, "What to add", " ")
  expect tab.has_text(css(".contents"), "Give it a name.")
  pick(tab, "0", "plug", "Plug")
  expect tab.has_text(css(".contents"), "Say how many")
  expect outline_rows(tab) == before
}

test "a product needs a name of its own, and Cancel adds nothing" {
  tab = open_tab("/")
  new_product(tab, "desk lamp")
  expect tab.is_visible("Something else already has that name.")
  tab.type("Product name", "Lantern")
  tab.click("Cancel")
  expect tab.count(css(".product")) == 3
}

test "a double click takes out one line, though the next slides under the pointer" {
  tab = open_one_order()
  open_row(tab, "Swing arm × 2")
  tab.double_click("Take out Brass tube")
  expect tab.texts(css(".contents .item-link")) == ["Tension spring", "Pivot joint"]
}

// A bench with nothing in it, and "M40 screw" down to "M1 screw" and then "Screw" on the shelves.
fn edit_a_bench() -> BrowserTab {
  var shop = Workshop()
  _ = shop.add("Bench", :product)
  for n in reverse 1..=40 { _ = shop.add("M{n} screw", :part) }
  _ = shop.add("Screw", :part)
  tab = open_with(shop)
  tab.click(css(".product .item-link"))
  tab
}

test "an item is offered for its whole name, though forty others match too" {
  tab = edit_a_bench()
  tab.type("What to add", "screw")
  expect tab.texts(css(".choice")).has("Screw")
}

test "the choices are the whole name's item, and then the first of the others by name" {
  typed = each(" SCREW ", "scr", "m")
  first: List<Text> = if typed == " SCREW " { ["Screw"] } else { [] }
  tab = edit_a_bench()
  tab.type("What to add", typed)
  others = List.filled_by(40, at => "M{at + 1} screw")
  expect tab.texts(css(".choice"))[..30] == (first + others)[..30]
}
