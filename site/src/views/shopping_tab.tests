import test_tabs { BrowserTab, css, open_tab }
import ../rules/shops { four_orders, hotel_then_fair, id_of, set_order, set_stock }
import ../rules/workshop { Workshop }
import ../testing/opening { open_desk_lamps, open_one_order, open_with }
import ../testing/reading { order_lines, shelves, shopping_rows, summary_lines }
import ../testing/steps {
  deliver, edit_first_order, enter, new_product, open_row, send, set_first_order,
}

with test_tabs

test "the list rounds the whole book's shortages to packs, and prices them" {
  tab = open_tab("/")
  tab.click("Shopping list")
  cells = tab.texts(css("tr:has(.part) td:not(:has([type=checkbox], .needed-by))"))
  expect cells.chunks(7).map(row => row.join(" | ")) == [
    "Bulb holder | 1 pack of 10 | 27 | 25 | 2 | 8 | 17.50",
    "M4 screw | 1 pack of 100 | 93 | 64 | 29 | 71 | 4.90",
    "Tension spring | 2 packs of 20 | 42 | 16 | 26 | 14 | 19.20",
    "Brass tube | 1 pack of 200 cm | 735 cm | 600 cm | 135 cm | 65 cm | 14.80",
    "Cast iron base | 2 | 10 | 8 | 2 | 0 | 25.00",
    "Enamel shade | 5 packs of 4 | 27 | 9 | 18 | 2 | 230.00",
  ]
  expect tab.texts(css(".subtotal")) == ["17.50", "24.10", "269.80"]
  expect tab.texts(css(".total")) == ["Total 311.40"]
}

test "the summary is empty until the order passes what's finished and buildable" {
  tab = open_desk_lamps(0)
  expect tab.has_text(css(".summary"), "Nothing is ordered.")
  set_first_order(tab, "Desk lamp", "8")
  expect tab.has_text(css(".summary"), "There's nothing to buy.")
  set_first_order(tab, "Desk lamp", "9")
  expect summary_lines(tab) == ["Tension spring 1 pack of 20"]
  expect tab.texts(css(".total")) == ["Total 9.60"]
}

test "the list can be copied as a message, or downloaded for a spreadsheet" {
  tab = open_desk_lamps(12)
  tab.click("Shopping list")
  tab.click("Copy")
  expect tab.copied()
    == "Fastenry\n- Tension spring: 1 pack of 20\n\nHolt Metalworks\n- Cast iron base: 2"
  tab.click("Download CSV")
  expect tab.downloads()[0].text().lines()[1..]
    == ["Fastenry,Tension spring,,14,20,1,9.60,", "Holt Metalworks,Cast iron base,,2,1,2,25.00,"]
}

test "ticked parts go on the shelves in whole packs, once" {
  tab = open_desk_lamps(12)
  tab.click("Shopping list")
  expect tab.is_disabled("Put ticked parts on the shelves")
  tab.click("Select Tension spring")
  tab.double_click("Put ticked parts on the shelves")
  expect tab.texts(css(".part")) == ["Cast iron base"]
  tab.click("Shelves")
  expect tab.value("Tension spring on the shelf") == "36"
}

test "a line that's been delivered isn't ticked when it comes back" {
  tab = open_desk_lamps(9)
  deliver(tab, ["Tension spring"])
  set_first_order(tab, "Desk lamp", "14")
  expect tab.texts(css(".buy"))[0] == "1 pack of 20" and not tab.is_checked("Select Tension spring")
}

test "ticks are still there after a look at the shelves" {
  tab = open_tab("/")
  tab.click("Shopping list")
  tab.click("Select Tension spring")
  tab.click("Shelves")
  tab.click("Shopping list")
  expect tab.is_checked("Select Tension spring")
}

test "a tick for two packs doesn't put seven on the shelf once the order has grown" {
  tab = open_one_order()
  tab.click("Shopping list")
  tab.click("Select Tension spring")
  set_first_order(tab, "Desk lamp", "40")
  expect tab.texts(css(".buy")).has("7 packs of 20")
  expect tab.is_disabled("Put ticked parts on the shelves")
}

test "a tick lasts just as long as its line asks for the same thing" {
  set_time_limit(2m)
  (field, text, is_same) = each(
    ("Triple pendant ordered", "9", true),
    ("Pack price", "5", true),
    ("Desk lamp ordered", "40", false),
    ("Pack size", "15", false),
    ("Name", "Washer", false),
  )

  tab = open_one_order()
  tab.click("Shopping list")
  tab.click("Select Tension spring")
  tab.click(css(".part .item-link", text: "Tension spring"))
  tab.click("Outline")
  if field.ends_with("ordered") { edit_first_order(tab) }
  enter(tab, field, text)
  tab.click("Shopping list")
  expect tab.is_enabled("Put ticked parts on the shelves") == is_same
  if is_same { tab.click("Put ticked parts on the shelves") }
  tab.click("Shelves")
  name = if field == "Name" { text } else { "Tension spring" }
  tab.type("Find an item", name)
  expect tab.value("{name} on the shelf") == if is_same { "56" } else { "16" }
}

test "a tick goes with its line, even while another list is showing" {
  tab = open_desk_lamps(9)
  tab.click("Shopping list")
  tab.click("Select Tension spring")
  tab.click("Outline")
  for number in ["0", "9"] { set_first_order(tab, "Desk lamp", number) }
  tab.click("Shopping list")
  expect not tab.is_checked("Select Tension spring")
}

test "a copied list says so if an empty assembly leaves it incomplete" {
  tab = open_desk_lamps(9)
  new_product(tab, "Lantern")
  set_first_order(tab, "Lantern", "1")
  tab.click("Shopping list")
  tab.click("Copy")
  expect tab.copied()
    == "Fastenry\n- Tension spring: 1 pack of 20\n\n"
      + "This list isn't complete, since nothing is listed inside: Lantern."
}

test "the message and the spreadsheet name everything that holds the order up" {
  tab = open_desk_lamps(12)
  open_row(tab, "Cast iron base × 1")
  tab.type("Kind", each("Part", "Assembly", "Product"))
  tab.click("Shopping list")
  tab.click("Copy")
  tab.click("Download CSV")
  for text in [tab.copied() else "", tab.downloads()[0].text()] {
    expect text.contains("Tension spring") and text.contains("Cast iron base")
    expect text.contains("isn't complete") == tab.is_visible(css(".shopping .warning"))
  }
}

test "a supplier's subtotal says when one of its parts has no price" {
  tab = open_one_order()
  open_row(tab, "Cast iron base × 1")
  enter(tab, "Pack price", "")
  tab.click("Shopping list")
  expect tab.texts(css(".subtotal")) == ["17.50", "24.10", "244.80 plus 1 with no price"]
}

test "the total and a subtotal each give the whole cost, or say why not" {
  (priced, ordered, cost) = each(
    (10, 1, "99,999,990.00"),
    (9, 1, "89,999,991.00 plus 1 with no price"),
    (1, 1, "9,999,999.00 plus 9 with no price"),
    (10, 999_999_999, "too large to add up"),
  )

  var shop = Workshop()
  crown = shop.add("Crown", :product)
  set_order(edit shop, "Crown", ordered)
  for n in 0..10 {
    jewel = shop.add("Jewel {n}", :part)
    shop.nest(crown, jewel, 1)
    if n < priced { shop.change(jewel, :pack_price(9_999_999.00)) }
  }

  tab = open_with(shop)
  tab.click("Shopping list")
  expect tab.texts(css(".total, .subtotal")) == ["Total {cost}", cost]
}

test "one list serves the whole book, and sending an order leaves it as it was" {
  tab = open_with(four_orders())
  rows: List<Text> = [
    "Screw | 1 pack of 50 | 10 March 2099 | 36 | 20 | 16 | 34 | no price",
    "Shade | 1 pack of 4 | 10 March 2099 | 6 | 4 | 2 | 2 | no price",
  ]
  expect shopping_rows(tab) == rows
  tab.click("Orders")
  send(tab, "Hotel")
  expect shopping_rows(tab)
    == [rows[0].replace("36 | 20", "20 | 4"), rows[1].replace("6 | 4", "4 | 2")]
}

test "each line is needed by the first order that lacks it, unless that's undated" {
  var shop = four_orders()
  set_stock(edit shop, "Shade", 5)
  tab = open_with(shop)
  expect shopping_rows(tab)[1] == "Shade | 1 pack of 4 |  | 6 | 5 | 1 | 3 | no price"
  tab.click("Copy")
  expect tab.copied()
    == "Any supplier\n- Screw: 1 pack of 50, needed by 10 March 2099\n- Shade: 1 pack of 4"
}

test "buying the list makes every order ready" {
  tab = open_with(four_orders())
  set_first_order(tab, "Lamp", "6")
  tab.click("Shopping list")
  tab.click("Download CSV")
  expect tab.downloads()[0].text().lines() == [
    "Supplier,Part,Unit,Short,Pack size,Packs,Cost,Needed by",
    "Any supplier,Screw,,40,50,1,,2099-03-01",
    "Any supplier,Shade,,5,4,2,,2099-03-01",
  ]
  deliver(tab, ["Screw", "Shade"])
  tab.click("Orders")
  expect order_lines(tab) == ["Cafe | Ready", "Hotel | Ready", "School | Ready", "Fair | Ready"]
}

test "the shopping list doesn't call itself complete while an assembly is empty" {
  tab = open_one_order()
  for name in ["Desk lamp", "Wall light", "Triple pendant"] { set_first_order(tab, "{name}", "0") }
  new_product(tab, "Lantern")
  set_first_order(tab, "Lantern", "1")
  tab.click("Shopping list")
  expect tab.texts(css(".shopping"))
    == ["This list isn't complete, since nothing is listed inside: Lantern."]
}

fn hotel_with_prices() -> Workshop {
  var shop = hotel_then_fair()
  (shade, screw) = (id_of(shop, "Shade"), id_of(shop, "Screw"))
  shop.change(shade, :supplier("Holt"))
  shop.change(shade, :pack_price(10.00))
  shop.change(screw, :supplier("HOLT"))
  shop.change(screw, :pack_price(4.90))
  shop
}

test "suppliers that differ in case are listed apart" {
  tab = open_with(hotel_with_prices())
  tab.click("Shopping list")
  expect tab.texts(css(".part, .buy")) == ["Shade", "1 pack of 4", "Screw", "1 pack of 50"]
  expect tab.texts(css(".subtotal")) == ["10.00", "4.90"]
  expect tab.texts(css(".total")) == ["Total 14.90"]
}

test "the CSV quotes a name that has a comma and a quotation mark" {
  tab = open_with(hotel_with_prices())
  tab.click("Shopping list")
  tab.click(css(".part .item-link", text: "Screw"))
  enter(tab, "Name", `Screw, 1/2" brass`)
  tab.click("Download CSV")
  expect tab.downloads()[0].text().lines()[1..]
    == ["Holt,Shade,,4,4,1,10.00,2099-03-10", `HOLT,"Screw, 1/2"" brass",,24,50,1,4.90,2099-03-10`]
}

fn open_with_screws_in_packs_of(size: Int) -> BrowserTab {
  var shop = hotel_then_fair()
  shop.change(id_of(shop, "Screw"), :pack_size(size))
  open_with(shop)
}

test "a delivery that would put a billion on one shelf puts nothing on any" {
  tab = open_with_screws_in_packs_of(999_999_980)
  deliver(tab, ["Screw", "Shade"])
  expect tab.texts(css(".toast")) == ["That would put a billion or more on one shelf. ×"]
  expect shelves(tab) == ["1", "3", "4", "20"]
}

test "a delivery can fill a shelf to the limit, where its + is disabled, as − is at 0" {
  tab = open_with_screws_in_packs_of(999_999_979)
  deliver(tab, ["Screw", "Shade"])
  expect shelves(tab) == ["1", "3", "8", "999999999"]
  tab.click("Shelves")
  expect tab.is_disabled("Screw on the shelf, one more")
  expect tab.is_enabled("Screw on the shelf, one fewer")
  expect tab.is_disabled("Sconce on the shelf, one fewer")
  expect tab.is_enabled("Sconce on the shelf, one more")
}

test "a reload clears the ticks, and delivers nothing" {
  tab = open_with(hotel_then_fair())
  tab.click("Shopping list")
  tab.click("Select Screw")
  expect tab.is_enabled("Put ticked parts on the shelves")
  tab.reload()
  tab.click("Shopping list")
  expect not tab.is_checked("Select Screw") and not tab.is_checked("Select Shade")
  expect tab.is_disabled("Put ticked parts on the shelves")
  expect shelves(tab) == ["1", "3", "4", "20"]
}
