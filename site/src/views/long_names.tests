// Wherever a count is entered, all of its name can be read.
import test_tabs { BrowserTab, css, open_blank_tab }
import ../rules/item { max_count }
import ../rules/shops { id_of, set_order, set_stock }
import ../rules/workshop { Workshop }
import ../testing/opening { open_with }

with test_tabs

// Its names, units and counts run from the narrowest to the widest.
fn wordy() -> Workshop {
  var shop = Workshop()
  products = ["W".repeat(60), "Wall cabinet with two glazed doors and a drawer, 600 x 720", "Z"]
  for name in products {
    _ = shop.add(name, :product)
    set_order(edit shop, name, 100_000_000)
  }

  for (name, unit, stock) in [
    ("M".repeat(60), "WWWWWWWW", max_count),
    ("Stainless countersunk socket head machine screw M4 x 25", "pcs", 999_999),
    ("Nut", "bobbins", 0),
  ] {
    shop.add_inside(id_of(shop, products[0]), name, :part, 1)
    shop.change(id_of(shop, name), :unit(unit))
    set_stock(edit shop, name, stock)
  }

  shop
}

// `pieces` finds the names, counts and units that stand together there.
table Place      | pieces: Str {
  shelves        | ".shelves :is(.item-link, .stepper, .unit)"
  product_editor | ".editor :is(h2, .stepper, .quantity, li > .what)"
  part_editor    | ".editor :is(h2, .stepper)"
  order_editor   | ".wanted > span"
  send_dialog    | ".entries label > *"
}

fn go_to(tab: BrowserTab, place: Place) {
  match place {
    :shelves => tab.click("Shelves")
    :part_editor => for button in ["Shelves", css(".item .item-link", text: "M".repeat(60))] {
      tab.click(button)
    }
    :product_editor => tab.click(css(".product .item-link", text: "W".repeat(60)))
    :order_editor => for button in ["Orders", "Edit Order"] { tab.click(button) }
    :send_dialog => for button in ["Orders", "Send Order…"] { tab.click(button) }
  }
}

test "at any width, no name or count is cut off, covered or out to the side" {
  set_time_limit(3m)
  open_with(wordy()).close()
  tab = open_blank_tab()
  if each(true, false) { tab.add_touch_screen() }
  tab.resize(1366, 2400)
  tab.visit("/")
  place = each(Place.all)
  go_to(tab, place)
  pieces = css(place.pieces)
  for width in [320, 390, 600, 700, 770, 960, 1100, 1200, 1366, 1920] {
    tab.resize(width, 2400)
    expect not tab.overflows_horizontally(css("html, dialog, aside, .data-table, .entries"))
    expect place != :shelves or not tab.overflows_horizontally(css("td.wrap, td.card-top"))
    expect not tab.overflows_horizontally(pieces)
    boxes = tab.bounding_boxes(pieces)
    for at, box in boxes {
      expect box.x >= 0.0 and box.x + box.width <= F64(width)
      expect boxes[..at].all(other => not other.overlaps(box))
    }
  }
}
