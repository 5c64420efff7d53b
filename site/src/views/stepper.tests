import json
import test_tabs { BrowserTab, css, wait }
import ../rules/shops { id_of, set_order, set_stock, stools }
import ../rules/workshop { Workshop }
import ../testing/opening { open_with }
import ../testing/steps { press_here }
import ../testing/stored { saved_text }

with test_tabs

fn press_six_times(tab: BrowserTab, button: Str, down: F64) {
  tab.point_at(button, 13.0, down)
  for _ in 0..6 {
    press_here(tab)
    wait(600ms)
  }
}

fn stool_parts(tab: BrowserTab) -> List<Text> {
  ["Frame", "Leg set", "Seat"].map(name => tab.value("{name} on the shelf"))
}

test "six presses on one spot count six Frames, and the card follows" {
  set_time_limit(3m)
  tab = open_with(stools(10))
  (width, height) = each((1366, 768), (390, 844))
  tab.resize(width, height)
  tab.set_frame_rate(10)
  tab.click("Shelves")
  down = each(2.0, 13.0, 24.0)
  press_six_times(tab, "Frame on the shelf, one more", down)
  expect stool_parts(tab) == ["16", "12", "20"] and tab.texts(css(".buildable strong")) == ["12"]
  press_six_times(tab, "Frame on the shelf, one fewer", down)
  expect stool_parts(tab) == ["10", "12", "20"] and tab.texts(css(".buildable strong")) == ["10"]
}

test "six presses on one spot in the editor count six Frames" {
  tab = open_with(stools(10))
  tab.resize(1366, 768)
  tab.click("Shelves")
  tab.click("Frame")
  press_six_times(tab, "Stock, one more", 13.0)
  tab.reload()
  tab.click("Shelves")
  expect stool_parts(tab) == ["16", "12", "20"]
}

table Screen | width: Int | height: Int {
  phone      | 320        | 640
  tablet     | 800        | 600
  laptop     | 1366       | 768
}

table Place    | label: Str {
  shelves      | "Seat of steam-bent and oiled ash on the shelf"
  item_editor  | "Stock"
  order_editor | "Bench ordered"
}

const seat = "Seat of steam-bent and oiled ash"

// Its counts are all close together, so a press changes what runs out and what the order lacks, and
// with that the size of nearly everything that's drawn. The count that's pressed gains a digit too.
fn close_run() -> Workshop {
  var shop = Workshop()
  bench = shop.add("Bench", :product)
  for (name, stock) in [
    ("Frame of welded and painted steel", 999_999),
    ("Leg set with rubber feet", 1_000_000),
    (seat, 999_999),
  ] {
    shop.add_inside(bench, name, :part, 1)
    set_stock(edit shop, name, stock)
  }

  set_order(edit shop, "Bench", 999_999)
  shop
}

// Scrolls as far as it can, up or down, and then back until the button is in sight.
fn aim(tab: BrowserTab, button: Str, is_from_the_end: Bool) {
  tab.scroll_by(button, 0.0, if is_from_the_end { 2000.0 } else { -2000.0 })
  tab.point_at(button, 13.0, 13.0)
}

test "wherever a count has + and −, a press moves that count by one, and neither button" {
  set_time_limit(5m)
  (screen, place, is_from_the_end) = (each(Screen.all), each(Place.all), each(false, true))
  var shop = close_run()
  tab = open_with(shop)
  tab.resize(screen.width, screen.height)
  match place {
    :shelves => tab.click("Shelves")
    :item_editor => {
      tab.click("Shelves")
      tab.click(css(".item .item-link", text: seat))
    }
    :order_editor => {
      tab.click("Orders")
      tab.click("Edit Order")
    }
  }

  buttons = css("button[aria-label^='{place.label}, one ']")
  for (button, distance, presses) in [("one more", 1, 2), ("one fewer", -1, 3)] {
    aim(tab, "{place.label}, {button}", is_from_the_end)
    before = tab.bounding_boxes(buttons)
    for _ in 0..presses {
      press_here(tab)
      for at, box in tab.bounding_boxes(buttons) {
        expect (box.x - before[at].x).abs() < 1.0 and (box.y - before[at].y).abs() < 1.0
      }

      if place == :order_editor {
        set_order(edit shop, "Bench", shop.orders[0].quantity(id_of(shop, "Bench")) + distance)
      } else {
        set_stock(edit shop, seat, shop.item(id_of(shop, seat)).stock + distance)
      }

      expect saved_text(tab).contains(json.encode(shop))
    }
  }
}

test "a press counts when it also ends some typing that changes the card" {
  tab = open_with(stools(10))
  tab.resize(1366, 768)
  tab.click("Shelves")
  tab.type("Frame on the shelf", "12")
  tab.point_at("Leg set on the shelf, one more", 13.0, 24.0)
  press_here(tab)
  expect stool_parts(tab) == ["12", "13", "20"]
}
