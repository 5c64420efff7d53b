import json
import test_tabs { BrowserTab, css, wait }
import ../rules/shops { hotel_then_fair, id_of }
import ../rules/workshop_file { read_workshop }
import ./orders_tab { open_orders, shelves }

with test_tabs

fn send_a_lamp(tab: BrowserTab) {
  tab.click("Send Hotel…")
  tab.type("Lamp going", "1")
  tab.click("Yes, it's sent")
}

fn dismiss_all(tab: BrowserTab) {
  for button in [css("button", text: "Dismiss"), css(".toast:last-of-type button")] {
    while tab.is_visible(button) { tab.click(button) }
  }
}

fn says_unsaved(tab: BrowserTab) -> Bool {
  tab.screen().contains("Your changes couldn't be saved on this device.")
}

test "the page says that it can't save until it can, and a file has what's shown" {
  set_time_limit(2m)
  tab = open_orders(hotel_then_fair())
  tab.resize(390, 600)
  tab.set_frame_rate(1)
  tab.set_storage_full(true)
  send_a_lamp(tab)
  dismiss_all(tab)
  expect says_unsaved(tab)
  wait(1m)
  send_a_lamp(tab)
  expect says_unsaved(tab) and tab.texts(css(".wants"))[0] == "Lamp × 4, Sconce × 2"

  tab.click("Workshop")
  tab.click("Save to a file")
  filed = read_workshop(tab.downloads()[0].text())
  expect says_unsaved(tab) and filed.orders[0].quantity(id_of(filed, "Lamp")) == 4

  tab.set_storage_full(false)
  send_a_lamp(tab)
  expect not says_unsaved(tab)
  tab.reload()
  expect shelves(tab) == ["0", "0", "2", "16"]
  expect tab.texts(css(".wants"))[0] == "Lamp × 3, Sconce × 2"
}
