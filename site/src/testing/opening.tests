// Ways to open the page, for the page tests.
import json
import test_tabs { BrowserTab, open_tab }
import ../example
import ../rules/shops { set_order }
import ../rules/workshop { Workshop }
import ./steps { edit_first_order, enter }
import ./stored { store_text, store_workshop }

pub fn open_with(shop: Workshop) -> BrowserTab {
  tab = open_tab("/")
  store_workshop(tab, json.encode(shop))
  tab.reload()
  tab
}

pub fn open_orders(shop: Workshop) -> BrowserTab {
  tab = open_with(shop)
  tab.click("Orders")
  tab
}

// Opens Shelves on whatever the browser has saved, or else on the example.
pub fn open_shelves() -> BrowserTab {
  tab = open_tab("/")
  tab.click("Shelves")
  tab
}

// Opens the example with all that's ordered on one order, where its products compete for stock.
pub fn open_one_order() -> BrowserTab {
  var shop = example.lamp_workshop()
  for id in shop.orders.map(order => order.id) { shop.delete_order(id) }
  set_order(edit shop, "Desk lamp", 12)
  set_order(edit shop, "Wall light", 6)
  set_order(edit shop, "Triple pendant", 5)
  tab = open_tab("/")
  store_text(tab, `{"is_example":true,"workshop":` + json.encode(shop) + "}")
  tab
}

// The same, with only desk lamps on that order.
pub fn open_desk_lamps(number: Int) -> BrowserTab {
  tab = open_one_order()
  edit_first_order(tab)
  enter(tab, "Desk lamp ordered", "{number}")
  enter(tab, "Wall light ordered", "0")
  enter(tab, "Triple pendant ordered", "0")
  tab.click("Close the editor")
  tab
}
