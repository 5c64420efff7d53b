import test_tabs { css }
import ../rules/shops { four_orders }
import ../testing/opening { open_one_order, open_orders }
import ../testing/reading { card_total, four_lines, order_lines, outline_rows, wants }
import ../testing/steps { edit_first_order, enter }

with test_tabs

test "an order is added, edited and deleted, on a phone too" {
  tab = open_orders(four_orders())
  tab.resize(each(360, 1280), 800)
  tab.click("New order")
  enter(tab, "Order name", "  ")
  expect tab.is_visible("Give it a name.")
  enter(tab, "Order name", "Cafe")
  expect tab.texts(css(".editor .badges")) == ["Wants nothing"]
  enter(tab, "Name", "Inn")
  enter(tab, "Due date", "2099-03-05")
  tab.type("Lamp ordered", "3")
  expect not tab.overflows_horizontally(css("[aria-label=Editor]"))
  tab.click("Close the editor")
  expect order_lines(tab)[..2] == ["Cafe | Ready", "Inn | Short | Lacks: Screw × 8, Shade × 1"]
  tab.click("Edit Inn")
  tab.click("Delete this order")
  expect order_lines(tab) == four_lines and not tab.is_visible(css(".editor"))
}

test "an earlier date moves an order up, and is there after a reload" {
  tab = open_orders(four_orders())
  tab.click("Edit School")
  enter(tab, "Due date", "2020-01-01")
  for _ in 0..2 {
    expect order_lines(tab) == [
      "School | Late Ready",
      "Cafe | Ready",
      "Hotel | Short | Lacks: Screw × 8, Shade × 1",
      "Fair | Short | Lacks: Screw × 8, Shade × 1",
    ]
    tab.reload()
    tab.click("Orders")
  }
}

test "a bad quantity is refused with what's allowed" {
  set_time_limit(2m)
  tab = open_orders(four_orders())
  tab.click("Edit Cafe")
  tab.type("Lamp ordered", each("-3", "2.5", "lots", "", "1000000000"))
  tab.press(each("enter", "tab"))
  expect tab.is_visible("Enter a whole number from 0 to 999,999,999.")
  expect wants(tab)[0] == "Lamp × 3" and tab.value("Lamp ordered") == "3"
}

test "a name of only spaces is refused" {
  tab = open_orders(four_orders())
  tab.click("Edit Cafe")
  enter(tab, "Name", "   ")
  expect tab.is_visible("Give it a name.") and tab.value("Name") == "Cafe"
}

test "deleting an order frees its share, and Undo puts it back in its turn" {
  tab = open_orders(four_orders())
  tab.click("Edit Cafe")
  tab.click("Delete this order")
  expect order_lines(tab) == ["Hotel | Ready", "School | Ready", "Fair | Ready"]
  tab.click("Undo")
  expect order_lines(tab) == four_lines
}

test "the order can be typed or stepped, and is there after a reload" {
  tab = open_one_order()
  edit_first_order(tab)
  tab.type("Desk lamp ordered", "3")
  tab.click("Desk lamp ordered, one more")
  tab.click("Desk lamp ordered, one more")
  tab.click("Desk lamp ordered, one fewer")
  tab.reload()
  expect outline_rows(tab)[..3] == [
    "Desk lamp | 4 | 2 | build 2",
    "Lamp head × 1 | 2 | 2 | covered",
    "Enamel shade × 1 | 0 | 0 | not needed",
  ]
}

test "an order that isn't a whole number changes nothing" {
  tab = open_one_order()
  edit_first_order(tab)
  for mistake in ["-1", "2.5", "lots", "", "1000000000"] {
    tab.type("Desk lamp ordered", mistake)
    tab.press("tab")
    expect tab.value("Desk lamp ordered") == "12" and card_total(tab, "Desk lamp") == "12"
  }
}

test "an order that's too large to count is explained, and can be corrected" {
  tab = open_one_order()
  edit_first_order(tab)
  tab.type("Desk lamp ordered", "999999999")
  tab.press("enter")
  expect tab.has_text(css("main"), "a billion times or more") and outline_rows(tab).is_empty()
  tab.type("Desk lamp ordered", "1")
  tab.press("enter")
  expect outline_rows(tab)[0] == "Desk lamp | 1 | 1 | covered"
}

test "orders that only pass the limit together can still be edited" {
  tab = open_orders(four_orders())
  for name in ["Hotel", "School"] {
    expect not tab.has_text(css("main"), "a billion times or more")
    tab.click("Edit {name}")
    enter(tab, "Lamp ordered", "100000000")
  }

  expect tab.has_text(css(".orders"), "a billion times or more")
  expect tab.texts(css(".order .badges")) == ["Ready", "Short", "Not counted", "Not counted"]
  expect card_total(tab, "Lamp") == "200,000,004" and tab.is_disabled("Send Fair…")
  enter(tab, "Lamp ordered", "1")
  expect not tab.has_text(css("main"), "a billion times or more")
}
