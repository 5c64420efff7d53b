import ./shops { day, four_orders, id_of, order_id }
import ./workshop { Refusal, Workshop }

fn turn(shop: Workshop) -> List<Text> { in_turn(shop.orders).map(order => order.name) }

expect turn(four_orders()) == ["Cafe", "Hotel", "School", "Fair"]

test "a tie goes to the order that was added first, whenever it got its date" {
  var shop = four_orders()
  shop.change_order(order_id(shop, "Hotel"), :due(none))
  expect turn(shop) == ["Cafe", "School", "Fair", "Hotel"]
  for name in ["Cafe", "Hotel", "Fair"] {
    shop.change_order(order_id(shop, name), :due(day("2099-03-10")))
  }

  expect turn(shop) == ["Fair", "Hotel", "Cafe", "School"]
}

test "the very last date still comes before none" {
  var shop = four_orders()
  shop.change_order(order_id(shop, "Cafe"), :due(day("9999-12-31")))
  shop.change_order(order_id(shop, "School"), :due(day("0001-01-01")))
  expect turn(shop) == ["School", "Hotel", "Cafe", "Fair"]
}

test "an order is late from the day after it's due" {
  order = Order { id: 1, name: "Cafe", due: day("2030-12-31") }
  expect not order.is_late(day("2030-12-31")) and order.is_late(day("2031-01-01"))
  expect not order.changed(:due(none)).is_late(day("9999-12-31"))
}

test "an order's name is trimmed, and may repeat but can't be blank" {
  var shop = four_orders()
  second = shop.add_order(" Cafe ")
  expect shop.add_order(" \u{a0}") fails Refusal.blank_name
  expect shop.change_order(second, :name("  ")) fails Refusal.blank_name
  expect turn(shop) == ["Cafe", "Hotel", "School", "Fair", "Cafe"]
  shop.delete_order(second)
  expect shop == four_orders()
  expect shop.delete_order(second) fails Refusal.order_gone
  expect shop.change_order(second, :due(none)) fails Refusal.order_gone
}

test "only a product can be ordered" {
  var shop = four_orders()
  cafe = order_id(shop, "Cafe")
  expect shop.change_order(cafe, :quantity(id_of(shop, "Arm"), 1)) fails Refusal.not_a_product
  expect shop.change_order(cafe, :quantity(99, 1)) fails Refusal.gone
}

test "a product that's deleted or changes its kind leaves every order, and the others stay" {
  var shop = four_orders()
  (lamp, torch) = (id_of(shop, "Lamp"), shop.add("Torch", :product))
  shop.change_order(order_id(shop, "Cafe"), :quantity(torch, 5))
  shop.change(lamp, :kind(:product))
  expect on_order(shop.orders, lamp) == 7
  if each(true, false) { shop.delete(lamp) } else { shop.change(lamp, :kind(:assembly)) }
  expect on_order(shop.orders, lamp) == 0 and on_order(shop.orders, torch) == 5
  expect shop.orders.map(order => order.wants_nothing()) == [true, true, false, true]
}
