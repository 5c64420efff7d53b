import ./item { max_count }
import ./shops { carts, id_of, set_order, set_stock }

fn shelves(shop: Workshop) -> Text { shop.items.map(it => "{it.stock} {it.name}").join(", ") }

test "a sent order uses finished things first, and then the parts for the rest" {
  var shop = carts()
  set_order(edit shop, "Cart", 2)
  set_stock(edit shop, "Cart", 1)
  set_stock(edit shop, "Wheel", 3)
  set_stock(edit shop, "Spoke", 20)
  set_stock(edit shop, "Bolt", 6)
  expect after_sending(shop) fails Refusal.order_is_short

  sent = after_sending(after_receiving(shop, [Delivery { part: id_of(shop, "Bolt"), number: 10 }]))
  expect shelves(sent) == "0 Cart, 0 Barrow, 0 Wheel, 12 Spoke, 9 Bolt"
  expect after_sending(sent) == sent
}

test "a delivery can't take the stock past the limit" {
  var shop = carts()
  set_stock(edit shop, "Bolt", max_count)
  delivery = Delivery { part: id_of(shop, "Bolt"), number: 1 }
  expect after_receiving(shop, [delivery]) fails Refusal.too_much_stock
}
