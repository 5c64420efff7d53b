import ./book { described }
import ./shopping { shopping_list }
import ./shops {
  OrderSketches, Sketches, carts, four_orders, from_sketches, id_of, order_id, set_stock,
  with_orders,
}

fn shelves(shop: Workshop) -> Text { shop.items.map(it => "{it.stock} {it.name}").join(", ") }

test "a sent order uses finished things first, and then the parts for the rest" {
  var shop = carts()
  order = shop.add_order("Farm")
  shop.change_order(order, :quantity(id_of(shop, "Cart"), 2))
  set_stock(edit shop, "Cart", 1)
  set_stock(edit shop, "Wheel", 3)
  set_stock(edit shop, "Spoke", 20)
  set_stock(edit shop, "Bolt", 6)
  expect after_sending(shop, order) fails Refusal.not_ready

  sent = after_sending(
    after_receiving(shop, [Delivery { part: id_of(shop, "Bolt"), number: 10 }]),
    order,
  )
  expect shelves(sent) == "0 Cart, 0 Barrow, 0 Wheel, 12 Spoke, 9 Bolt"
  expect after_sending(sent, order) fails Refusal.not_ready
}

test "an order that's sent out of turn takes just its own share" {
  var shop = four_orders()
  sent = after_sending(shop, order_id(shop, "Hotel"))
  expect shelves(sent) == "1 Lamp, 3 Arm, 2 Shade, 4 Screw"
  expect described(sent) == described(shop).filter(line => not line.starts_with("Hotel"))
  expect after_sending(sent, order_id(shop, "School")) fails Refusal.not_ready
  empty = shop.add_order("Inn")
  expect after_sending(shop, empty) fails Refusal.not_ready
}

test "a delivery can't take the stock past the limit" {
  var shop = carts()
  set_stock(edit shop, "Bolt", max_count)
  delivery = Delivery { part: id_of(shop, "Bolt"), number: 1 }
  expect after_receiving(shop, [delivery]) fails Refusal.too_much_stock
}

test "deliveries of one part add up, and one for a deleted part refuses them all" {
  shop = carts()
  bolts = Delivery { part: id_of(shop, "Bolt"), number: 10 }
  expect shelves(after_receiving(shop, [bolts, bolts]))
    == "0 Cart, 0 Barrow, 0 Wheel, 0 Spoke, 20 Bolt"
  expect after_receiving(shop, [bolts, Delivery { part: 99, number: 1 }]) fails Refusal.gone
  expect after_receiving(shop, []) == shop
}

// The slow model fetches one piece from its shelf, or else all that it can toward making one. It's
// false if that isn't enough.
fn fetch_one(shop: Workshop, id: Id, edit left: Map<Id, Int>) -> Bool {
  if left[id] > 0 {
    left[id] -= 1
    return true
  }

  var is_whole = not shop.item(id).contents.is_empty()
  for inner, quantity in shop.item(id).contents {
    for _ in 0..quantity {
      if not fetch_one(shop, inner, edit left) { is_whole = false }
    }
  }

  is_whole
}

test "sending takes what packing by hand would, and changes no other share" (
  sketches: Sketches,
  orders: OrderSketches,
  is_bought: Bool,
) {
  var shop = with_orders(from_sketches(sketches), orders)
  if is_bought {
    list = shopping_list(shop, serve(shop).total else panic("the orders are small"))
    shop = after_receiving(shop, list.map(it => Delivery { part: it.part.id, number: it.bought() }))
  }

  var left = Map.of(shop.items, item => (item.id, Int(item.stock)))
  for at, order in serve(shop).shares.map(share => share.order) {
    before = copy left
    var is_whole = not order.wants.is_empty()
    for product, number in order.wants {
      for _ in 0..number {
        if not fetch_one(shop, product, edit left) { is_whole = false }
      }
    }

    if not is_whole {
      expect after_sending(shop, order.id) fails Refusal.not_ready
      continue
    }

    sent = after_sending(shop, order.id)
    expect sent.items
      == shop.items.map(it => Item { ..it, stock: it.stock - (before[it.id] - left[it.id]) })
    expect sent.orders == shop.orders.filter(other => other.id != order.id)
    expect described(sent) == described(shop)[..at] + described(shop)[at + 1..]
  }
}
