import ./shopping { shopping_list }
import ./shops { Sketches, carts, from_sketches, id_of, set_order, set_stock }

fn shelves(shop: Workshop) -> Text { shop.items.map(it => "{it.stock} {it.name}").join(", ") }

test "a sent order uses finished things first, and then the parts for the rest" {
  var shop = carts()
  set_order(edit shop, "Cart", 2)
  set_stock(edit shop, "Cart", 1)
  set_stock(edit shop, "Wheel", 3)
  set_stock(edit shop, "Spoke", 20)
  set_stock(edit shop, "Bolt", 6)
  expect after_sending(shop) fails Refusal.order_is_short

  sent = after_sending(after_receiving(shop, [Delivery { part: id_of(shop, "Bolt"), number: 10 }]))
  expect shelves(sent) == "0 Cart, 0 Barrow, 0 Wheel, 12 Spoke, 9 Bolt"
  expect after_sending(sent) == sent
}

test "a delivery can't take the stock past the limit" {
  var shop = carts()
  set_stock(edit shop, "Bolt", max_count)
  delivery = Delivery { part: id_of(shop, "Bolt"), number: 1 }
  expect after_receiving(shop, [delivery]) fails Refusal.too_much_stock
}

test "deliveries of one part add up, and one for a deleted part refuses them all" {
  shop = carts()
  bolts = Delivery { part: id_of(shop, "Bolt"), number: 10 }
  expect shelves(after_receiving(shop, [bolts, bolts]))
    == "0 Cart, 0 Barrow, 0 Wheel, 0 Spoke, 20 Bolt"
  expect after_receiving(shop, [bolts, Delivery { part: 99, number: 1 }]) fails Refusal.gone
  expect after_receiving(shop, []) == shop
}

// The slow model fetches one piece from its shelf, or else makes it. It's false if it can't.
fn fetch_one(shop: Workshop, id: Id, edit left: Map<Id, Int>) -> Bool {
  if left[id] > 0 {
    left[id] -= 1
    return true
  }

  for inner, quantity in shop.item(id).contents {
    for _ in 0..quantity {
      if not fetch_one(shop, inner, edit left) { return false }
    }
  }

  not shop.item(id).contents.is_empty()
}

test "sending leaves what packing the order by hand would" (sketches: Sketches, is_bought: Bool) {
  var shop = from_sketches(sketches)
  if is_bought {
    list = shopping_list(shop, plan_for(shop, next_order(shop)))
    shop = after_receiving(shop, list.map(it => Delivery { part: it.part.id, number: it.bought() }))
  }

  var left = Map.of(shop.items, item => (item.id, Int(item.stock)))
  for product in shop.items {
    for _ in 0..product.ordered {
      if fetch_one(shop, product.id, edit left) { continue }
      expect after_sending(shop) fails Refusal.order_is_short
      return
    }
  }

  expect after_sending(shop).items
    == shop.items.map(item => Item { ..item, stock: left[item.id], ordered: 0 })
}
