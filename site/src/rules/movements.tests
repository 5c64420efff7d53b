import ./book { described }
import ./shopping { shopping_list }
import ./shops {
  Few, OrderSketches, Sketches, carts, short_hotel, four_orders, from_sketches, id_of, order_id,
  set_stock, with_orders,
}

fn shelves(shop: Workshop) -> Text { shop.items.map(it => "{it.stock} {it.name}").join(", ") }

fn send_all(shop: Workshop, id: Id) -> Workshop {
  after_sending(shop, id, shop.find_order(id)?.wants else Counts())
}

fn send_some(shop: Workshop, order: Str, going: [(Str, Count)]) -> Workshop {
  after_sending(shop, order_id(shop, order), Map.of(going, it => (id_of(shop, it.0), it.1)))
}

test "a sent order uses finished things first, and then the parts for the rest" {
  var shop = carts()
  order = shop.add_order("Farm")
  shop.change_order(order, :quantity(id_of(shop, "Cart"), 2))
  set_stock(edit shop, "Cart", 1)
  set_stock(edit shop, "Wheel", 3)
  set_stock(edit shop, "Spoke", 20)
  set_stock(edit shop, "Bolt", 6)
  expect send_all(shop, order) fails Unsendable.lacking(_, _)

  sent =
    send_all(after_receiving(shop, [Delivery { part: id_of(shop, "Bolt"), number: 10 }]), order)
  expect shelves(sent) == "0 Cart, 0 Barrow, 0 Wheel, 12 Spoke, 9 Bolt"
  expect send_all(sent, order) fails Refusal.not_counted
}

test "an order that's sent out of turn takes just its own share" {
  var shop = four_orders()
  sent = send_all(shop, order_id(shop, "Hotel"))
  expect shelves(sent) == "1 Lamp, 3 Arm, 2 Shade, 4 Screw"
  expect described(sent) == described(shop).filter(line => not line.starts_with("Hotel"))
  expect send_all(sent, order_id(shop, "School")) fails Unsendable.lacking(_, _)
  empty = shop.add_order("Inn")
  expect send_all(shop, empty) fails Unsendable.nothing
}

test "some of a short order goes, and the rest lacks what it did" {
  sent = send_some(short_hotel(), "Hotel", [("Lamp", 3)])
  expect described(sent) == [
    "Hotel is short | 2 Shade, 16 Screw | 16 Screw, 3 Shade",
    "Fair is short |  | 8 Screw, 1 Shade",
  ]
}

test "a sending can't have what an earlier order holds, even one that's short" {
  expect send_some(short_hotel(), "Fair", [("Lamp", 1)]) fails Unsendable.lacking(_, _)
}

test "a sending has to be something, and no more than the order wants" {
  shop = short_hotel()
  sconce = id_of(shop, "Sconce")
  expect send_some(shop, "Hotel", [("Lamp", 1), ("Sconce", 3)]) fails Unsendable.out_of_range(
    sconce
  )
  expect send_some(shop, "Hotel", [("Screw", 1)]) fails Unsendable.out_of_range(_)
  expect send_some(shop, "Hotel", [("Lamp", 0), ("Sconce", 0)]) fails Unsendable.nothing
}

test "none of an order past the limit can go, but some of an earlier one can" {
  var shop = short_hotel()
  shop.change_order(order_id(shop, "Fair"), :quantity(id_of(shop, "Lamp"), max_count))
  set_stock(edit shop, "Lamp", 10)
  expect send_some(shop, "Fair", [("Lamp", 1)]) fails Refusal.not_counted
  expect send_some(shop, "Hotel", [("Lamp", 1)]).item(id_of(shop, "Lamp")).stock == 9
}

test "a delivery can't take the stock past the limit" {
  var shop = carts()
  set_stock(edit shop, "Bolt", max_count)
  delivery = Delivery { part: id_of(shop, "Bolt"), number: 1 }
  expect after_receiving(shop, [delivery]) fails Refusal.too_much_stock
}

test "deliveries of one part add up, and one for a deleted part refuses them all" {
  shop = carts()
  bolts = Delivery { part: id_of(shop, "Bolt"), number: 10 }
  expect shelves(after_receiving(shop, [bolts, bolts]))
    == "0 Cart, 0 Barrow, 0 Wheel, 0 Spoke, 20 Bolt"
  expect after_receiving(shop, [bolts, Delivery { part: 99, number: 1 }]) fails Refusal.gone
  expect after_receiving(shop, []) == shop
}

// The slow model fetches one piece from its shelf, or else all that it can toward making one. It's
// false if that isn't enough.
fn fetch_one(shop: Workshop, id: Id, edit left: Map<Id, Int>) -> Bool {
  if left[id] > 0 {
    left[id] -= 1
    return true
  }

  var is_whole = not shop.item(id).contents.is_empty()
  for inner, quantity in shop.item(id).contents {
    for _ in 0..quantity {
      if not fetch_one(shop, inner, edit left) { is_whole = false }
    }
  }

  is_whole
}

test "sending takes what packing by hand would, and changes no other share" (
  sketches: Sketches,
  orders: OrderSketches,
  is_bought: Bool,
) {
  var shop = with_orders(from_sketches(sketches), orders)
  if is_bought {
    list = shopping_list(shop, serve(shop).total else panic("the orders are small"))
    shop = after_receiving(shop, list.map(it => Delivery { part: it.part.id, number: it.bought() }))
  }

  var left = Map.of(shop.items, item => (item.id, Int(item.stock)))
  for at, order in serve(shop).shares.map(share => share.order) {
    before = copy left
    var is_whole = not order.wants.is_empty()
    for product, number in order.wants {
      for _ in 0..number {
        if not fetch_one(shop, product, edit left) { is_whole = false }
      }
    }

    if not is_whole {
      if order.wants.is_empty() {
        expect send_all(shop, order.id) fails Unsendable.nothing
      } else {
        expect send_all(shop, order.id) fails Unsendable.lacking(_, _)
      }

      continue
    }

    sent = send_all(shop, order.id)
    expect sent.items
      == shop.items.map(it => Item { ..it, stock: it.stock - (before[it.id] - left[it.id]) })
    expect sent.orders == shop.orders.filter(other => other.id != order.id)
    expect described(sent) == described(shop)[..at] + described(shop)[at + 1..]
  }
}

fn fetch_all(shop: Workshop, wanted: Counts, edit left: Map<Id, Int>) -> Bool {
  var is_whole = true
  for product, number in wanted {
    for _ in 0..number {
      if not fetch_one(shop, product, edit left) { is_whole = false }
    }
  }

  is_whole
}

test "some of an order takes what packing by hand would, and the rest can follow it" (
  sketches: Sketches,
  orders: OrderSketches,
  kept: [Few; 4],
) {
  shop = with_orders(from_sketches(sketches), orders)
  var left = Map.of(shop.items, item => (item.id, Int(item.stock)))
  for at, share in serve(shop).shares {
    (order, before) = (share.order, copy left)
    _ = fetch_all(shop, order.wants, edit left)

    var going = Counts(), rest = Counts()
    for place, product in shop.products() {
      staying = min(Count(kept[place]), order.quantity(product.id))
      going[product.id] = order.quantity(product.id) - staying
      if staying > 0 { rest[product.id] = staying }
    }

    var unpacked = copy before
    if going.values().sum() == 0 {
      expect after_sending(shop, order.id, going) fails Unsendable.nothing
    } else if not fetch_all(shop, going, edit unpacked) {
      expect after_sending(shop, order.id, going) fails Unsendable.lacking(_, _)
    } else {
      sent = after_sending(shop, order.id, going)
      expect sent.items
        == shop.items.map(it => Item { ..it, stock: it.stock - (before[it.id] - unpacked[it.id]) })
      if rest.is_empty() { continue }
      expect sent.orders
        == shop.orders.map(it => if it.id == order.id { Order { ..it, wants: rest } } else { it })
      (was, now) = (described(shop), described(sent))
      expect now[..at] == was[..at] and now[at + 1..] == was[at + 1..]
      if share.standing(shop) == :ready {
        expect send_all(sent, order.id) == send_all(shop, order.id)
      }
    }
  }
}
