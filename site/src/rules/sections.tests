import ./book { serve }
import ./item { Count }
import ./outline { Link }
import ./plan { TooMany }
import ./shops {
  OrderSketches, Shelf, Sketches, carts, from_sketches, set_order, set_stock, with_orders,
}

fn outlined(shop: Workshop, max_rows: Size) -> List<Section> {
  sections_of(shop, serve(shop).shares, max_rows)
}

fn described(shop: Workshop) -> List<Text> {
  var lines = List<Text>()
  for section in outlined(shop, 100) {
    for at, row in section.outline.rows {
      path = section.outline.path(at).map(id => shop.item(id).name).join("/")
      lines.push("{path}: {row.from_shelf} of {row.needed}")
    }
  }

  lines
}

test "the upper branch gets the stock, and the lower one what's left" {
  var shop = carts()
  set_order(edit shop, "Cart", 1)
  set_order(edit shop, "Barrow", 3)
  set_stock(edit shop, "Wheel", 5)
  set_stock(edit shop, "Bolt", 7)
  expect described(shop) == [
    "Cart: 0 of 1",
    "Cart/Wheel: 4 of 4",
    "Cart/Wheel/Spoke: 0 of 0",
    "Cart/Wheel/Bolt: 0 of 0",
    "Cart/Bolt: 6 of 6",
    "Barrow: 0 of 3",
    "Barrow/Wheel: 1 of 3",
    "Barrow/Wheel/Spoke: 0 of 16",
    "Barrow/Wheel/Bolt: 1 of 2",
  ]
}

test "an outline says when it has been cut off" {
  expect not outlined(carts(), 9)[0].outline.is_cut_off
  expect outlined(carts(), 8)[0].outline.is_cut_off
  expect outlined(carts(), 8)[0].outline.rows.size == 8
}

test "each order's rows add up to its share" (sketches: Sketches, orders: OrderSketches) {
  shop = with_orders(from_sketches(sketches), orders)
  sections = outlined(shop, 5000)
  for at, share in serve(shop).shares {
    for item in shop.items {
      rows = sections[at].outline.rows.filter(row => row.item == item.id)
      expect rows.sum(row => row.needed) == count(share.plan.needed, item.id)
      expect rows.sum(row => row.from_shelf) == share.plan.from_shelf(item.id)
    }
  }
}

// The slow model finishes each branch before it starts the next.
fn unfold(
  shop: Workshop,
  id: Id,
  link: Link?,
  needed: Count,
  edit left: Map<Id, Int>,
  edit rows: List<Row>,
) {
  (position, from_shelf) = (rows.size, min(needed, left[id]))
  left[id] -= from_shelf
  rows.push(Row { item: id, link, needed, from_shelf })
  for inner, quantity in shop.item(id).contents {
    under = Link { parent: position, quantity }
    unfold(shop, inner, under, (needed - from_shelf) * quantity, edit left, edit rows)
  }
}

test "the rows are in order, wherever they're cut off" (
  sketches: Sketches,
  orders: OrderSketches,
  max_rows: Shelf,
) {
  shop = with_orders(from_sketches(sketches), orders)
  var whole = List<Section>(), left = Map.of(shop.items, item => (item.id, Int(item.stock)))
  for order in in_turn(shop.orders).map(it => some(it)) + [none] {
    var rows = List<Row>()
    for item in shop.items.sorted_by(item => item.id) {
      needed = order.map(it => it.quantity(item.id)) else 0
      is_idle = item.kind == :product and not shop.orders.any(it => it.wants.has(item.id))
      if needed > 0 or (order is none and is_idle) {
        unfold(shop, item.id, none, needed, edit left, edit rows)
      }
    }

    whole.push(Section { order, outline: Outline { rows, is_cut_off: false } })
  }

  all = whole.flat_map(section => section.outline.rows)
  expect outlined(shop, all.size) == whole
  short = outlined(shop, max_rows)
  expect short.flat_map(section => section.outline.rows) == all[..min(max_rows, all.size)]
  expect short.any(section => section.outline.is_cut_off) == (max_rows < all.size)
}

expect outlined(Workshop(), 0)
  == [Section { order: none, outline: Outline { rows: [], is_cut_off: false } }]

test "an outline counts right up to the limit, and is refused past it" {
  var shop = carts()
  set_order(edit shop, "Barrow", 999_999_999)
  set_stock(edit shop, "Wheel", 875_000_000)
  expect described(shop)[1..3]
    == ["Barrow/Wheel: 875000000 of 999999999", "Barrow/Wheel/Spoke: 0 of 999999992"]
  set_stock(edit shop, "Wheel", 874_999_999)
  demand = Demand { products: shop.orders[0].wants, earlier: Counts() }
  expect outline_of(shop, demand, 100) fails TooMany {}
}
