import ./order { on_order }
import ./shops {
  OrderSketches, Sketches, day, enlarged, four_orders, from_sketches, id_of, need_of,
  needs_a_billion, order_id, with_orders,
}

fn listed(shop: Workshop, number: fn(Item) -> Int) -> Text {
  items = shop.items.filter(item => number(item) > 0).sorted_by(item => item.id)
  items.map(item => "{number(item)} {item.name}").join(", ")
}

// Each order in turn: how it stands, what it gets, and what it lacks.
pub fn described(shop: Workshop) -> List<Text> {
  serve(shop).shares.map(share => {
    gets = listed(shop, item => share.plan.from_shelf(item.id))
    lacks = share.lacking(shop).map(item => "{count(share.plan.short, item.id)} {item.name}")
    "{share.order.name} is {share.standing(shop).name} | {gets} | {lacks.join(", ")}"
  })
}

test "each order takes its share of what the earlier ones have left" {
  expect described(four_orders()) == [
    "Cafe is ready | 1 Lamp, 3 Arm, 2 Shade, 4 Screw | ",
    "Hotel is ready | 2 Shade, 16 Screw | ",
    "School is short |  | 1 Shade, 8 Screw",
    "Fair is short |  | 1 Shade, 8 Screw",
  ]
}

test "an order that's short keeps its share, though that would make a later one ready" {
  var shop = four_orders()
  shop.change_order(order_id(shop, "School"), :due(day("2020-01-01")))
  expect described(shop) == [
    "School is ready | 1 Lamp | ",
    "Cafe is ready | 3 Arm, 3 Shade, 12 Screw | ",
    "Hotel is short | 1 Shade, 8 Screw | 1 Shade, 8 Screw",
    "Fair is short |  | 1 Shade, 8 Screw",
  ]
}

test "the first order can take all the stock" {
  var shop = four_orders()
  shop.change_order(order_id(shop, "Cafe"), :quantity(id_of(shop, "Lamp"), 6))
  expect described(shop) == [
    "Cafe is short | 1 Lamp, 3 Arm, 4 Shade, 20 Screw | 1 Shade, 8 Screw",
    "Hotel is short |  | 2 Shade, 16 Screw",
    "School is short |  | 1 Shade, 8 Screw",
    "Fair is short |  | 1 Shade, 8 Screw",
  ]
}

test "a deleted order's share goes to the others" {
  var shop = four_orders()
  shop.delete_order(order_id(shop, "Cafe"))
  expect shop.items == four_orders().items
  expect described(shop) == [
    "Hotel is ready | 1 Lamp, 2 Arm, 1 Shade | ",
    "School is ready | 1 Arm, 1 Shade, 4 Screw | ",
    "Fair is ready | 1 Shade, 8 Screw | ",
  ]
}

test "the limit is on all the orders together, and passing it leaves earlier ones as they were" {
  var shop = four_orders()
  (school, lamp) = (order_id(shop, "School"), id_of(shop, "Lamp"))

  // That comes to 999,999,996 screws, and one more lamp takes 8.
  shop.change_order(school, :quantity(lamp, 124_999_996))
  expect serve(shop).total is not none and serve(shop).shares.size == 4
  shop.change_order(school, :quantity(lamp, 124_999_997))
  expect serve(shop).total is none and serve(shop).shares.size == 3
  expect described(shop)[..2] == described(four_orders())[..2]
}

// The slow model fetches one piece from its shelf, or else notes that it's short, and fetches
// whatever goes into it.
fn fetch(
  shop: Workshop,
  id: Id,
  edit left: Map<Id, Int>,
  edit got: List<Id>,
  edit short: List<Id>,
) {
  if left[id] > 0 {
    left[id] -= 1
    return got.push(id)
  }

  short.push(id)
  for inner, quantity in shop.item(id).contents {
    for _ in 0..quantity { fetch(shop, inner, edit left, edit got, edit short) }
  }
}

test "the shares match picking each order by hand" (sketches: Sketches, orders: OrderSketches) {
  shop = with_orders(from_sketches(sketches), orders)
  dates: List<Str> = ["2099-03-10", "2099-03-11", "2099-03-12", ""]
  turn =
    dates.flat_map(date => shop.orders.filter(it => (it.due.map(due => "{due}") else "") == date))
  shares = serve(shop).shares
  expect shares.map(share => share.order) == turn

  var left = Map.of(shop.items, item => (item.id, Int(item.stock)))
  for share in shares {
    var got = List<Id>(), short = List<Id>()
    for product, number in share.order.wants {
      for _ in 0..number { fetch(shop, product, edit left, edit got, edit short) }
    }

    for item in shop.items {
      expect share.plan.from_shelf(item.id) == got.count(id => id == item.id)
      expect count(share.plan.short, item.id) == short.count(id => id == item.id)
    }

    is_held_up = short.any(id => shop.item(id).contents.is_empty())
    expect (share.standing(shop) == :ready) == (not got.is_empty() and not is_held_up)
  }
}

test "there's a total unless the orders together need a billion" (
  sketches: Sketches,
  orders: OrderSketches,
) {
  shop = with_orders(enlarged(sketches), orders, scale: 15_000_000)
  wanted = Map.of(shop.items, item => (item.id, on_order(shop.orders, item.id)))
  if serve(shop).total is some(total) {
    expect shop.items.all(item => count(total.needed, item.id) == need_of(shop, item, wanted))
  } else {
    expect needs_a_billion(shop, wanted)
  }
}
