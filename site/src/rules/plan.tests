import ./shops {
  Sketches, carts, enlarged, id_of, need_of, needs_a_billion, all_wanted, set_order, set_stock,
}

// What's needed of an item, what comes off the shelf, and what's short.
fn figures(shop: Workshop, name: Str) -> (Int, Int, Int) {
  (plan, id) = (plan_for(shop, shop.orders[0].wants), id_of(shop, name))
  (count(plan.needed, id), plan.from_shelf(id), count(plan.short, id))
}

test "quantities multiply downward, and add up across branches and products" {
  var shop = carts()
  set_order(edit shop, "Cart", 3)
  set_order(edit shop, "Barrow", 2)
  expect figures(shop, "Wheel") == (14, 0, 14)
  expect figures(shop, "Spoke") == (112, 0, 112)
  expect figures(shop, "Bolt") == (32, 0, 32)
}

test "only the wheels that aren't on the shelf are broken down" {
  var shop = carts()
  set_order(edit shop, "Cart", 1)
  set_order(edit shop, "Barrow", 3)
  set_stock(edit shop, "Wheel", 5)
  set_stock(edit shop, "Bolt", 7)
  expect figures(shop, "Wheel") == (7, 5, 2)
  expect figures(shop, "Spoke") == (16, 0, 16)
  expect figures(shop, "Bolt") == (8, 7, 1)
}

test "a finished product on the shelf needs nothing" {
  var shop = carts()
  set_order(edit shop, "Cart", 2)
  set_stock(edit shop, "Cart", 3)
  expect figures(shop, "Cart") == (2, 2, 0)
  expect figures(shop, "Bolt") == (0, 0, 0)
}

test "a plan has only the stock that earlier needs leave" {
  var shop = carts()
  set_order(edit shop, "Cart", 1)
  set_stock(edit shop, "Wheel", 5)
  set_stock(edit shop, "Bolt", 4)
  earlier = plan_for(shop, shop.orders[0].wants).needed
  plan = plan_after(shop, earlier, shop.orders[0].wants)
  (wheel, bolt) = (id_of(shop, "Wheel"), id_of(shop, "Bolt"))
  expect plan.from_shelf(wheel) == 1 and count(plan.short, wheel) == 3
  expect plan.from_shelf(bolt) == 0 and count(plan.short, bolt) == 9
}

test "counting goes right up to the limit, and is refused past it" {
  var shop = carts()
  set_order(edit shop, "Barrow", max_count)
  set_stock(edit shop, "Wheel", 875_000_000)
  expect figures(shop, "Wheel") == (999_999_999, 875_000_000, 124_999_999)
  expect figures(shop, "Spoke") == (999_999_992, 0, 999_999_992)
  set_stock(edit shop, "Wheel", 874_999_999)
  expect figures(shop, "Spoke") fails TooMany {}
}

expect plan_for(Workshop(), Counts()).needed.is_empty()

test "a large order is refused just when it needs a billion of something" (sketches: Sketches) {
  shop = enlarged(sketches)
  if needs_a_billion(shop, all_wanted(shop)) {
    expect plan_for(shop, shop.orders[0].wants) fails TooMany {}
  } else {
    plan = plan_for(shop, shop.orders[0].wants)
    expect shop.items.all(
      item => count(plan.needed, item.id) == need_of(shop, item, all_wanted(shop))
    )
  }
}
