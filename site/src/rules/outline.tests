import ./plan { next_order, plan_for }
import ./shops { Shelf, Sketches, carts, from_sketches, set_order, set_stock }

fn described(shop: Workshop) -> List<Text> {
  outline = outline_of(shop, 100)
  var lines = List<Text>()
  for at, row in outline.rows {
    path = outline.path(at).map(id => shop.item(id).name).join("/")
    lines.push("{path}: {row.from_shelf} of {row.needed}")
  }

  lines
}

test "the upper branch gets the stock, and the lower one what's left" {
  var shop = carts()
  set_order(edit shop, "Cart", 1)
  set_order(edit shop, "Barrow", 3)
  set_stock(edit shop, "Wheel", 5)
  set_stock(edit shop, "Bolt", 7)
  expect described(shop) == [
    "Cart: 0 of 1",
    "Cart/Wheel: 4 of 4",
    "Cart/Wheel/Spoke: 0 of 0",
    "Cart/Wheel/Bolt: 0 of 0",
    "Cart/Bolt: 6 of 6",
    "Barrow: 0 of 3",
    "Barrow/Wheel: 1 of 3",
    "Barrow/Wheel/Spoke: 0 of 16",
    "Barrow/Wheel/Bolt: 1 of 2",
  ]
}

test "an outline says when it has been cut off" {
  expect not outline_of(carts(), 9).is_cut_off
  expect outline_of(carts(), 8).is_cut_off
  expect outline_of(carts(), 8).rows.size == 8
}

test "each item's rows add up to the plan" (sketches: Sketches) {
  shop = from_sketches(sketches)
  (outline, plan) = (outline_of(shop, 1000), plan_for(shop, next_order(shop)))
  for item in shop.items {
    rows = outline.rows.filter(row => row.item == item.id)
    expect rows.sum(row => row.needed) == count(plan.needed, item.id)
    expect rows.sum(row => row.from_shelf) == plan.from_shelf(item.id)
  }
}

// The slow model finishes each branch before it starts the next.
fn unfold(shop: Workshop, id: Id, link: Link?, needed: Count, edit rows: List<Row>) {
  (item, position) = (shop.item(id), rows.size)
  left = item.stock - rows.filter(row => row.item == id).sum(row => row.from_shelf)
  rows.push(Row { item: id, link, needed, from_shelf: min(needed, left) })
  for inner, quantity in item.contents {
    unfold(
      shop,
      inner,
      Link { parent: position, quantity },
      max(needed - left, 0) * quantity,
      edit rows,
    )
  }
}

test "the rows are in order, wherever they're cut off" (sketches: Sketches, max_rows: Shelf) {
  shop = from_sketches(sketches)
  var rows = List<Row>()
  for item in shop.items.sorted_by(item => item.id) {
    if item.kind == :product { unfold(shop, item.id, none, item.ordered, edit rows) }
  }

  expect outline_of(shop, rows.size) == Outline { rows: copy rows, is_cut_off: false }
  expect outline_of(shop, max_rows)
    == Outline { rows: rows[..min(max_rows, rows.size)], is_cut_off: max_rows < rows.size }
}

expect outline_of(Workshop(), 0) == Outline { rows: [], is_cut_off: false }

test "an outline counts right up to the limit, and is refused past it" {
  var shop = carts()
  set_order(edit shop, "Barrow", 999_999_999)
  set_stock(edit shop, "Wheel", 875_000_000)
  expect described(shop)[6..8]
    == ["Barrow/Wheel: 875000000 of 999999999", "Barrow/Wheel/Spoke: 0 of 999999992"]
  set_stock(edit shop, "Wheel", 874_999_999)
  expect described(shop) fails TooMany {}
}
