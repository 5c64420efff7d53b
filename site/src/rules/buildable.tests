import ./shops { Sketches, carts, from_sketches, id_of, set_stock }

fn described(limit: Limit) -> Text {
  "{limit.number}, then short of "
    + limit.runs_out.map(it => "{limit.missing(it)} {it.name}").join(" and ")
}

fn limit_for(shop: Workshop, name: Str) -> Text {
  described(buildable(shop, shop.named(name) else panic("there's no {name}")))
}

test "finished wheels count, and the bolts are shared by the cart and the wheels to build" {
  var shop = carts()
  set_stock(edit shop, "Wheel", 5)
  set_stock(edit shop, "Spoke", 500)
  set_stock(edit shop, "Bolt", 34)

  // Three carts take 18 bolts and 7 more for wheels. Four would take 24 and 11.
  expect limit_for(shop, "Cart") == "3, then short of 1 Bolt"
  expect limit_for(shop, "Barrow") == "39, then short of 1 Bolt"
}

test "parts that run out together are all named" {
  expect limit_for(carts(), "Cart") == "0, then short of 32 Spoke and 10 Bolt"
}

test "later limits suppose that what ran out has been restocked" {
  var shop = carts()
  set_stock(edit shop, "Wheel", 5)
  set_stock(edit shop, "Spoke", 500)
  set_stock(edit shop, "Bolt", 34)
  cart = shop.item(id_of(shop, "Cart"))
  expect limits(shop, cart, 5).map(described)
    == ["3, then short of 1 Bolt", "16, then short of 4 Spoke"]
  expect limits(shop, cart, 1).size == 1
}

test "products that are finished already aren't counted as buildable" {
  var shop = carts()
  set_stock(edit shop, "Barrow", 9)
  set_stock(edit shop, "Wheel", 2)
  expect limit_for(shop, "Barrow") == "2, then short of 8 Spoke and 1 Bolt"
}

test "an assembly with nothing in it can only come off the shelf" {
  var shop = carts()
  tray = shop.add("Tray", :assembly)
  shop.nest(id_of(shop, "Barrow"), tray, 1)
  set_stock(edit shop, "Wheel", 9)
  set_stock(edit shop, "Tray", 2)
  expect limit_for(shop, "Barrow") == "2, then short of 1 Tray"
  expect limit_for(shop, "Tray") == "0, then short of 1 Tray"
}

test "the largest stocks get an exact answer, or none" {
  var shop = carts()
  set_stock(edit shop, "Spoke", 999_999_991)
  set_stock(edit shop, "Bolt", max_count)
  expect limit_for(shop, "Barrow") == "124999998, then short of 1 Spoke"
  set_stock(edit shop, "Spoke", max_count)
  expect limit_for(shop, "Barrow") fails TooMany {}
}

// The slow model works as a person at the bench does, fetching or making one piece at a time.
fn build_one(shop: Workshop, item: Item, edit shelves: Map<Id, Int>) -> Bool {
  for id, quantity in item.contents {
    inner = shop.find(id) else panic("contents are in the list")
    for _ in 0..quantity {
      if (shelves.get(id) else 0) > 0 {
        shelves.get_or_insert(id, 0) -= 1
      } else if not build_one(shop, inner, edit shelves) {
        return false
      }
    }
  }

  not item.contents.is_empty()
}

test "the number matches building them one at a time" (sketches: Sketches) {
  shop = from_sketches(sketches)
  for product in shop.items {
    var shelves = Map.of(shop.items, item => (item.id, Int(item.stock))), built = 0
    while build_one(shop, product, edit shelves) { built += 1 }
    expect buildable(shop, product).number == built
  }
}

test "each later bar is what could be built after restocking those before it" (sketches: Sketches) {
  shop = from_sketches(sketches)
  for product in shop.products() {
    var restocked = copy shop, named = List<Id>()
    for bar in limits(shop, product, 9) {
      expect described(bar) == described(buildable(restocked, product))
      for item in bar.runs_out {
        restocked.change(item.id, :stock(1_000_000))
        named.push(item.id)
      }
    }

    inside = shop.within(product.id)
    unbuildable = shop.items.filter(item => inside.has(item.id) and item.contents.is_empty())
    expect named.sorted() == unbuildable.map(item => item.id).sorted()
  }
}
