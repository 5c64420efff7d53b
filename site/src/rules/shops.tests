// Workshops for the rules' tests.
import time { Date }
import ./item { Count, Id, Item }
import ./workshop { Workshop }

pub fn id_of(shop: Workshop, name: Str) -> Id {
  shop.named(name)?.id else panic("there's no {name}")
}

pub fn set_stock(edit shop: Workshop, name: Str, stock: Count) {
  shop.change(id_of(shop, name), :stock(stock))
}

// Puts a product on the first order, which is added if there's none.
pub fn set_order(edit shop: Workshop, name: Str, ordered: Count) {
  id = shop.orders.first()?.id else shop.add_order("Order")
  shop.change_order(id, :quantity(id_of(shop, name), ordered))
}

// Two products share a wheel, and bolts are used at two depths. The shelves are empty.
pub fn carts() -> Workshop {
  var shop = Workshop()
  cart = shop.add("Cart", :product)
  barrow = shop.add("Barrow", :product)
  wheel = shop.add("Wheel", :assembly)
  spoke = shop.add("Spoke", :part)
  bolt = shop.add("Bolt", :part)
  shop.nest(cart, wheel, 4)
  shop.nest(cart, bolt, 6)
  shop.nest(barrow, wheel, 1)
  shop.nest(wheel, spoke, 8)
  shop.nest(wheel, bolt, 1)
  shop
}

pub fn day(text: Str) -> Date { Date.parse(text) else panic("{text} isn't a date") }

pub fn order_id(shop: Workshop, name: Str) -> Id {
  shop.orders.first_where(order => order.name == name)?.id else panic("there's no {name}")
}

// The stock makes five lamps, and there are no orders.
fn lamps() -> Workshop {
  var shop = Workshop()
  lamp = shop.add("Lamp", :product)
  shop.add_inside(lamp, "Arm", :assembly, 2)
  shop.add_inside(lamp, "Shade", :part, 1)
  shop.add_inside(id_of(shop, "Arm"), "Screw", :part, 4)
  set_stock(edit shop, "Lamp", 1)
  set_stock(edit shop, "Arm", 3)
  set_stock(edit shop, "Shade", 4)
  set_stock(edit shop, "Screw", 20)
  shop.change(id_of(shop, "Shade"), :pack_size(4))
  shop.change(id_of(shop, "Screw"), :pack_size(50))
  shop
}

// Four orders compete for that stock.
pub fn four_orders() -> Workshop {
  var shop = lamps()
  for (name, due, number) in [
    ("Fair", "", 1),
    ("Hotel", "2099-03-10", 2),
    ("Cafe", "2099-03-01", 3),
    ("School", "2099-03-10", 1),
  ] {
    id = shop.add_order(name)
    shop.change_order(id, :due(Date.parse(due)))
    shop.change_order(id, :quantity(id_of(shop, "Lamp"), number))
  }

  shop
}

// Hotel wants more lamps and sconces than the stock makes, and Fair waits behind it.
pub fn short_hotel() -> Workshop {
  var shop = lamps()
  (lamp, sconce) = (id_of(shop, "Lamp"), shop.add("Sconce", :product))
  for name in ["Arm", "Shade"] { shop.nest(sconce, id_of(shop, name), 1) }
  (hotel, fair) = (shop.add_order("Hotel"), shop.add_order("Fair"))
  shop.change_order(hotel, :due(day("2099-03-10")))
  shop.change_order(hotel, :quantity(lamp, 6))
  shop.change_order(hotel, :quantity(sconce, 2))
  shop.change_order(fair, :quantity(lamp, 1))
  shop
}

// The same, with Fair due three weeks after Hotel.
pub fn hotel_then_fair() -> Workshop {
  var shop = short_hotel()
  shop.change_order(order_id(shop, "Fair"), :due(day("2099-04-01")))
  shop
}

// With 12 Frames, two parts run out together, so the Stool's card has one bar fewer.
pub fn stools(frames: Count) -> Workshop {
  var shop = Workshop()
  stool = shop.add("Stool", :product)
  for name in ["Frame", "Leg set", "Seat"] { shop.add_inside(stool, name, :part, 1) }
  set_stock(edit shop, "Frame", frames)
  set_stock(edit shop, "Leg set", 12)
  set_stock(edit shop, "Seat", 20)
  shop
}

pub type Few = Int where 0 <= it <= 2
pub type Pick = Int where 0 <= it <= 6
pub type Shelf = Int where 0 <= it <= 40
pub data Sketch { stock: Shelf, ordered: Few, pack: Pick, inside: [(Pick, Few); 3] }
pub type Sketches = [Sketch; 7]

// Builds a tangle of four assemblies and three parts, and an order, from generated numbers. A link
// that would make a loop is refused and left out, so an assembly may end up empty.
pub fn from_sketches(sketches: Sketches) -> Workshop {
  var shop = Workshop(), ids = List<Id>()
  for at, sketch in sketches {
    id = shop.add("Item {at}", if at < 4 { :product } else { :part })
    shop.change(id, :stock(if at < 4 { sketch.stock % 4 } else { sketch.stock * 3 }))
    if at < 4 { set_order(edit shop, "Item {at}", sketch.ordered * 2) }
    shop.change(id, :pack_size(sketch.pack + 1))
    ids.push(id)
  }

  for at, sketch in sketches[..4] {
    for (step, extra) in sketch.inside {
      shop.nest(ids[at], ids[(at + 1 + step) % 7], extra + 1) catch :inside_itself {}
    }
  }

  shop
}

// The same tangle with every number raised, so that some of its orders need a billion pieces.
pub fn enlarged(sketches: Sketches) -> Workshop {
  small = from_sketches(sketches)
  var shop = copy small
  for item in small.items {
    shop.change(item.id, :stock(item.stock * 8_000_000))
    if item.kind == :product {
      set_order(edit shop, item.name, small.orders[0].quantity(item.id) * 30_000_000)
    }
  }

  shop
}

// A slow model of an item's need, which asks each assembly in turn and has no limit.
pub fn need_of(shop: Workshop, item: Item, wanted: Map<Id, Int>) -> Int {
  var need = wanted.get(item.id) else 0
  for parent in shop.items {
    quantity = parent.contents.get(item.id) else continue
    need += quantity * max(need_of(shop, parent, wanted) - parent.stock, 0)
  }

  need
}

pub fn needs_a_billion(shop: Workshop, wanted: Map<Id, Int>) -> Bool {
  shop.items.any(item => need_of(shop, item, wanted) >= 1_000_000_000)
}

// What the whole book wants of each item.
pub fn all_wanted(shop: Workshop) -> Map<Id, Int> {
  Map.of(shop.items, item => (item.id, shop.orders.sum(order => order.wants.get(item.id) else 0)))
}

pub data OrderSketch { due: Few?, wants: [Few; 4] }
pub type OrderSketches = [OrderSketch; 4]

// Adds four more orders to a tangle. They have few dates to choose from, so many of them tie.
pub fn with_orders(take shop: Workshop, sketches: OrderSketches, scale: Int = 1) -> Workshop {
  for sketch in sketches {
    id = shop.add_order("Customer")
    shop.change_order(id, :due(sketch.due.map(it => day("2099-03-1{it}"))))
    for at, product in shop.products() {
      shop.change_order(id, :quantity(product.id, sketch.wants[at] * scale))
    }
  }

  shop
}
