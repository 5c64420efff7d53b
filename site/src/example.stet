// A lamp maker's workshop, for a first visit.
import time { Date }
import ./rules/item { Count, Id, Price, Quantity }
import ./rules/workshop { Workshop }

pub fn lamp_workshop() -> Workshop {
  var shop = Workshop()
  add_lamps(edit shop) catch refusal { panic("{refusal.message}") }
  shop
}

fn add_lamps(edit shop: Workshop) {
  (metal, electric, fixings) = ("Holt Metalworks", "Bright & Co", "Fastenry")
  shade = part(edit shop, "Enamel shade", 9, (4, 46.00, metal))
  base = part(edit shop, "Cast iron base", 8, (1, 12.50, metal))
  plate = part(edit shop, "Wall plate", 10, (5, 19.00, metal))
  tube = part(edit shop, "Brass tube", 600, (200, 14.80, metal), unit: "cm")
  holder = part(edit shop, "Bulb holder", 25, (10, 17.50, electric))
  cord = part(edit shop, "Fabric cord", 18, (25, 38.75, electric), unit: "m")
  plug = part(edit shop, "Plug", 14, (10, 12.00, electric))
  rose = part(edit shop, "Ceiling rose", 6, (2, 11.00, electric))
  spring = part(edit shop, "Tension spring", 16, (20, 9.60, fixings))
  nut = part(edit shop, "Wing nut", 40, (25, 6.25, fixings))
  screw = part(edit shop, "M4 screw", 64, (100, 4.90, fixings))

  head = assembly(edit shop, "Lamp head", 4, [(shade, 1), (holder, 1), (screw, 2)])
  pivot = assembly(edit shop, "Pivot joint", 6, [(nut, 1), (screw, 1)])
  arm = assembly(edit shop, "Swing arm", 5, [(tube, 35), (spring, 2), (pivot, 1)])
  lead = assembly(edit shop, "Power lead", 11, [(cord, 2), (plug, 1)])

  desk = assembly(edit shop, "Desk lamp", 2, [(head, 1), (arm, 2), (lead, 1), (base, 1)])
  wall = assembly(edit shop, "Wall light", 0, [(head, 1), (arm, 1), (plate, 1), (screw, 4)])
  pendant = assembly(edit shop, "Triple pendant", 0, [(head, 3), (cord, 3), (rose, 1)])
  for lamp in [desk, wall, pendant] { shop.change(lamp, :kind(:product)) }

  // The dates are far off, so that the example doesn't go late.
  sell(edit shop, "Harbor Cafe", Date.of(2099, 3, 1), [(desk, 7), (pendant, 1)])
  sell(edit shop, "Station Hotel", Date.of(2099, 3, 15), [(desk, 5), (wall, 6)])
  sell(edit shop, "Corner Gallery", none, [(pendant, 4)])
}

// A pack is its size, its price and who sells it.
fn part(
  edit shop: Workshop,
  name: Str,
  stock: Count,
  pack: (Quantity, Price, Str),
  unit: Str = "",
) -> Id {
  (size, price, supplier) = pack
  id = shop.add(name, :part)
  shop.change(id, :stock(stock))
  shop.change(id, :unit(unit))
  shop.change(id, :pack_size(size))
  shop.change(id, :pack_price(price))
  shop.change(id, :supplier(supplier))
  id
}

fn assembly(edit shop: Workshop, name: Str, stock: Count, contents: [(Id, Quantity)]) -> Id {
  id = shop.add(name, :assembly)
  shop.change(id, :stock(stock))
  for (child, quantity) in contents { shop.nest(id, child, quantity) }
  id
}

fn sell(edit shop: Workshop, customer: Str, due: Date?, wants: [(Id, Count)]) {
  id = shop.add_order(customer)
  shop.change_order(id, :due(due))
  for (product, number) in wants { shop.change_order(id, :quantity(product, number)) }
}
