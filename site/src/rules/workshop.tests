fn names(shop: Workshop) -> List<Text> { shop.items.map(item => item.name) }

test "an assembly is listed above its contents, whichever was entered first" {
  var shop = Workshop()
  spoke = shop.add("Spoke", :part)
  wheel = shop.add("Wheel", :assembly)
  cart = shop.add("Cart", :product)
  shop.nest(wheel, spoke, 8)
  shop.nest(cart, wheel, 4)
  expect names(shop) == ["Cart", "Wheel", "Spoke"]
  expect shop.within(wheel) == Set.of([wheel, spoke])
}

test "nothing goes inside itself, until the link between the two is taken out" {
  var shop = Workshop()
  cart = shop.add("Cart", :product)
  axle = shop.add("Axle", :assembly)
  wheel = shop.add("Wheel", :assembly)
  shop.nest(cart, axle, 2)
  shop.nest(axle, wheel, 2)
  expect shop.nest(cart, cart, 1) fails Refusal.inside_itself
  expect shop.nest(wheel, cart, 1) fails Refusal.inside_itself
  shop.take_out(axle, wheel)
  shop.nest(wheel, cart, 1)
  expect names(shop) == ["Wheel", "Cart", "Axle"]
}

test "a part has no contents" {
  var shop = Workshop()
  wheel = shop.add("Wheel", :assembly)
  spoke = shop.add("Spoke", :part)
  expect shop.nest(spoke, wheel, 1) fails Refusal.part_with_contents
  shop.nest(wheel, spoke, 8)
  expect shop.change(wheel, :kind(:part)) fails Refusal.part_with_contents
}

test "names are trimmed, and are neither blank nor shared" {
  var shop = Workshop()
  nut = shop.add("  Écrou ", :part)
  bolt = shop.add("Bolt", :part)
  expect shop.add(" ", :part) fails Refusal.blank_name
  expect shop.add("écrou ", :assembly) fails Refusal.name_taken
  expect shop.change(nut, :name("BOLT")) fails Refusal.name_taken
  shop.change(bolt, :name("BOLT "))
  expect names(shop) == ["Écrou", "BOLT"]
}

test "a product that becomes an assembly leaves the order" {
  var shop = Workshop()
  cart = shop.add("Cart", :product)
  order = shop.add_order("Farm")
  shop.change_order(order, :quantity(cart, 3))
  expect shop.orders[0].quantity(cart) == 3
  shop.change(cart, :kind(:assembly))
  expect shop.orders[0].quantity(cart) == 0
}

test "a deleted assembly leaves its products, and its parts stay" {
  var shop = Workshop()
  cart = shop.add("Cart", :product)
  wheel = shop.add("Wheel", :assembly)
  spoke = shop.add("Spoke", :part)
  shop.nest(cart, wheel, 4)
  shop.nest(cart, spoke, 1)
  shop.nest(wheel, spoke, 8)
  shop.delete(wheel)
  expect names(shop) == ["Cart", "Spoke"]
  expect shop.items[0].contents.keys() == [spoke]
  expect shop.delete(wheel) fails Refusal.gone
}

fn saved(first: Str, second: Str, second_id: Int = 2) -> Workshop? {
  a = `{"id":1,"name":"A","kind":"product","contents":` + first + `}`
  b = `{"id":` + "{second_id}" + `,"name":"B","kind":"assembly","contents":` + second + `}`
  json.try_decode<Workshop>(`{"items":[` + "{a},{b}" + `]}`)
}

test "saved text isn't read if it has a loop, a missing item, a repeated id or a zero quantity" {
  expect saved("[[2,4]]", "[]") is not none
  expect saved("[[2,4]]", "[[1,1]]") is none
  expect saved("[[3,4]]", "[]") is none
  expect saved("[]", "[]", second_id: 1) is none
  expect saved("[[2,0]]", "[]") is none
}

test "a new item that's refused a place inside a part isn't left on the shelves" {
  var shop = Workshop()
  bolt = shop.add("Bolt", :part)
  expect shop.add_inside(bolt, "Thread", :part, 1) fails Refusal.part_with_contents
  expect names(shop) == ["Bolt"]
}

test "items can be added after a file has used the largest id" {
  var shop = saved("[]", "[]", second_id: 1 << 56) else panic("that's a valid id")
  nut = shop.add("Nut", :part)
  bolt = shop.add("Bolt", :part)
  expect (nut, bolt) == (0, 2) and names(shop) == ["A", "B", "Nut", "Bolt"]
}

test "names that differ in case are one item, and those that differ in inner spaces are two" {
  var shop = Workshop()
  for name in ["R 1 MΩ", "R  1 MΩ", "R\u{a0}1 MΩ"] { _ = shop.add(name, :part) }
  expect shop.items.size == 3 and shop.named("R 1 mΩ")?.name == "R 1 MΩ"
}
