import ./plan { plan_for }
import ./shops { Sketches, carts, from_sketches, id_of, set_order, set_stock }

fn list_for(shop: Workshop) -> List<Purchase> {
  shopping_list(shop, plan_for(shop, shop.orders[0].wants))
}

test "shortages from every branch are added up before they're rounded to packs" {
  var shop = carts()
  set_order(edit shop, "Cart", 1)
  set_order(edit shop, "Barrow", 1)
  shop.change(id_of(shop, "Spoke"), :pack_size(20))
  shop.change(id_of(shop, "Spoke"), :pack_price(3.25))
  shop.change(id_of(shop, "Bolt"), :pack_size(10))
  list = list_for(shop)
  expect list.map(it => "{it.part.name}: {it.short} short, {it.packs} packs, {it.spare()} spare")
    == ["Spoke: 40 short, 2 packs, 0 spare", "Bolt: 11 short, 2 packs, 9 spare"]
  expect total_cost(list) == Money.units(650)
}

test "an empty assembly is pointed out, and isn't bought" {
  var shop = carts()
  tray = shop.add("Tray", :assembly)
  shop.nest(id_of(shop, "Barrow"), tray, 1)
  set_order(edit shop, "Barrow", 1)
  set_stock(edit shop, "Wheel", 1)
  expect list_for(shop).is_empty()
  expect empty_assemblies(shop, plan_for(shop, shop.orders[0].wants)).map(item => item.id) == [tray]
}

test "once the list is bought, there's nothing more to buy" (sketches: Sketches) {
  var shop = from_sketches(sketches)
  for line in list_for(shop) {
    shop.change(line.part.id, :stock(line.part.stock + line.bought()))
  }

  expect list_for(shop).is_empty()
}
