// Workshops that are far larger or deeper than the example.
import ../rules/item { Id }
import ../rules/shops { set_order }
import ../rules/workshop { Workshop }

// It has 20 products, each made of 5 of 80 assemblies, each made of 10 of 400 parts.
pub fn catalog() -> Workshop {
  var shop = Workshop(), parts = List<Id>(), assemblies = List<Id>()
  for n in 0..400 {
    parts.push(shop.add("Part {n}", :part))
    shop.change(parts[n], :stock(n))
  }

  for n in 0..80 {
    assemblies.push(shop.add("Assembly {n}", :assembly))
    for line in 0..10 { shop.nest(assemblies[n], parts[(n * 5 + line) % 400], 2) }
  }

  for n in 0..20 {
    product = shop.add("Product {n}", :product)
    set_order(edit shop, "Product {n}", 10)
    for line in 0..5 { shop.nest(product, assemblies[(n * 4 + line) % 80], 1) }
  }

  shop
}

// Each level holds the next one twice, by two ways, so one product takes 2 to the 25th bolts.
pub fn doubling() -> Workshop {
  var shop = Workshop()
  var inner = shop.add("Bolt", :part)
  for level in 1..=25 {
    outer = shop.add("Level {level}", if level == 25 { :product } else { :assembly })
    wrapper = shop.add("Wrapper {level}", :assembly)
    shop.nest(wrapper, inner, 1)
    shop.nest(outer, inner, 1)
    shop.nest(outer, wrapper, 1)
    inner = outer
  }

  set_order(edit shop, "Level 25", 1)
  shop
}

// One product is ordered, and each level holds two of the next.
pub fn chain(levels: Int) -> Workshop {
  var shop = Workshop()
  var outer = shop.add("Clock", :product)
  set_order(edit shop, "Clock", 1)
  for level in 1..=levels {
    inner = shop.add("Gear train {level}", if level == levels { :part } else { :assembly })
    shop.nest(outer, inner, 2)
    outer = inner
  }

  shop
}

// The catalog with more orders, each for three of its products.
pub fn busy_catalog(orders: Int) -> Workshop {
  var shop = catalog()
  products = shop.products()
  for n in 0..orders {
    id = shop.add_order("Customer {n}")
    shop.change_order(id, :due(shops.day("2099-01-01").plus_days(n * 7 % 365)))
    for line in 0..3 {
      shop.change_order(id, :quantity(products[(n + line * 7) % 20].id, 1))
    }
  }

  shop
}
