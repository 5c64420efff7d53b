import ./rules/book { serve }
import ./rules/order { in_turn }
import ./rules/shopping { shopping_list }
import ./rules/shops { OrderSketches, Sketches, from_sketches, need_of, all_wanted, with_orders }

test "the table has a line for each part that's short, with that part's figures" (
  sketches: Sketches,
  orders: OrderSketches,
) {
  shop = with_orders(from_sketches(sketches), orders)
  served = serve(shop)
  lines =
    lines_of(shopping_list(shop, served.total else panic("the orders are small")), served.shares)
  for part in shop.items {
    needed = need_of(shop, part, all_wanted(shop))
    var packs = 0
    while part.kind == :part and part.stock + packs * part.pack_size < needed { packs += 1 }
    expect lines.count(line => line.id == part.id) == min(packs, 1)
    line = lines.first_where(it => it.id == part.id) else continue
    expect (line.needed, line.stock, line.short) == (needed, part.stock, needed - part.stock)
    expect line.name == part.name and line.packs == packs and line.pack_size == part.pack_size
    expect line.spare == part.stock + packs * part.pack_size - needed

    // It's needed by the order that first takes the need past the stock.
    var so_far = Map<Id, Int>()
    for order in in_turn(shop.orders) {
      for product, number in order.wants { so_far.get_or_insert(product, 0) += number }
      if need_of(shop, part, so_far) > part.stock {
        expect line.needed_by == order.due
        break
      }
    }
  }
}
