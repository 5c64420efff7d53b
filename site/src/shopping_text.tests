import ./rules/plan { plan_for }
import ./rules/shopping { shopping_list }
import ./rules/shops { Sketches, from_sketches, need_of, on_order }

test "the table has a line for each part that's short, with that part's figures" (
  sketches: Sketches,
) {
  shop = from_sketches(sketches)
  lines = lines_of(shopping_list(shop, plan_for(shop, shop.orders[0].wants)))
  for part in shop.items {
    needed = need_of(shop, part, on_order(shop))
    var packs = 0
    while part.kind == :part and part.stock + packs * part.pack_size < needed { packs += 1 }
    expect lines.count(line => line.id == part.id) == min(packs, 1)
    line = lines.first_where(it => it.id == part.id) else continue
    expect (line.needed, line.stock, line.short) == (needed, part.stock, needed - part.stock)
    expect line.name == part.name and line.packs == packs and line.pack_size == part.pack_size
    expect line.spare == part.stock + packs * part.pack_size - needed
  }
}
