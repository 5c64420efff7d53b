// The lemmas behind outline_of's claims. Most go to show that its rows add up to the plan, though
// the two are worked out in different ways.
part of outline

spec fn unmet(rows: [Row], id: Id) -> Int { demanded(rows, id) - promised(rows, id) }

spec fn asked_by(parent: Item, rows: [Row], id: Id) -> Int {
  unmet(rows, parent.id) * (parent.contents.get(id) else 0)
}

// How many of `id` go into all that `rows` leave to be built.
spec fn asked_for(items: [Item], rows: [Row], id: Id) -> Int {
  items.sum(parent => asked_by(parent, rows, id))
}

spec fn uses_stock_first(items: [Item], demand: Demand, rows: [Row]) -> Bool {
  every item in items {
    promised(rows, item.id) == min(demanded(rows, item.id), left_after(demand.earlier, item))
  }
}

// All that's ordered or asked for is in a row, though that may still be `waiting`.
spec fn is_balanced(items: [Item], demand: Demand, rows: [Row], waiting: [Row]) -> Bool {
  every item in items {
    demanded(rows, item.id) + demanded(waiting, item.id)
      == count(demand.products, item.id) + asked_for(items, rows, item.id)
  }
}

spec fn needs_no_extra(items: [Item], demand: Demand, rows: [Row]) -> Bool {
  every item in items {
    demanded(rows, item.id) <= count(demand.products, item.id) + asked_for(items, rows, item.id)
  }
}

// A product that has one row needs just what that row does.
proof fn the_only_row(rows: [Row], at: Int) {
  require 0 <= at < rows.size and rows[at].link is none
  require every other, row in rows { other == at or row.item != rows[at].item }
  claim row_count(rows, rows[at].item, none) == 1
  claim demanded(rows, rows[at].item) == rows[at].needed
}

// The order in which rows wait makes no difference to their counts.
proof fn more_rows_wait(before: [Row], under: [Row], waiting: [Row]) {
  require identical(waiting, before + under.reversed())
  claim every id: Id {
    demanded(waiting, id) == demanded(before, id) + demanded(under, id)
  }

  claim every id: Id {
    every parent: Int? {
      row_count(waiting, id, parent) == row_count(before, id, parent) + row_count(under, id, parent)
    }
  }
}

// The rows that are new hang from the new row, and no others do.
proof fn a_row_lists_its_contents(
  items: [Item],
  rows_before: [Row],
  waiting_before: [Row],
  rows: [Row],
  waiting: [Row],
  row: Row,
  under: [Row],
) {
  require lists_contents_once(items, rows_before, waiting_before)
  require identical(rows, rows_before + [row])
  require every earlier in rows_before { follows_its_parent(earlier, rows_before) }
  require every earlier in waiting_before { follows_its_parent(earlier, rows_before) }
  require every added in under { added.link is some(link) and link.parent == rows_before.size }
  require every id: Id {
    if is_inside(items, row.item, id) { row_count(under, id, rows_before.size) == 1 }
  }

  require every at in 0..rows.size {
    every id: Id {
      row_count(rows, id, at) + row_count(waiting, id, at)
        == row_count(rows_before, id, at)
          + row_count(waiting_before, id, at)
          + row_count(under, id, at)
    }
  }

  claim lists_contents_once(items, rows, waiting)

  prove every id: Id { row_count(waiting_before, id, rows_before.size) == 0 }
}

proof fn a_row_uses_stock_first(
  shop: Workshop,
  demand: Demand,
  before: [Row],
  rows: [Row],
  row: Row,
  item: Item,
) {
  require uses_stock_first(shop.items, demand, before) and identical(rows, before + [row])
  require row.item == item.id and any listed in shop.items { identical(listed, item) }
  require row.from_shelf
    == min(row.needed, left_after(demand.earlier, item) - promised(before, item.id))
  claim uses_stock_first(shop.items, demand, rows)
}

// A new row asks for its own contents, and leaves the other rows' as they were.
proof fn a_row_asks(shop: Workshop, before: [Row], rows: [Row], row: Row, item: Item, id: Id) {
  require identical(rows, before + [row])
  require row.item == item.id and any listed in shop.items { identical(listed, item) }
  claim asked_for(shop.items, rows, id)
    == asked_for(shop.items, before, id)
      + (row.needed - row.from_shelf) * (item.contents.get(id) else 0)

  at = shop.items.find_where(listed => listed.id == item.id) else return
  prove identical(shop.items[at], item)
  prove unmet(rows, item.id) == unmet(before, item.id) + row.needed - row.from_shelf
  prove every other: Id {
    other == item.id or unmet(rows, other) == unmet(before, other)
  }

  sum_differs_at(shop.items, at, it => asked_by(it, rows, id), it => asked_by(it, before, id))
}

// The rows never build more than the plan does, of each of the first `size` items.
proof fn rows_build_no_more(shop: Workshop, demand: Demand, plan: Plan, rows: [Row], size: Size) {
  require size <= shop.items.size and plans_it(shop.items, demand, plan)
  require uses_stock_first(shop.items, demand, rows) and needs_no_extra(shop.items, demand, rows)
  claim every at in 0..size {
    unmet(rows, shop.items[at].id) <= count(plan.short, shop.items[at].id)
  }

  if size == 0 { return }
  rows_build_no_more(shop, demand, plan, rows, size - 1)
  id = shop.items[size - 1].id
  sum_le(shop.items, above => asked_by(above, rows, id), above => used_by(above, plan.short, id))
}

// So if there's a plan, no row asks for too many to count.
proof fn rows_fit(shop: Workshop, demand: Demand, plan: Plan, rows: [Row]) {
  require plans_it(shop.items, demand, plan)
  require uses_stock_first(shop.items, demand, rows) and needs_no_extra(shop.items, demand, rows)
  claim every item in shop.items {
    count(demand.products, item.id) + asked_for(shop.items, rows, item.id) <= max_count
  }

  rows_build_no_more(shop, demand, plan, rows, shop.items.size)
  prove every item in shop.items {
    asked_for(shop.items, rows, item.id) <= used_up(shop.items, plan.short, item.id)
  }
}

// When a row stops waiting, all that's missing is its contents, which fit if there's a plan.
proof fn a_row_keeps_the_balance(
  shop: Workshop,
  demand: Demand,
  rows_before: [Row],
  waiting_before: [Row],
  rows: [Row],
  waiting: [Row],
  row: Row,
  item: Item,
) {
  require is_balanced(shop.items, demand, rows_before, waiting_before)
    and uses_stock_first(shop.items, demand, rows)
  require identical(rows, rows_before + [row])
  require every id: Id {
    demanded(waiting_before, id) == demanded(waiting, id) + demanded([row], id)
  }

  require row.item == item.id and any listed in shop.items { identical(listed, item) }
  claim every inner in shop.items {
    demanded(rows, inner.id)
        + demanded(waiting, inner.id)
        + (row.needed - row.from_shelf) * (item.contents.get(inner.id) else 0)
      == count(demand.products, inner.id) + asked_for(shop.items, rows, inner.id)
  }

  claim every plan: Plan {
    if plans_it(shop.items, demand, plan) {
      every _, quantity in item.contents { (row.needed - row.from_shelf) * quantity <= max_count }
    }
  }

  prove every id: Id {
    asked_for(shop.items, rows, id)
      == asked_for(shop.items, rows_before, id)
        + (row.needed - row.from_shelf) * (item.contents.get(id) else 0)
  } by {
    a_row_asks(shop, rows_before, rows, row, item, id)
  }

  prove every id: Id { demanded(waiting, id) >= 0 and demanded(rows, id) >= 0 }
  prove needs_no_extra(shop.items, demand, rows)
  prove every plan: Plan {
    if plans_it(shop.items, demand, plan) {
      every inner in shop.items {
        count(demand.products, inner.id) + asked_for(shop.items, rows, inner.id) <= max_count
      }
    }
  } by {
    rows_fit(shop, demand, plan, rows)
  }
}

// Once no row is waiting, they need just what the plan does, of each of the first `size` items.
proof fn rows_add_up(shop: Workshop, demand: Demand, plan: Plan, rows: [Row], size: Size) {
  require size <= shop.items.size and plans_it(shop.items, demand, plan)
  require uses_stock_first(shop.items, demand, rows) and is_balanced(shop.items, demand, rows, [])
  claim every at in 0..size {
    demanded(rows, shop.items[at].id) == count(plan.needed, shop.items[at].id)
      and unmet(rows, shop.items[at].id) == count(plan.short, shop.items[at].id)
  }

  if size == 0 { return }
  rows_add_up(shop, demand, plan, rows, size - 1)
  id = shop.items[size - 1].id
  sum_same(shop.items, above => asked_by(above, rows, id), above => used_by(above, plan.short, id))
}
