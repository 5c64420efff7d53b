// Unfolds some products into one row for each place where an item is used, and shares the stock out
// among those rows from the top down.
import ./edit_terms { has_product, is_inside }
import ./item { Count, Id, Item, Quantity, max_count }
import ./plan { Counts, Plan, TooMany, count, is_plan_after, left_after, used_by, used_up }
import ./workshop { Workshop }

part outline_lemmas

// Where a row hangs: the position of its assembly's row, and how many go into one of those.
pub data Link { parent: Size, quantity: Quantity }

// A product's row has no link.
pub data Row { item: Id, link: Link?, needed: Count, from_shelf: Count = 0 }
  where from_shelf <= needed

pub fn Row.short(self) -> Count { @needed - @from_shelf }

pub data Outline { rows: List<Row>, is_cut_off: Bool }

// The products to unfold, with how many of each are wanted, and what `earlier` orders need.
pub data Demand { products: Counts, earlier: Counts }

pub spec fn plans_it(items: [Item], demand: Demand, plan: Plan) -> Bool {
  is_plan_after(items, demand.earlier, demand.products, plan)
}

spec fn demanded(rows: [Row], id: Id) -> Int {
  rows.sum(row => if row.item == id { row.needed } else { 0 })
}

pub spec fn promised(rows: [Row], id: Id) -> Int {
  rows.sum(row => if row.item == id { row.from_shelf } else { 0 })
}

// A row is needed only for those of its assembly that aren't coming off the shelf.
spec fn follows_its_parent(row: Row, rows: [Row]) -> Bool {
  if row.link is some(link) {
    link.parent < rows.size
      and row.needed == (rows[link.parent].needed - rows[link.parent].from_shelf) * link.quantity
  } else {
    true
  }
}

// A top row is a product with its order. Any other is a line of its assembly's contents.
spec fn is_called_for(row: Row, above: [Row], items: [Item], demand: Demand) -> Bool {
  if row.link is some(link) {
    link.parent < above.size and any assembly in items {
      assembly.id == above[link.parent].item and assembly.contents.get(row.item) == link.quantity
    }
  } else {
    any item in items {
      item.id == row.item and item.kind == :product and demand.products.get(item.id) == row.needed
    }
  }
}

// A row takes all that it needs, or else all that the rows above it have left.
spec fn takes_its_share(row: Row, above: [Row], items: [Item], demand: Demand) -> Bool {
  any item in items {
    item.id == row.item
      and row.from_shelf
        == min(row.needed, left_after(demand.earlier, item) - promised(above, item.id))
  }
}

// How many rows for `id` hang from the row at `parent`, or from nothing if that's none.
pub spec fn row_count(rows: [Row], id: Id, parent: Int?) -> Int {
  rows.count(
    row => row.item == id
      and if row.link is some(link) { parent == Int(link.parent) } else { parent is none }
  )
}

// Each of a row's contents has just one row beneath it, though that may still be `waiting`.
spec fn lists_contents_once(items: [Item], rows: [Row], waiting: [Row]) -> Bool {
  every at, row in rows {
    every id: Id {
      if is_inside(items, row.item, id) {
        row_count(rows, id, at) + row_count(waiting, id, at) == 1
      }
    }
  }
}

pub spec fn adds_up_to(plan: Plan, rows: [Row], items: [Item]) -> Bool {
  every item in items {
    demanded(rows, item.id) == count(plan.needed, item.id)
      and promised(rows, item.id) == plan.from_shelf(item.id)
  }
}

// Assemblies that are reused at many levels can double the rows at each, so it stops at `max_rows`.
pub fn outline_of(shop: Workshop, demand: Demand, max_rows: Size) -> Outline {
  proved require every id, _ in demand.products { has_product(shop.items, id) }
  claim terminates
  claim never panics

  // One piece of stock is never promised to two branches.
  claim if succeeds {
    every item in shop.items {
      promised(result.rows, item.id) <= left_after(demand.earlier, item)
    }
  }

  claim if succeeds {
    every row in result.rows { follows_its_parent(row, result.rows) }
  }

  claim if succeeds {
    every at, row in result.rows {
      is_called_for(row, result.rows[..at], shop.items, demand)
        and takes_its_share(row, result.rows[..at], shop.items, demand)
    }
  }

  // Unless it's cut off, it has each product once, and each of a row's contents once beneath it.
  claim if succeeds and not result.is_cut_off {
    every item in shop.items {
      if demand.products.has(item.id) { row_count(result.rows, item.id, none) == 1 }
    }
  }

  claim if succeeds and not result.is_cut_off { lists_contents_once(shop.items, result.rows, []) }

  claim if succeeds {
    if result.is_cut_off { result.rows.size == max_rows } else { result.rows.size <= max_rows }
  }

  // There's an outline whenever the order can be counted, and a whole one agrees with the plan.
  claim if fails {
    not any plan: Plan { plans_it(shop.items, demand, plan) }
  }

  claim if succeeds and not result.is_cut_off {
    every plan: Plan {
      if plans_it(shop.items, demand, plan) { adds_up_to(plan, result.rows, shop.items) }
    }
  }

  var rows = List<Row>(), taken = Counts()
  var waiting = product_rows(shop, demand).reversed()
  while rows.size < max_rows {
    invariant every item in shop.items { promised(rows, item.id) == count(taken, item.id) }
    invariant every item in shop.items { count(taken, item.id) <= left_after(demand.earlier, item) }
    invariant every row in rows { follows_its_parent(row, rows) }
    invariant every row in waiting { follows_its_parent(row, rows) }
    invariant rows.size <= max_rows
    invariant every row in waiting { is_called_for(row, rows, shop.items, demand) }
    invariant every at, row in rows { is_called_for(row, rows[..at], shop.items, demand) }
    invariant every at, row in rows { takes_its_share(row, rows[..at], shop.items, demand) }
    invariant every item in shop.items {
      if demand.products.has(item.id) {
        row_count(rows, item.id, none) + row_count(waiting, item.id, none) == 1
      }
    }

    invariant lists_contents_once(shop.items, rows, waiting)
    invariant uses_stock_first(shop.items, demand, rows)
    invariant is_balanced(shop.items, demand, rows, waiting)

    spec (rows_before, waiting_before) = (rows, waiting)
    next = waiting.pop() else break
    item = shop.item(next.item)
    row = Row {
      ..next,
      from_shelf: min(next.needed, left_after(demand.earlier, item) - count(taken, item.id)),
    }

    taken[item.id] = count(taken, item.id) + row.from_shelf
    rows.push(row)
    prove every id: Id {
      row_count(rows, id, none) + row_count(waiting, id, none)
        == row_count(rows_before, id, none) + row_count(waiting_before, id, none)
    }

    proof a_row_uses_stock_first(shop, demand, rows_before, rows, row, item)
    proof a_row_keeps_the_balance(
      shop, demand, rows_before, waiting_before, rows, waiting, row, item,
    )
    under = rows_under(row, rows.size - 1, item.contents)
    prove every id: Id { row_count(under, id, none) == 0 }
    prove every id: Id {
      if is_inside(shop.items, row.item, id) { item.contents.has(id) }
    }

    spec still_waiting = waiting
    waiting.extend(under.reversed())
    proof more_rows_wait(still_waiting, under, waiting)
    proof a_row_lists_its_contents(
      shop.items, rows_before, waiting_before, rows, waiting, row, under,
    )
  }

  prove every plan: Plan {
    if waiting.is_empty() and plans_it(shop.items, demand, plan) {
      adds_up_to(plan, rows, shop.items)
    }
  } by {
    rows_add_up(shop, demand, plan, rows, shop.items.size)
  }

  Outline { rows, is_cut_off: not waiting.is_empty() }
}

fn product_rows(shop: Workshop, demand: Demand) -> List<Row> {
  proved require every id, _ in demand.products { has_product(shop.items, id) }
  claim every row in result {
    row.link is none and is_called_for(row, [], shop.items, demand)
  }

  claim every item in shop.items {
    if demand.products.has(item.id) { row_count(result, item.id, none) == 1 }
  }

  claim every item in shop.items { demanded(result, item.id) == count(demand.products, item.id) }

  products = shop.products().filter(it => demand.products.has(it.id))
  rows = products.map(it => Row { item: it.id, link: none, needed: count(demand.products, it.id) })
  prove every at, row in rows {
    row_count(rows, row.item, none) == 1 and demanded(rows, row.item) == row.needed
  } by {
    the_only_row(rows, at)
  }

  rows
}

fn rows_under(row: Row, parent: Size, contents: Map<Id, Quantity>) -> List<Row> {
  claim if succeeds {
    every under in result {
      under.link is some(link)
        and link.parent == parent
        and contents.get(under.item) == link.quantity
        and under.needed == (row.needed - row.from_shelf) * link.quantity
    }
  }

  claim if succeeds {
    every id, _ in contents { row_count(result, id, parent) == 1 }
  }

  claim if succeeds {
    every id: Id {
      demanded(result, id) == (row.needed - row.from_shelf) * (contents.get(id) else 0)
    }
  }

  claim if fails {
    any _, quantity in contents { (row.needed - row.from_shelf) * quantity > max_count }
  }

  var rows = List<Row>()
  for item, quantity in contents {
    invariant every id: Id {
      demanded(rows, id)
        == if _rest.has(id) { 0 } else { (row.needed - row.from_shelf) * (contents.get(id) else 0) }
    }

    invariant every id: Id {
      row_count(rows, id, parent) == if contents.has(id) and not _rest.has(id) { 1 } else { 0 }
    }

    needed = Count.of(row.short() * quantity) else fail TooMany {}
    rows.push(Row { item, link: Link { parent, quantity }, needed })
  }

  rows
}

// The items on the way down from a product to the row at `position`, ending with its own.
pub fn Outline.path(self, position: Size) -> List<Id> {
  var ids: List<Id> = [@rows[position].item], at = position
  while @rows[at].link is some(link) {
    at = link.parent
    ids.push(@rows[at].item)
  }

  ids.reversed()
}
