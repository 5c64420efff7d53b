// Unfolds the products into one row for each place where an item is used, and shares the stock out
// among those rows from the top down.
import ./item { Count, Id, Quantity }
import ./plan { Counts, TooMany, count }
import ./workshop { Workshop }

// Where a row hangs: the position of its assembly's row, and how many go into one of those.
pub data Link { parent: Size, quantity: Quantity }

// A product's row has no link.
pub data Row { item: Id, link: Link?, needed: Count, from_shelf: Count = 0 }
  where from_shelf <= needed

pub fn Row.short(self) -> Count { @needed - @from_shelf }

pub data Outline { rows: List<Row>, is_cut_off: Bool }

pub spec fn promised(rows: [Row], id: Id) -> Int {
  rows.sum(row => if row.item == id { row.from_shelf } else { 0 })
}

// A row is needed only for those of its assembly that aren't coming off the shelf.
spec fn follows_its_parent(row: Row, rows: [Row]) -> Bool {
  if row.link is some(link) {
    link.parent < rows.size
      and row.needed == (rows[link.parent].needed - rows[link.parent].from_shelf) * link.quantity
  } else {
    true
  }
}

// Assemblies that are reused at many levels can double the rows at each, so it stops at `max_rows`.
pub fn outline_of(shop: Workshop, max_rows: Size) -> Outline {
  // One piece of stock is never promised to two branches.
  claim if succeeds {
    every item in shop.items { promised(result.rows, item.id) <= item.stock }
  }

  claim if succeeds {
    every row in result.rows { follows_its_parent(row, result.rows) }
  }

  var rows = List<Row>(), taken = Counts()
  var waiting =
    shop.products().reversed().map(it => Row { item: it.id, link: none, needed: it.ordered })
  while rows.size < max_rows {
    invariant every item in shop.items { promised(rows, item.id) == count(taken, item.id) }
    invariant every item in shop.items { count(taken, item.id) <= item.stock }
    invariant every row in rows { follows_its_parent(row, rows) }
    invariant every row in waiting { follows_its_parent(row, rows) }

    next = waiting.pop() else break
    item = shop.item(next.item)
    row = Row { ..next, from_shelf: min(next.needed, item.stock - count(taken, item.id)) }
    taken[item.id] = count(taken, item.id) + row.from_shelf
    rows.push(row)
    waiting.extend(rows_under(row, rows.size - 1, item.contents).reversed())
  }

  Outline { rows, is_cut_off: not waiting.is_empty() }
}

fn rows_under(row: Row, parent: Size, contents: Map<Id, Quantity>) -> List<Row> {
  claim if succeeds {
    every under in result {
      under.link is some(link)
        and link.parent == parent
        and contents.get(under.item) == link.quantity
        and under.needed == (row.needed - row.from_shelf) * link.quantity
    }
  }

  var rows = List<Row>()
  for item, quantity in contents {
    needed = Count.of(row.short() * quantity) else fail TooMany {}
    rows.push(Row { item, link: Link { parent, quantity }, needed })
  }

  rows
}

// The items on the way down from a product to the row at `position`, ending with its own.
pub fn Outline.path(self, position: Size) -> List<Id> {
  var ids: List<Id> = [@rows[position].item], at = position
  while @rows[at].link is some(link) {
    at = link.parent
    ids.push(@rows[at].item)
  }

  ids.reversed()
}
