// The whole outline: each order in turn, and then the products that are on no order.
import ./book { Share, follows_the_turn, held, is_served }
import ./edit_terms { has_product }
import ./item { Id, Item }
import ./order { Order, in_turn }
import ./outline { Demand, Outline, Row, adds_up_to, outline_of, plans_it, promised, row_count }
import ./plan { Counts, Plan, count, is_plan_after, left_after }
import ./workshop { Workshop }

// `order` is none for the products that are on no order.
pub data Section { order: Order?, outline: Outline }

spec fn promised_in(sections: [Section], id: Id) -> Int {
  sections.sum(section => promised(section.outline.rows, id))
}

// Each order has its own section, which adds up to its share unless it's cut off.
spec fn shows_the_shares(shop: Workshop, shares: [Share], sections: [Section]) -> Bool {
  every at in 0..min(shares.size, sections.size) {
    identical(sections[at].order, some(shares[at].order))
      and (sections[at].outline.is_cut_off
        or adds_up_to(shares[at].plan, sections[at].outline.rows, shop.items))
  }
}

spec fn fits(unfolded: Outline, max_rows: Size) -> Bool {
  if unfolded.is_cut_off { unfolded.rows.size == max_rows } else { unfolded.rows.size <= max_rows }
}

spec fn is_on_no_order(shop: Workshop, item: Item) -> Bool {
  item.kind == :product and every order in shop.orders { count(order.wants, item.id) == 0 }
}

// It ends with the section that passes `max_rows`, if one does.
pub fn sections_of(shop: Workshop, shares: [Share], max_rows: Size) -> List<Section> {
  proved require follows_the_turn(shares, in_turn(shop.orders)) and is_served(shop.items, shares)
  claim terminates
  claim never panics
  claim succeeds and shows_the_shares(shop, shares, result)
  claim succeeds and (result.size == shares.size + 1 or result.any(it => it.outline.is_cut_off))
  claim succeeds
    and if result.any(it => it.outline.is_cut_off) {
      result.sum(it => it.outline.rows.size) == max_rows
    }

  // One piece of stock is never promised to two branches, even of different orders.
  claim succeeds and every item in shop.items { promised_in(result, item.id) <= item.stock }

  var sections = List<Section>(), room = max_rows
  for at, share in shares {
    invariant sections.sum(it => it.outline.rows.size) + room == max_rows
    invariant sections.size == at and shows_the_shares(shop, shares, sections)
    invariant every item in shop.items {
      promised_in(sections, item.id) == held(shares[..at], item.id)
    }

    unfolded = outline_for(shop, share, room)
    room -= unfolded.rows.size
    is_cut_off = unfolded.is_cut_off
    sections.push(Section { order: share.order, outline: unfolded })
    if is_cut_off { return sections }
  }

  sections.push(Section { order: none, outline: on_no_order(shop, room) })
  sections
}

fn outline_for(shop: Workshop, share: Share, max_rows: Size) -> Outline {
  proved require any order in shop.orders { identical(order, share.order) }
  proved require is_plan_after(shop.items, share.earlier, share.order.wants, share.plan)
  claim succeeds and fits(result, max_rows)
  claim succeeds
    and (result.is_cut_off or every id, number in share.order.wants {
      number == 0 or row_count(result.rows, id, none) == 1
    })

  claim succeeds and (result.is_cut_off or adds_up_to(share.plan, result.rows, shop.items))
  claim succeeds and every item in shop.items {
    promised(result.rows, item.id) <= left_after(share.earlier, item)
  }

  demand = Demand {
    products: share.order.wants.filter((_, number) => number > 0),
    earlier: share.earlier,
  }

  prove every id: Id { count(demand.products, id) == count(share.order.wants, id) }
  prove plans_it(shop.items, demand, share.plan)
  outline_of(shop, demand, max_rows)
}

// These need nothing, so they take nothing.
fn on_no_order(shop: Workshop, max_rows: Size) -> Outline {
  claim succeeds and fits(result, max_rows)
  claim succeeds
    and (result.is_cut_off or every item in shop.items {
      not is_on_no_order(shop, item) or row_count(result.rows, item.id, none) == 1
    })

  claim succeeds and every row in result.rows { row.needed == 0 }
  claim succeeds and every id: Id { promised(result.rows, id) == 0 }

  var products = Counts()
  for at, item in shop.items {
    invariant every done in shop.items[..at] {
      not is_on_no_order(shop, done) or products.has(done.id)
    }

    invariant every id, number in products { has_product(shop.items, id) and number == 0 }

    if item.kind == :product and shop.orders.all(order => order.quantity(item.id) == 0) {
      products[item.id] = 0
    }
  }

  demand = Demand { products, earlier: Counts() }
  prove plans_it(shop.items, demand, Plan { needed: Counts(), short: Counts() })
  unfolded = outline_of(shop, demand, max_rows)
  proof nothing_needs_nothing(unfolded.rows, unfolded.rows.size)
  unfolded
}

proof fn nothing_needs_nothing(rows: [Row], size: Size) {
  require size <= rows.size and every at, row in rows {
    row.needed == 0
      or (row.link is some(link) and link.parent < at and rows[link.parent].needed > 0)
  }

  claim every at in 0..size { rows[at].needed == 0 }

  if size > 0 { nothing_needs_nothing(rows, size - 1) }
}
