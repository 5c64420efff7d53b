// Shares the stock out among the orders, in turn.
import time { Date }
import ./item { Count, Id, Item }
import ./order { Order, in_turn, on_order }
import ./plan { Counts, Plan, TooMany, count, is_plan_after, is_plan_for, left_after, plan_for }
import ./supply { holds_up }
import ./workshop { Workshop }

// What one order gets and lacks, and what all the orders before it need.
pub data Share { order: Order, earlier: Counts, plan: Plan }

// If the orders together need too many to count, there's no total, and the shares stop before the
// order that passes the limit.
pub data Book { shares: List<Share>, total: Plan? }

// How many of an item these orders have been promised.
pub spec fn held(shares: [Share], id: Id) -> Int { shares.sum(share => share.plan.from_shelf(id)) }

// Each order is planned from just the stock that those before it have left.
pub spec fn is_served(items: [Item], shares: [Share]) -> Bool {
  every at, share in shares {
    is_plan_after(items, share.earlier, share.order.wants, share.plan) and every item in items {
      left_after(share.earlier, item) == item.stock - held(shares[..at], item.id)
    }
  }
}

// An order's share is what it adds to the plan for all the orders before it.
pub fn serve(shop: Workshop) -> Book {
  var shares = List<Share>(), wanted = Counts()
  var total = Plan { needed: Counts(), short: Counts() }
  for order in in_turn(shop.orders) {
    grown = {
      add_wants(order, edit wanted)
      plan_for(shop, wanted)
    } catch TooMany(_) {
      return Book { shares, total: none }
    }

    plan = Plan {
      needed: growth(total.needed, grown.needed, shop.items),
      short: growth(total.short, grown.short, shop.items),
    }

    shares.push(Share { order, earlier: total.needed, plan })
    total = grown
  }

  Book { shares, total }
}

fn add_wants(order: Order, edit wanted: Counts) {
  for product, number in order.wants {
    wanted[product] = Count.of(count(wanted, product) + number) else fail TooMany {}
  }
}

fn growth(before: Counts, after: Counts, items: [Item]) -> Counts {
  var added = Counts()
  for item in items {
    more = count(after, item.id) - count(before, item.id)
    if more != 0 { added[item.id] = more }
  }

  added
}

pub fn Book.share_of(self, id: Id) -> read Share? {
  @shares.first_where(share => share.order.id == id)
}

// The parts that an order lacks, and the empty assemblies that hold it up.
pub fn Share.lacking(self, shop: Workshop) -> List<Item> {
  shop.items.filter(item => holds_up(item, @plan))
}

pub type Standing = wants_nothing | ready | short

pub fn Share.standing(self, shop: Workshop) -> Standing {
  if @order.wants_nothing() { return :wants_nothing }
  if shop.items.any(item => holds_up(item, @plan)) { :short } else { :ready }
}

// The due date of the first order in turn that lacks a part.
pub fn needed_by(shares: [Share], part: Id) -> Date? {
  first = try shares.first_where(share => count(share.plan.short, part) > 0)
  first.order.due
}
