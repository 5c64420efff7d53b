// Shares the stock out among the orders, in turn.
import time { Date }
import ./item { Count, Id, Item, max_count }
import ./movements { after_sending, are_sent, is_all_of, is_lowered, is_sent, is_some_of }
import ./order { Order, in_turn, is_ahead }
import ./plan {
  Counts, Plan, TooMany, a_plan_only_grows, count, covers, is_plan_after, is_plan_for, left_after,
  plan_for, used_by, used_up,
}
import ./supply { can_supply_after, holds_up, plan_decides_after }
import ./workshop { Workshop }

part book_lemmas
part fairness
part fairness_lemmas
part sending_lemmas
part sending_all_lemmas
part sending_some_lemmas

// What one order gets and lacks, and what all the orders before it need.
pub data Share { order: Order, earlier: Counts, plan: Plan }

// If the orders together need too many to count, there's no total, and the shares stop before the
// order that passes the limit.
pub data Book { shares: List<Share>, total: Plan? }

// How many of an item these orders have been promised.
pub spec fn held(shares: [Share], id: Id) -> Int { shares.sum(share => share.plan.from_shelf(id)) }

// Each order is planned from just the stock that those before it have left.
pub spec fn is_served(items: [Item], shares: [Share]) -> Bool {
  every at, share in shares {
    is_plan_after(items, share.earlier, share.order.wants, share.plan) and every item in items {
      left_after(share.earlier, item) == item.stock - held(shares[..at], item.id)
    }
  }
}

// Whether these are the shares of the first orders in `turn`.
pub spec fn follows_the_turn(shares: [Share], turn: [Order]) -> Bool {
  shares.size <= turn.size and every at, share in shares { identical(share.order, turn[at]) }
}

spec fn wanted_by(orders: [Order], id: Id) -> Int { orders.sum(order => count(order.wants, id)) }

spec fn lacked_by(shares: [Share], id: Id) -> Int {
  shares.sum(share => count(share.plan.short, id))
}

// Whether this is the plan for all of these orders together.
spec fn plans_them_all(items: [Item], orders: [Order], plan: Plan) -> Bool {
  any wanted: Counts {
    is_plan_for(items, wanted, plan)
      and every item in items { count(wanted, item.id) == wanted_by(orders, item.id) }
  }
}

// Whether these orders together need no item more than `max_count` times.
spec fn can_count_orders(items: [Item], orders: [Order]) -> Bool {
  any plan: Plan { plans_them_all(items, orders, plan) }
}

spec fn is_their_sum(items: [Item], shares: [Share], total: Plan) -> Bool {
  every item in items {
    total.from_shelf(item.id) == held(shares, item.id)
      and count(total.short, item.id) == lacked_by(shares, item.id)
  }
}

// An order's share is what it adds to the plan for all the orders before it.
pub fn serve(shop: Workshop) -> Book {
  claim terminates
  claim never panics
  claim follows_the_turn(result.shares, in_turn(shop.orders))
  claim is_served(shop.items, result.shares)

  // One piece of stock is never promised to two orders.
  claim every item in shop.items { held(result.shares, item.id) <= item.stock }

  // The total is the plan for all the orders, and has just what they get and lack between them.
  claim (result.total is not none) == (result.shares.size == shop.orders.size)
  claim if result.total is some(total) {
    plans_them_all(shop.items, shop.orders, total)
      and is_their_sum(shop.items, result.shares, total)
  }

  // It stops just at the first order that takes the book past the limit.
  claim every size in 0..=result.shares.size {
    can_count_orders(shop.items, in_turn(shop.orders)[..size])
  }

  claim every size in result.shares.size + 1..=shop.orders.size {
    not can_count_orders(shop.items, in_turn(shop.orders)[..size])
  }

  turn = in_turn(shop.orders)
  var shares = List<Share>(), wanted = Counts()
  var total = Plan { needed: Counts(), short: Counts() }
  for at, order in turn {
    invariant shares.size == at and follows_the_turn(shares, turn)
    invariant every id: Id { count(wanted, id) == wanted_by(turn[..at], id) }
    invariant is_plan_for(shop.items, wanted, total)
    invariant every size in 0..=at { can_count_orders(shop.items, turn[..size]) }
    invariant is_served(shop.items, shares)
    invariant is_their_sum(shop.items, shares, total)

    spec (wanted_before, total_before) = (wanted, total)
    proof later_orders_only_add(turn, at)
    more = add_wants(order, wanted) else return Book { shares, total: none }
    proof a_longer_book_covers(shop.items, turn, at, more)
    grown = plan_for(shop, more) catch TooMany(_) { return Book { shares, total: none } }
    proof a_plan_only_grows(shop, Counts(), wanted_before, total, grown)
    plan = Plan {
      needed: growth(total.needed, grown.needed, shop.items),
      short: growth(total.short, grown.short, shop.items),
    }

    share = Share { order, earlier: total.needed, plan }
    proof the_growth_is_a_share(shop.items, wanted_before, total_before, more, grown, share)
    proof a_share_joins(shop.items, shares, total_before, grown, share)
    shares.push(share)
    (wanted, total) = (more, grown)
  }

  Book { shares, total }
}

fn add_wants(order: Order, take wanted: Counts) -> Counts? {
  claim if result is some(sum) {
    every id: Id {
      count(sum, id) == count(old wanted, id) + count(order.wants, id)
    }
  } else {
    any id, number in order.wants { count(old wanted, id) + number > max_count }
  }

  for product, number in order.wants {
    wanted[product] = try Count.of(count(wanted, product) + number)
  }

  wanted
}

fn growth(before: Counts, after: Counts, items: [Item]) -> Counts {
  proved require every item in items { count(before, item.id) <= count(after, item.id) }
  claim every item in items {
    count(result, item.id) == count(after, item.id) - count(before, item.id)
  }

  var added = Counts()
  for at, item in items {
    invariant every id, more in added { more == count(after, id) - count(before, id) }
    invariant every done in items[..at] {
      count(added, done.id) == count(after, done.id) - count(before, done.id)
    }

    more = count(after, item.id) - count(before, item.id)
    if more != 0 { added[item.id] = more }
  }

  added
}

pub fn Book.share_of(self, id: Id) -> read Share? {
  @shares.first_where(share => share.order.id == id)
}

// The parts that an order lacks, and the empty assemblies that hold it up.
pub fn Share.lacking(self, shop: Workshop) -> List<Item> {
  shop.items.filter(item => holds_up(item, @plan))
}

pub type Standing = wants_nothing | ready | short

pub fn Share.standing(self, shop: Workshop) -> Standing {
  if @order.wants_nothing() { return :wants_nothing }
  if shop.items.any(item => holds_up(item, @plan)) { :short } else { :ready }
}

// An order is called ready just when there's some way to make it from what earlier orders leave.
// One that's short names each thing that they leave too few of and that can't be built.
pub proof fn ready_means_it_can_be_made(shop: Workshop, share: Share) {
  require is_plan_after(shop.items, share.earlier, share.order.wants, share.plan)
  claim (share.standing(shop) == :wants_nothing)
    == every id: Id { count(share.order.wants, id) == 0 }
  claim if share.standing(shop) != :wants_nothing {
    (share.standing(shop) == :ready)
        == can_supply_after(shop.items, share.earlier, share.order.wants)
      and (share.standing(shop) == :ready) == share.lacking(shop).is_empty()
  }

  claim every item in shop.items {
    share.lacking(shop).any(lack => lack.id == item.id)
      == (item.contents.is_empty()
        and left_after(share.earlier, item) < count(share.plan.needed, item.id))
  }

  plan_decides_after(shop, share.earlier, share.order.wants, share.plan)
}

// The due date of the first order in turn that lacks a part.
pub fn needed_by(shares: [Share], part: Id) -> Date? {
  claim every at, share in shares {
    if count(share.plan.short, part) > 0 and lacked_by(shares[..at], part) == 0 {
      result == share.order.due
    }
  }

  first = try shares.first_where(share => count(share.plan.short, part) > 0)
  first.order.due
}

// A part that arrives by that date isn't late for any order that lacks it.
pub proof fn needed_by_is_soon_enough(shop: Workshop, shares: [Share], part: Id) {
  require follows_the_turn(shares, in_turn(shop.orders))
  claim every share in shares {
    if count(share.plan.short, part) > 0 and share.order.due is some(due) {
      needed_by(shares, part) is some(day) and day <= due
    }
  }
}
