// Stock that comes in with a delivery, or goes out with an order.
import ./book { Share, serve }
import ./edit_terms { has_item }
import ./item { Count, Id, Item, max_count }
import ./order { Order }
import ./plan {
  Counts, Plan, a_plan_only_grows, count, is_plan_after, left_after, plan_after, used_up,
}
import ./supply { can_supply_after, holds_up, plan_decides_after }
import ./workshop { Refusal, Workshop }

pub data Delivery { part: Id, number: Size }

spec fn delivered(deliveries: [Delivery], id: Id) -> Int {
  deliveries.sum(delivery => if delivery.part == id { delivery.number } else { 0 })
}

// Whether each item's stock has gone up by what was delivered of it, and nothing else has changed.
spec fn is_restocked(before: [Item], after: [Item], deliveries: [Delivery]) -> Bool {
  after.size == before.size and every at, was in before {
    after[at].stock == was.stock + delivered(deliveries, was.id)
      and identical(after[at], Item { ..was, stock: after[at].stock })
  }
}

pub fn after_receiving(take shop: Workshop, deliveries: [Delivery]) -> Workshop {
  claim never panics
  claim if succeeds { is_restocked(old shop.items, result.items, deliveries) }
  claim if succeeds { identical(result.orders, old shop.orders) }

  // It's refused just if a part is gone, or a shelf would hold too many.
  claim succeeds
    == ((every delivery in deliveries { has_item(old shop.items, delivery.part) })
      and every item in old shop.items { item.stock + delivered(deliveries, item.id) <= max_count })

  for at, delivery in deliveries {
    invariant identical(shop.orders, old shop.orders)
    invariant is_restocked(old shop.items, shop.items, deliveries[..at])
    invariant every done in deliveries[..at] { has_item(old shop.items, done.part) }

    prove delivered(deliveries[..at], delivery.part) + delivery.number
      <= delivered(deliveries, delivery.part)
    part = shop.find(delivery.part) else fail Refusal.gone
    stock = Count.of(part.stock + delivery.number) else fail Refusal.too_much_stock
    shop.change(delivery.part, :stock(stock))
  }

  shop
}

// Whether an item has given the plan its share, and is otherwise as it was.
pub spec fn is_sent(was: Item, now: Item, plan: Plan) -> Bool {
  now.stock == was.stock - plan.from_shelf(was.id)
    and identical(now, Item { ..was, stock: now.stock })
}

pub spec fn are_sent(before: [Item], after: [Item], plan: Plan) -> Bool {
  after.size == before.size and every at, was in before { is_sent(was, after[at], plan) }
}

// Whether every piece that has gone was either `sent`, or went into one of those that were `built`.
spec fn accounts_for(before: [Item], after: [Item], built: Counts, sent: Counts) -> Bool {
  after.size == before.size and every at, was in before {
    after[at].stock
        == was.stock + count(built, was.id) - used_up(before, built, was.id) - count(sent, was.id)
      and (not was.contents.is_empty() or count(built, was.id) == 0)
  }
}

// Whether an order has gone down by what was sent, and is otherwise as it was.
pub spec fn is_lowered(was: Order, now: Order, sent: Counts) -> Bool {
  identical(now, Order { ..was, wants: now.wants }) and every id: Id {
    count(now.wants, id) == count(was.wants, id) - count(sent, id)
  }
}

// Whether the order at one place has gone down, or has left if that's all of it, and no other has.
pub spec fn is_sent_from(before: [Order], after: [Order], at: Int, sent: Counts) -> Bool {
  if is_all_of(before[at], sent) {
    identical(after, before.without(at))
  } else {
    after.size == before.size and every place, was in before {
      if place == at { is_lowered(was, after[place], sent) } else { identical(after[place], was) }
    }
  }
}

pub spec fn is_all_of(order: Order, going: Counts) -> Bool {
  every id: Id { count(going, id) == order.quantity(id) }
}

pub spec fn is_some_of(order: Order, going: Counts) -> Bool {
  (every id: Id { count(going, id) <= order.quantity(id) }) and any id: Id { count(going, id) > 0 }
}

// Why what the owner entered can't go. `lacking` has the items that hold up the plan for it.
pub type Unsendable = out_of_range(product: Id) | nothing | lacking(items: List<Item>, plan: Plan)

// Plans what's `going` of an order. Earlier orders keep their shares, so it has just what they
// leave.
fn plan_sending(shop: Workshop, share: Share, going: Counts) -> Plan {
  proved require is_plan_after(shop.items, share.earlier, share.order.wants, share.plan)
  claim succeeds
    == (is_some_of(share.order, going) and can_supply_after(shop.items, share.earlier, going))
  claim if succeeds {
    is_plan_after(shop.items, share.earlier, going, result) and every item in shop.items {
      not holds_up(item, result)
        and if is_all_of(share.order, going) {
          result.from_shelf(item.id) == share.plan.from_shelf(item.id)
        }
    }
  }

  // A refusal gives a true reason. It names just what's lacking, and the plan says by how much.
  claim if fails :out_of_range(product) { count(going, product) > share.order.quantity(product) }
  claim if fails :nothing {
    every id: Id { count(going, id) == 0 }
  }

  claim if fails :lacking(items, plan) {
    is_plan_after(shop.items, share.earlier, going, plan)
      and identical(items, shop.items.filter(item => {
        item.contents.is_empty() and count(plan.needed, item.id) > left_after(share.earlier, item)
      }))
  }

  for product, number in going {
    if number > share.order.quantity(product) { fail Unsendable.out_of_range(product) }
  }

  if going.all((_, number) => number == 0) { fail Unsendable.nothing }
  plan = plan_after(shop, share.earlier, going) catch _ { panic("the whole order was counted") }
  proof plan_decides_after(shop, share.earlier, going, plan)
  proof a_plan_only_grows(shop, share.earlier, going, plan, share.plan)
  prove if is_all_of(share.order, going) {
    every item in shop.items {
      count(share.plan.needed, item.id) <= count(plan.needed, item.id)
    }
  } by {
    a_plan_only_grows(shop, share.earlier, share.order.wants, share.plan, plan)
  }

  lacking = shop.items.filter(item => holds_up(item, plan))
  if not lacking.is_empty() { fail Unsendable.lacking(lacking, plan) }
  plan
}

// Takes what's `going` off an order, and what that uses off the shelves.
pub fn after_sending(shop: Workshop, id: Id, going: Counts) -> Workshop {
  claim never panics

  // It's refused just if the order isn't counted, a number is wrong, or there's no way to make
  // them.
  claim succeeds
    == (serve(shop).share_of(id) is some(share)
      and is_some_of(share.order, going)
      and can_supply_after(shop.items, share.earlier, going))

  // The shelves give what the plan for them takes: finished things first, and then their contents.
  claim if succeeds and serve(shop).share_of(id) is some(share) {
    any plan: Plan {
      is_plan_after(shop.items, share.earlier, going, plan)
        and are_sent(shop.items, result.items, plan)
    }
  }

  // A whole order takes just its share.
  claim if succeeds and serve(shop).share_of(id) is some(share) and is_all_of(share.order, going) {
    are_sent(shop.items, result.items, share.plan)
  }

  claim if succeeds {
    every at, was in shop.orders {
      if was.id == id { is_sent_from(shop.orders, result.orders, at, going) }
    }
  }

  // No stock vanishes, and nothing is sent that was made out of thin air.
  claim if succeeds {
    any built: Counts { accounts_for(shop.items, result.items, built, going) }
  }

  served = serve(shop)
  share = served.share_of(id) else fail Refusal.not_counted
  plan = plan_sending(shop, share, going)
  var after = copy shop
  take_off_shelves(edit after, plan)
  prove accounts_for(shop.items, after.items, plan.short, going)
  take_off_order(edit after, share.order, going)
  after
}

fn take_off_shelves(edit shop: Workshop, plan: Plan) {
  proved require every item in shop.items { 0 <= plan.from_shelf(item.id) <= item.stock }
  claim succeeds
    and identical(shop.orders, old shop.orders)
    and are_sent(old shop.items, shop.items, plan)

  items = copy shop.items
  for at, item in items {
    invariant identical(shop.orders, old shop.orders) and shop.items.size == items.size
    invariant every done in 0..at { is_sent(items[done], shop.items[done], plan) }
    invariant every rest in at..items.size { identical(shop.items[rest], items[rest]) }

    shop.change(item.id, :stock(item.stock - plan.from_shelf(item.id)))
  }
}

fn take_off_order(edit shop: Workshop, order: Order, going: Counts) {
  proved require is_some_of(order, going) and any listed in shop.orders { identical(listed, order) }
  claim succeeds and identical(shop.items, old shop.items)
  claim every at, was in old shop.orders {
    if was.id == order.id { is_sent_from(old shop.orders, shop.orders, at, going) }
  }

  if order.wants.all((product, number) => number == count(going, product)) {
    return shop.delete_order(order.id)
  }

  for product, number in order.wants {
    invariant every at, was in old shop.orders {
      if was.id == order.id {
        identical(shop.orders[at], Order { ..was, wants: shop.orders[at].wants }) and every id: Id {
          shop.orders[at].quantity(id)
            == was.quantity(id) - if _rest.has(id) { 0 } else { count(going, id) }
        }
      } else {
        identical(shop.orders[at], was)
      }
    }

    shop.change_order(order.id, :quantity(product, number - count(going, product)))
  }
}
