// Stock that comes in with a delivery, or goes out with an order.
import ./edit_terms { has_item }
import ./item { Count, Id, Item, max_count }
import ./plan { Counts, Plan, count, is_countable, is_plan_for, next_order, plan_for, used_up }
import ./supply { can_supply, holds_up, plan_decides }
import ./workshop { Refusal, Workshop }

pub data Delivery { part: Id, number: Size }

spec fn delivered(deliveries: [Delivery], id: Id) -> Int {
  deliveries.sum(delivery => if delivery.part == id { delivery.number } else { 0 })
}

// Whether each item's stock has gone up by what was delivered of it, and nothing else has changed.
spec fn is_restocked(before: [Item], after: [Item], deliveries: [Delivery]) -> Bool {
  after.size == before.size and every at, was in before {
    after[at].stock == was.stock + delivered(deliveries, was.id)
      and identical(after[at], Item { ..was, stock: after[at].stock })
  }
}

pub fn after_receiving(take shop: Workshop, deliveries: [Delivery]) -> Workshop {
  claim never panics
  claim if succeeds { is_restocked(old shop.items, result.items, deliveries) }

  // It's refused just if a part is gone, or a shelf would hold too many.
  claim succeeds
    == ((every delivery in deliveries { has_item(old shop.items, delivery.part) })
      and every item in old shop.items { item.stock + delivered(deliveries, item.id) <= max_count })

  for at, delivery in deliveries {
    invariant is_restocked(old shop.items, shop.items, deliveries[..at])
    invariant every done in deliveries[..at] { has_item(old shop.items, done.part) }

    prove delivered(deliveries[..at], delivery.part) + delivery.number
      <= delivered(deliveries, delivery.part)
    part = shop.find(delivery.part) else fail Refusal.gone
    stock = Count.of(part.stock + delivery.number) else fail Refusal.too_much_stock
    shop.change(delivery.part, :stock(stock))
  }

  shop
}

// Whether an item has given the plan what it could and left the order, and is otherwise as it was.
spec fn is_sent(was: Item, now: Item, plan: Plan) -> Bool {
  now.stock == max(was.stock - count(plan.needed, was.id), 0)
    and identical(now, Item { ..was, stock: now.stock, ordered: 0 })
}

// Whether every piece that has gone was either sent, or went into one of those that were `built`.
spec fn accounts_for(before: [Item], after: [Item], built: Counts) -> Bool {
  after.size == before.size and every at, was in before {
    after[at].stock
        == was.stock + count(built, was.id) - used_up(before, built, was.id) - was.ordered
      and (not was.contents.is_empty() or count(built, was.id) == 0)
  }
}

// Takes what the order uses off the shelves, and clears the order.
pub fn after_sending(shop: Workshop) -> Workshop {
  claim never panics
  claim succeeds
    == (is_countable(shop.items, next_order(shop)) and can_supply(shop.items, next_order(shop)))
  claim if succeeds {
    result.items.size == shop.items.size and any plan: Plan {
      is_plan_for(shop.items, next_order(shop), plan)
        and every at, was in shop.items { is_sent(was, result.items[at], plan) }
    }
  }

  // No stock vanishes, and nothing is sent that was made out of thin air.
  claim if succeeds {
    any built: Counts { accounts_for(shop.items, result.items, built) }
  }

  order = next_order(shop)
  plan = plan_for(shop, order) catch _ { fail Refusal.order_is_short }
  proof plan_decides(shop, order, plan)
  if shop.items.any(item => holds_up(item, plan)) { fail Refusal.order_is_short }

  var after = copy shop
  for at, item in shop.items {
    invariant every done in 0..at { is_sent(shop.items[done], after.items[done], plan) }
    invariant every rest in at..shop.items.size { identical(after.items[rest], shop.items[rest]) }

    after.change(item.id, :stock(item.stock - plan.from_shelf(item.id)))
    after.change(item.id, :ordered(0))
  }

  prove accounts_for(shop.items, after.items, plan.short)
  after
}
