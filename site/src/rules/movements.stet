// Stock that comes in with a delivery, or goes out with an order.
import ./book { serve }
import ./edit_terms { has_item }
import ./item { Count, Id, Item, max_count }
import ./plan { Counts, Plan, count, used_up }
import ./workshop { Refusal, Workshop }

pub data Delivery { part: Id, number: Size }

spec fn delivered(deliveries: [Delivery], id: Id) -> Int {
  deliveries.sum(delivery => if delivery.part == id { delivery.number } else { 0 })
}

// Whether each item's stock has gone up by what was delivered of it, and nothing else has changed.
spec fn is_restocked(before: [Item], after: [Item], deliveries: [Delivery]) -> Bool {
  after.size == before.size and every at, was in before {
    after[at].stock == was.stock + delivered(deliveries, was.id)
      and identical(after[at], Item { ..was, stock: after[at].stock })
  }
}

pub fn after_receiving(take shop: Workshop, deliveries: [Delivery]) -> Workshop {
  claim never panics
  claim if succeeds { is_restocked(old shop.items, result.items, deliveries) }
  claim if succeeds { identical(result.orders, old shop.orders) }

  // It's refused just if a part is gone, or a shelf would hold too many.
  claim succeeds
    == ((every delivery in deliveries { has_item(old shop.items, delivery.part) })
      and every item in old shop.items { item.stock + delivered(deliveries, item.id) <= max_count })

  for at, delivery in deliveries {
    invariant identical(shop.orders, old shop.orders)
    invariant is_restocked(old shop.items, shop.items, deliveries[..at])
    invariant every done in deliveries[..at] { has_item(old shop.items, done.part) }

    prove delivered(deliveries[..at], delivery.part) + delivery.number
      <= delivered(deliveries, delivery.part)
    part = shop.find(delivery.part) else fail Refusal.gone
    stock = Count.of(part.stock + delivery.number) else fail Refusal.too_much_stock
    shop.change(delivery.part, :stock(stock))
  }

  shop
}

// Whether an item has given the plan its share, and is otherwise as it was.
pub spec fn is_sent(was: Item, now: Item, plan: Plan) -> Bool {
  now.stock == was.stock - plan.from_shelf(was.id)
    and identical(now, Item { ..was, stock: now.stock })
}

// Whether every piece that has gone was either `sent`, or went into one of those that were `built`.
spec fn accounts_for(before: [Item], after: [Item], built: Counts, sent: Counts) -> Bool {
  after.size == before.size and every at, was in before {
    after[at].stock
        == was.stock + count(built, was.id) - used_up(before, built, was.id) - count(sent, was.id)
      and (not was.contents.is_empty() or count(built, was.id) == 0)
  }
}

// Takes an order's own share off the shelves, and the order out of the book.
pub fn after_sending(shop: Workshop, id: Id) -> Workshop {
  claim never panics
  claim succeeds == (serve(shop).share_of(id) is some(share) and share.standing(shop) == :ready)
  claim if succeeds and serve(shop).share_of(id) is some(share) {
    result.items.size == shop.items.size
      and every at, was in shop.items { is_sent(was, result.items[at], share.plan) }
  }

  claim if succeeds {
    every at, was in shop.orders {
      if was.id == id { identical(result.orders, shop.orders.without(at)) }
    }
  }

  // No stock vanishes, and nothing is sent that was made out of thin air.
  claim if succeeds and serve(shop).share_of(id) is some(share) {
    accounts_for(shop.items, result.items, share.plan.short, share.order.wants)
  }

  served = serve(shop)
  share = served.share_of(id) else fail Refusal.not_ready
  if share.standing(shop) != :ready { fail Refusal.not_ready }

  var after = copy shop
  for at, item in shop.items {
    invariant identical(after.orders, shop.orders)
    invariant every done in 0..at { is_sent(shop.items[done], after.items[done], share.plan) }
    invariant every rest in at..shop.items.size { identical(after.items[rest], shop.items[rest]) }

    after.change(item.id, :stock(item.stock - share.plan.from_shelf(item.id)))
  }

  after.delete_order(id)
  after
}
