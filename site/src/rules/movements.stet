// Stock that comes in with a delivery, or goes out with an order.
import ./item { Count, Id }
import ./plan { next_order, plan_for }
import ./supply { holds_up }
import ./workshop { Refusal, Workshop }

pub data Delivery { part: Id, number: Int }

pub fn after_receiving(take shop: Workshop, deliveries: [Delivery]) -> Workshop {
  for delivery in deliveries {
    part = shop.find(delivery.part) else fail Refusal.gone
    stock = Count.of(part.stock + delivery.number) else fail Refusal.too_much_stock
    shop.change(delivery.part, :stock(stock))
  }

  shop
}

// Takes what the order uses off the shelves, and clears the order.
pub fn after_sending(shop: Workshop) -> Workshop {
  plan = plan_for(shop, next_order(shop)) catch _ { fail Refusal.order_is_short }
  if shop.items.any(item => holds_up(item, plan)) { fail Refusal.order_is_short }

  var after = copy shop
  for item in shop.items {
    after.change(item.id, :stock(item.stock - plan.from_shelf(item.id)))
    after.change(item.id, :ordered(0))
  }

  after
}
