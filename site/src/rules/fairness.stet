// Proves that orders don't disturb each other: a later one never changes what an earlier one gets,
// and sending one changes nothing for the rest. None of this runs.
part of book

spec fn gets_and_lacks_the_same(items: [Item], a: Plan, b: Plan) -> Bool {
  every item in items {
    a.from_shelf(item.id) == b.from_shelf(item.id)
      and count(a.short, item.id) == count(b.short, item.id)
  }
}

// If two books start with the same `size` orders, those fare the same in both, whatever follows.
pub proof fn later_orders_change_nothing(shop: Workshop, other: Workshop, size: Size) {
  require identical(shop.items, other.items)
    and size <= serve(shop).shares.size
    and size <= other.orders.size
  require identical(in_turn(shop.orders)[..size], in_turn(other.orders)[..size])
  claim size <= serve(other).shares.size and every at in 0..size {
    gets_and_lacks_the_same(shop.items, serve(shop).shares[at].plan, serve(other).shares[at].plan)
  }

  starts_agree(shop, other, serve(shop).shares, serve(other).shares, size)
}

// Once an order is sent, every other keeps its turn, its share and its shortage.
pub proof fn sending_changes_no_other_share(shop: Workshop, sent: Size, after: Workshop) {
  require sent < serve(shop).shares.size
  require after_sending(
    shop,
    serve(shop).shares[sent].order.id,
    serve(shop).shares[sent].order.wants,
  ) returns rest and identical(rest, after)
  claim every at in 0..min(serve(shop).shares.size - 1, serve(after).shares.size) {
    is_unchanged(shop.items, serve(shop).shares.without(sent)[at], serve(after).shares[at])
  }

  // Nor does that take a book past the limit, so they're all still counted.
  claim if serve(shop).total is not none { serve(after).shares.size == serve(shop).shares.size - 1 }

  (was, now) = (serve(shop).shares, serve(after).shares)
  the_rest_keep_their_turns(shop, after, sent)
  the_rest_agree(shop, after, was, now, sent, min(was.size - 1, now.size))
  total = serve(shop).total else return
  prove every wanted: Counts {
    if is_plan_for(shop.items, wanted, total)
        and every item in shop.items { count(wanted, item.id) == wanted_by(shop.orders, item.id) } {
      can_count(after.items, in_turn(after.orders))
    }
  } by {
    the_rest_can_be_counted(
      shop.items,
      after.items,
      in_turn(after.orders),
      wanted,
      total,
      was,
      sent,
    )
  }

  prove can_count(after.items, in_turn(after.orders)[..after.orders.size])
}

spec fn is_unchanged(items: [Item], was: Share, now: Share) -> Bool {
  identical(was.order, now.order) and gets_and_lacks_the_same(items, was.plan, now.plan)
}
