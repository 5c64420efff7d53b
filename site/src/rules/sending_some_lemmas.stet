// The lemmas behind sending only some of an order, which then stays in the book. What goes fits
// within that order's share, and the rest of the share is the plan for what stays.
part of book

// Whether only the order at one place differs, and that has gone down.
spec fn is_lowered_at(before: [Order], after: [Order], place: Int, going: Counts) -> Bool {
  after.size == before.size and every at, was in before {
    if at == place { is_lowered(was, after[at], going) } else { identical(after[at], was) }
  }
}

proof fn sending_some_keeps_the_turn(shop: Workshop, after: Workshop, sent: Size, going: Counts) {
  require sent < shop.orders.size and every at, order in shop.orders {
    if order.id == in_turn(shop.orders)[sent].id {
      is_lowered_at(shop.orders, after.orders, at, going)
    }
  }

  claim is_lowered_at(in_turn(shop.orders), in_turn(after.orders), sent, going)
  claim every id: Id {
    wanted_by(after.orders, id) == wanted_by(shop.orders, id) - count(going, id)
  }

  (was, now) = (in_turn(shop.orders), in_turn(after.orders))
  place = shop.orders.find_where(order => order.id == was[sent].id) else return
  prove identical(after.orders.without(place), shop.orders.without(place))
  sending_some_sorts_alike(shop, after, place, was, now, sent)
}

// The turn goes by dates and places, and neither has changed.
proof fn sending_some_sorts_alike(
  shop: Workshop,
  after: Workshop,
  place: Size,
  was: [Order],
  now: [Order],
  sent: Size,
) {
  require place < shop.orders.size and sent < was.size and identical(shop.orders[place], was[sent])
  require after.orders.size == shop.orders.size and every at, order in shop.orders {
    after.orders[at].due == order.due and (at == place or identical(after.orders[at], order))
  }

  require is_permutation(was, shop.orders) and is_in_turn(shop.orders, was)
  require is_permutation(now, after.orders) and is_in_turn(after.orders, now)
  claim now.size == was.size and every at, order in was {
    identical(now[at], if at == sent { after.orders[place] } else { order })
  }

  expected = was[..sent] + [after.orders[place]] + was[sent + 1..]
  prove every at, order in was { at == sent or order.id != was[sent].id }
  prove every at, order in was {
    every listed in 0..shop.orders.size {
      if identical(shop.orders[listed], order) { identical(after.orders[listed], expected[at]) }
    }
  }

  prove is_in_turn(after.orders, expected)

  same_members_sorted(now, expected, (a, b) => is_ahead(after.orders, a, b))
}

spec fn fares_as_before(items: [Item], was: [Share], now: [Share], sent: Int) -> Bool {
  every at in 0..min(was.size, now.size) {
    if at == sent {
      lacks_the_same(items, was[at].plan, now[at].plan)
    } else {
      gets_and_lacks_the_same(items, was[at].plan, now[at].plan)
    }
  }
}

proof fn sending_some_disturbs_nothing(
  shop: Workshop,
  after: Workshop,
  served: Book,
  now: [Share],
  sent: Size,
  going: Counts,
) {
  spec was = served.shares

  require sent < was.size and is_served(shop.items, was) and is_served(after.items, now)
  require follows_the_turn(was, in_turn(shop.orders))
    and follows_the_turn(now, in_turn(after.orders))
  require is_lowered_at(in_turn(shop.orders), in_turn(after.orders), sent, going)
  require every id: Id {
    wanted_by(after.orders, id) == wanted_by(shop.orders, id) - count(going, id)
  }

  require can_supply_after(shop.items, was[sent].earlier, going)
  require any gone: Plan {
    is_plan_after(shop.items, was[sent].earlier, going, gone)
      and are_sent(shop.items, after.items, gone)
  }

  require if served.total is some(total) {
    plans_them_all(shop.items, shop.orders, total) and is_their_sum(shop.items, was, total)
  }

  claim fares_as_before(shop.items, was, now, sent)
  claim if served.total is not none {
    can_count_orders(after.items, in_turn(after.orders)[..after.orders.size])
  }

  prove every id: Id { count(going, id) <= count(was[sent].order.wants, id) }
  prove every gone: Plan {
    if is_plan_after(shop.items, was[sent].earlier, going, gone)
        and are_sent(shop.items, after.items, gone) {
      fares_as_before(shop.items, was, now, sent)
        and if served.total is not none { can_count_orders(after.items, in_turn(after.orders)) }
    }
  } by {
    a_plan_only_grows(shop, was[sent].earlier, going, gone, was[sent].plan)
    plan_decides_after(shop, was[sent].earlier, going, gone)
    sending_some_keeps_the_shares(shop, after, was, now, sent, going, gone, min(was.size, now.size))
    if served.total is some(total) {
      a_share_is_in_the_total(shop.items, was, sent, total)
      what_stays_can_be_counted(shop, after, total, going, was[sent].earlier, gone)
    }
  }
}

// The first `size` orders get and lack what they did, but for what has `gone` from the one.
proof fn sending_some_keeps_the_shares(
  shop: Workshop,
  after: Workshop,
  was: [Share],
  now: [Share],
  sent: Size,
  going: Counts,
  gone: Plan,
  size: Size,
) {
  require sent < was.size and size <= was.size and size <= now.size
  require is_served(shop.items, was) and is_served(after.items, now)
  require is_plan_after(shop.items, was[sent].earlier, going, gone)
    and are_sent(shop.items, after.items, gone)
  require fits_within(shop.items, gone, was[sent].plan)
  require every at in 0..size {
    if at == sent {
      is_lowered(was[at].order, now[at].order, going)
    } else {
      identical(was[at].order, now[at].order)
    }
  }

  claim every at in 0..size {
    if at == sent {
      is_the_growth(shop.items, gone, was[at].plan, now[at].plan)
    } else {
      gets_and_lacks_the_same(shop.items, was[at].plan, now[at].plan)
    }
  }

  claim every item in shop.items {
    held(now[..size], item.id)
      == held(was[..size], item.id) - if size > sent { gone.from_shelf(item.id) } else { 0 }
  }

  if size == 0 { return }
  last = size - 1
  sending_some_keeps_the_shares(shop, after, was, now, sent, going, gone, last)
  if last == sent {
    sending_some_splits_its_share(shop, after, was[sent], now[sent], going, gone)
  } else {
    if last < sent { its_share_is_left(shop.items, was, sent, last) }
    plans_agree(shop, after.items, was[last], now[last], shop.items.size)
  }
}

proof fn sending_some_splits_its_share(
  shop: Workshop,
  after: Workshop,
  was: Share,
  now: Share,
  going: Counts,
  gone: Plan,
) {
  require is_plan_after(shop.items, was.earlier, was.order.wants, was.plan)
  require is_plan_after(after.items, now.earlier, now.order.wants, now.plan)
  require is_plan_after(shop.items, was.earlier, going, gone)
    and are_sent(shop.items, after.items, gone)
  require fits_within(shop.items, gone, was.plan) and is_lowered(was.order, now.order, going)
  require every at, item in shop.items {
    left_after(now.earlier, after.items[at])
      == left_after(was.earlier, item) - gone.from_shelf(item.id)
  }

  claim is_the_growth(shop.items, gone, was.plan, now.plan)

  rest = plan_less(was.plan, gone)
  less_is_used(shop.items, after.items, was.plan, gone)

  // The rest of the share is a plan for what stays, and an order has only one plan.
  prove is_plan_after(after.items, now.earlier, now.order.wants, rest)
  plans_agree(after, after.items, Share { ..now, plan: rest }, now, after.items.size)
}
