// The lemmas that both kinds of sending use: all of an order, and only some of one.
part of book

spec fn is_in_turn(orders: [Order], turn: [Order]) -> Bool {
  every later in 0..turn.size {
    every earlier in 0..later { is_ahead(orders, turn[earlier], turn[later]) }
  }
}

proof fn its_share_is_found(shop: Workshop, served: Book, sent: Size) {
  require sent < served.shares.size and follows_the_turn(served.shares, in_turn(shop.orders))
  claim served.share_of(served.shares[sent].order.id) is some(share)
    and identical(share, served.shares[sent])
}

proof fn its_share_is_left(items: [Item], shares: [Share], sent: Size, at: Size) {
  require sent < shares.size and at < shares.size - 1 and is_served(items, shares)
  claim every item in items {
    shares.without(sent)[at].plan.from_shelf(item.id) == min(
      count(shares.without(sent)[at].plan.needed, item.id),
      item.stock
        - shares[sent].plan.from_shelf(item.id)
        - held(shares.without(sent)[..at], item.id),
    )
  }

  if at < sent {
    prove every item in items {
      held(shares[..at], item.id) + shares[at].plan.from_shelf(item.id)
        <= held(shares[..sent], item.id)
    }
  } else {
    prove identical(shares.without(sent)[..at], shares[..at + 1].without(sent))
  }
}

// Whether `inner` gets no more of anything than `outer` does, and is short of no more.
spec fn fits_within(items: [Item], inner: Plan, outer: Plan) -> Bool {
  every item in items {
    inner.from_shelf(item.id) <= outer.from_shelf(item.id)
      and count(inner.short, item.id) <= count(outer.short, item.id)
  }
}

proof fn a_share_is_in_the_total(items: [Item], shares: [Share], sent: Size, total: Plan) {
  require sent < shares.size and is_served(items, shares) and is_their_sum(items, shares, total)
  claim fits_within(items, shares[sent].plan, total)

  prove every item in items {
    shares[sent].plan.from_shelf(item.id) <= held(shares, item.id)
  }
}

spec fn plan_less(whole: Plan, gone: Plan) -> Plan {
  Plan { needed: less(whole.needed, gone.needed), short: less(whole.short, gone.short) }
}

proof fn less_is_used(items: [Item], after: [Item], whole: Plan, gone: Plan) {
  require fits_within(items, gone, whole) and is_built_alike(items, after)
  claim every id: Id {
    used_up(after, plan_less(whole, gone).short, id)
      == used_up(items, whole.short, id) - used_up(items, gone.short, id)
  }

  smaller = plan_less(whole, gone)
  prove every id: Id {
    used_up(after, smaller.short, id)
      == used_up(items, whole.short, id) - used_up(items, gone.short, id)
  } by {
    use_adds_up(items, gone.short, smaller.short, whole.short, id)
  }
}

// The plan for what's still on order is the total, less the plan for what has `gone`.
proof fn what_stays_can_be_counted(
  shop: Workshop,
  after: Workshop,
  total: Plan,
  going: Counts,
  earlier: Counts,
  gone: Plan,
) {
  require plans_them_all(shop.items, shop.orders, total) and fits_within(shop.items, gone, total)
  require is_plan_after(shop.items, earlier, going, gone)
    and are_sent(shop.items, after.items, gone)
  require every id: Id {
    wanted_by(after.orders, id) == wanted_by(shop.orders, id) - count(going, id)
  }

  claim can_count_orders(after.items, in_turn(after.orders))

  less_is_used(shop.items, after.items, total, gone)
  prove every id: Id {
    wanted_by(in_turn(after.orders), id) == wanted_by(after.orders, id) >= 0
  }

  prove every wanted: Counts {
    if is_plan_for(shop.items, wanted, total)
        and every item in shop.items { count(wanted, item.id) == wanted_by(shop.orders, item.id) } {
      is_plan_for(after.items, less(wanted, going), plan_less(total, gone))
    }
  }

  prove plans_them_all(after.items, in_turn(after.orders), plan_less(total, gone))
}

// Unlike `growth`, this never adds to a Map, so a proof knows that it returns.
fn less(take counts: Counts, gone: Counts) -> Counts {
  claim every id: Id {
    count(result, id) == max(count(old counts, id) - count(gone, id), 0)
  }

  for id, edit number in counts { number = max(number - count(gone, id), 0) }
  counts
}
