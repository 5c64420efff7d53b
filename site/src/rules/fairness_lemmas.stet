// The lemmas behind fairness.stet. Each induction goes down the items, or along the turn.
part of book

spec fn is_built_alike(items: [Item], others: [Item]) -> Bool {
  others.size == items.size and every at, item in items {
    others[at].id == item.id and identical(others[at].contents, item.contents)
  }
}

proof fn stock_changes_no_use(items: [Item], others: [Item], built: Counts, id: Id) {
  require is_built_alike(items, others)
  claim used_up(items, built, id) == used_up(others, built, id)

  if items.size > 0 {
    stock_changes_no_use(items[..items.size - 1], others[..items.size - 1], built, id)
  }
}

// An order's plan stays the same, so long as it's left all that it got, and no more of what it ran
// out of. This shows it for the first `size` items.
proof fn plans_agree(shop: Workshop, others: [Item], was: Share, now: Share, size: Size) {
  require size <= shop.items.size and is_built_alike(shop.items, others)
  require is_plan_after(shop.items, was.earlier, was.order.wants, was.plan)
  require is_plan_after(others, now.earlier, was.order.wants, now.plan)
  require every item in others {
    was.plan.from_shelf(item.id)
      == min(count(was.plan.needed, item.id), left_after(now.earlier, item))
  }

  claim gets_and_lacks_the_same(shop.items[..size], was.plan, now.plan)

  if size == 0 { return }
  plans_agree(shop, others, was, now, size - 1)
  id = others[size - 1].id
  stock_changes_no_use(shop.items, others, now.plan.short, id)
  sum_same(shop.items, p => used_by(p, was.plan.short, id), p => used_by(p, now.plan.short, id))
}

proof fn starts_agree(shop: Workshop, other: Workshop, was: [Share], now: [Share], size: Size) {
  require identical(shop.items, other.items) and size <= was.size and size <= now.size
  require is_served(shop.items, was) and is_served(other.items, now)
  require every at in 0..size { identical(was[at].order, now[at].order) }
  claim every at in 0..size {
    gets_and_lacks_the_same(shop.items, was[at].plan, now[at].plan)
  }

  claim every item in shop.items { held(was[..size], item.id) == held(now[..size], item.id) }

  if size == 0 { return }
  starts_agree(shop, other, was, now, size - 1)
  plans_agree(shop, other.items, was[size - 1], now[size - 1], shop.items.size)
}

proof fn the_rest_keep_their_turns(shop: Workshop, after: Workshop, sent: Size) {
  require sent < shop.orders.size and every at, order in shop.orders {
    if order.id == in_turn(shop.orders)[sent].id {
      identical(after.orders, shop.orders.without(at))
    }
  }

  claim identical(in_turn(after.orders), in_turn(shop.orders).without(sent))
  claim every at in 0..sent { in_turn(shop.orders)[at].id != in_turn(shop.orders)[sent].id }

  (was, now) = (in_turn(shop.orders), in_turn(after.orders))
  gone = shop.orders.find_where(order => order.id == was[sent].id) else return
  one_turn_is_left(shop, gone, was, now, sent)
}

spec fn is_in_turn(orders: [Order], turn: [Order]) -> Bool {
  every later in 0..turn.size {
    every earlier in 0..later { is_ahead(orders, turn[earlier], turn[later]) }
  }
}

proof fn one_turn_is_left(shop: Workshop, gone: Size, was: [Order], now: [Order], sent: Size) {
  require gone < shop.orders.size and sent < was.size and identical(shop.orders[gone], was[sent])
  require is_permutation(was, shop.orders) and is_in_turn(shop.orders, was)
  require is_permutation(now, shop.orders.without(gone))
    and is_in_turn(shop.orders.without(gone), now)
  claim identical(now, was.without(sent))

  prove every a: Order {
    every b: Order {
      not (is_ahead(shop.orders, a, b) and is_ahead(shop.orders, b, a))
        and if is_ahead(shop.orders.without(gone), a, b) { is_ahead(shop.orders, a, b) }
    }
  }

  prove is_permutation(now, was.without(sent))

  same_members_sorted(now, was.without(sent), (a, b) => is_ahead(shop.orders, a, b))
}

// Orders before the one that's sent never needed its share, and those after it never had it.
proof fn the_rest_agree(
  shop: Workshop,
  after: Workshop,
  was: [Share],
  now: [Share],
  sent: Size,
  size: Size,
) {
  require sent < was.size and size < was.size and size <= now.size
  require is_served(shop.items, was) and is_served(after.items, now)
  require after.items.size == shop.items.size
    and every at, item in shop.items { is_sent(item, after.items[at], was[sent].plan) }
  require every at in 0..size { identical(was.without(sent)[at].order, now[at].order) }
  claim every at in 0..size {
    gets_and_lacks_the_same(shop.items, was.without(sent)[at].plan, now[at].plan)
  }

  claim every item in shop.items {
    held(was.without(sent)[..size], item.id) == held(now[..size], item.id)
  }

  if size == 0 { return }
  the_rest_agree(shop, after, was, now, sent, size - 1)
  its_share_is_left(shop.items, was, sent, size - 1)
  plans_agree(shop, after.items, was.without(sent)[size - 1], now[size - 1], shop.items.size)
}

proof fn its_share_is_left(items: [Item], shares: [Share], sent: Size, at: Size) {
  require sent < shares.size and at < shares.size - 1 and is_served(items, shares)
  claim every item in items {
    shares.without(sent)[at].plan.from_shelf(item.id) == min(
      count(shares.without(sent)[at].plan.needed, item.id),
      item.stock
        - shares[sent].plan.from_shelf(item.id)
        - held(shares.without(sent)[..at], item.id),
    )
  }

  if at < sent {
    prove every item in items {
      held(shares[..at], item.id) + shares[at].plan.from_shelf(item.id)
        <= held(shares[..sent], item.id)
    }
  } else {
    prove identical(shares.without(sent)[..at], shares[..at + 1].without(sent))
  }
}

proof fn its_share_is_found(shop: Workshop, served: Book, sent: Size) {
  require sent < served.shares.size and follows_the_turn(served.shares, in_turn(shop.orders))
  claim served.share_of(served.shares[sent].order.id) is some(share)
    and identical(share, served.shares[sent])
}

// Whether `piece` gets no more of anything than `whole` does, and is short of no more.
spec fn is_part_of(items: [Item], piece: Plan, whole: Plan) -> Bool {
  every item in items {
    piece.from_shelf(item.id) <= whole.from_shelf(item.id)
      and count(piece.short, item.id) <= count(whole.short, item.id)
  }
}

proof fn a_share_is_in_the_total(items: [Item], shares: [Share], sent: Size, total: Plan) {
  require sent < shares.size and is_served(items, shares) and is_their_sum(items, shares, total)
  claim is_part_of(items, shares[sent].plan, total)

  prove every item in items {
    shares[sent].plan.from_shelf(item.id) <= held(shares, item.id)
  }
}

spec fn plan_less(whole: Plan, gone: Plan) -> Plan {
  Plan { needed: less(whole.needed, gone.needed), short: less(whole.short, gone.short) }
}

proof fn less_is_used(items: [Item], after: [Item], whole: Plan, gone: Plan) {
  require is_part_of(items, gone, whole) and is_built_alike(items, after)
  claim every id: Id {
    used_up(after, plan_less(whole, gone).short, id)
      == used_up(items, whole.short, id) - used_up(items, gone.short, id)
  }

  smaller = plan_less(whole, gone)
  prove every id: Id {
    used_up(after, smaller.short, id)
      == used_up(items, whole.short, id) - used_up(items, gone.short, id)
  } by {
    use_adds_up(items, gone.short, smaller.short, whole.short, id)
  }
}

// The plan for what's still on order is the total, less the plan for what has `gone`.
proof fn the_rest_can_be_counted(
  shop: Workshop,
  after: Workshop,
  total: Plan,
  going: Counts,
  earlier: Counts,
  gone: Plan,
) {
  require plans_them_all(shop.items, shop.orders, total) and is_part_of(shop.items, gone, total)
  require is_plan_after(shop.items, earlier, going, gone)
    and are_sent(shop.items, after.items, gone)
  require every id: Id {
    wanted_by(after.orders, id) == wanted_by(shop.orders, id) - count(going, id)
  }

  claim can_count(after.items, in_turn(after.orders))

  less_is_used(shop.items, after.items, total, gone)
  prove every id: Id {
    wanted_by(in_turn(after.orders), id) == wanted_by(after.orders, id) >= 0
  }

  prove every wanted: Counts {
    if is_plan_for(shop.items, wanted, total)
        and every item in shop.items { count(wanted, item.id) == wanted_by(shop.orders, item.id) } {
      is_plan_for(after.items, less(wanted, going), plan_less(total, gone))
    }
  }

  prove plans_them_all(after.items, in_turn(after.orders), plan_less(total, gone))
}

// Unlike `growth`, this never adds to a Map, so a proof knows that it returns.
fn less(take counts: Counts, gone: Counts) -> Counts {
  claim every id: Id {
    count(result, id) == max(count(old counts, id) - count(gone, id), 0)
  }

  for id, edit number in counts { number = max(number - count(gone, id), 0) }
  counts
}
