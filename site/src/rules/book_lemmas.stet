// The lemmas behind serve's claims. They show that what an order adds to the plan for the earlier
// ones is its own plan, from the stock that those leave.
part of book

proof fn later_orders_only_add(turn: [Order], at: Int) {
  require 0 <= at < turn.size
  claim every size in at + 1..=turn.size {
    every id: Id {
      wanted_by(turn[..size], id) >= wanted_by(turn[..at], id) + count(turn[at].wants, id)
    }
  }
}

proof fn a_longer_book_covers(items: [Item], turn: [Order], at: Int, wanted: Counts) {
  require 0 <= at < turn.size
    and every id: Id { count(wanted, id) == wanted_by(turn[..at + 1], id) }
  claim every size in at + 1..=turn.size {
    every plan: Plan {
      if plans_them_all(items, turn[..size], plan) { covers(items, Counts(), wanted, plan) }
    }
  }
}

spec fn is_the_growth(items: [Item], total: Plan, grown: Plan, plan: Plan) -> Bool {
  every item in items {
    count(plan.needed, item.id) == count(grown.needed, item.id) - count(total.needed, item.id)
      and count(plan.short, item.id) == count(grown.short, item.id) - count(total.short, item.id)
  }
}

proof fn use_adds_up(items: [Item], a: Counts, b: Counts, both: Counts, id: Id) {
  require every item in items {
    count(both, item.id) == count(a, item.id) + count(b, item.id)
  }

  claim used_up(items, both, id) == used_up(items, a, id) + used_up(items, b, id)

  if items.size > 0 { use_adds_up(items[..items.size - 1], a, b, both, id) }
}

proof fn the_growth_is_a_share(
  items: [Item],
  wanted: Counts,
  total: Plan,
  more: Counts,
  grown: Plan,
  share: Share,
) {
  require is_plan_for(items, wanted, total) and is_plan_for(items, more, grown)
  require every id: Id {
    count(more, id) == count(wanted, id) + count(share.order.wants, id)
  }

  require identical(share.earlier, total.needed) and is_the_growth(items, total, grown, share.plan)
  claim is_plan_after(items, share.earlier, share.order.wants, share.plan)
  claim every item in items {
    left_after(share.earlier, item) == item.stock - total.from_shelf(item.id)
  }

  prove every id: Id {
    used_up(items, grown.short, id)
      == used_up(items, total.short, id) + used_up(items, share.plan.short, id)
  }
}

proof fn a_share_joins(items: [Item], shares: [Share], total: Plan, grown: Plan, share: Share) {
  require is_served(items, shares) and is_their_sum(items, shares, total)
  require is_the_growth(items, total, grown, share.plan)
  require is_plan_after(items, share.earlier, share.order.wants, share.plan)
  require every item in items {
    left_after(share.earlier, item) == item.stock - total.from_shelf(item.id)
  }

  claim is_served(items, shares + [share])
  claim is_their_sum(items, shares + [share], grown)
}
