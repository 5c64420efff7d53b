// The lemmas that show when an order's plan stays the same. Every claim in fairness.stet rests on
// plans_agree. Each induction goes down the items, or along the turn.
part of book

spec fn is_built_alike(items: [Item], others: [Item]) -> Bool {
  others.size == items.size and every at, item in items {
    others[at].id == item.id and identical(others[at].contents, item.contents)
  }
}

proof fn stock_changes_no_use(items: [Item], others: [Item], built: Counts, id: Id) {
  require is_built_alike(items, others)
  claim used_up(items, built, id) == used_up(others, built, id)

  if items.size > 0 {
    stock_changes_no_use(items[..items.size - 1], others[..items.size - 1], built, id)
  }
}

// An order's plan stays the same, so long as it's left all that it got, and no more of what it ran
// out of. This shows it for the first `size` items.
proof fn plans_agree(shop: Workshop, others: [Item], was: Share, now: Share, size: Size) {
  require size <= shop.items.size and is_built_alike(shop.items, others)
  require is_plan_after(shop.items, was.earlier, was.order.wants, was.plan)
  require is_plan_after(others, now.earlier, was.order.wants, now.plan)
  require every item in others {
    was.plan.from_shelf(item.id)
      == min(count(was.plan.needed, item.id), left_after(now.earlier, item))
  }

  claim gets_and_lacks_the_same(shop.items[..size], was.plan, now.plan)

  if size == 0 { return }
  plans_agree(shop, others, was, now, size - 1)
  id = others[size - 1].id
  stock_changes_no_use(shop.items, others, now.plan.short, id)
  sum_same(shop.items, p => used_by(p, was.plan.short, id), p => used_by(p, now.plan.short, id))
}

proof fn starts_agree(shop: Workshop, other: Workshop, was: [Share], now: [Share], size: Size) {
  require identical(shop.items, other.items) and size <= was.size and size <= now.size
  require is_served(shop.items, was) and is_served(other.items, now)
  require every at in 0..size { identical(was[at].order, now[at].order) }
  claim every at in 0..size {
    gets_and_lacks_the_same(shop.items, was[at].plan, now[at].plan)
  }

  claim every item in shop.items { held(was[..size], item.id) == held(now[..size], item.id) }

  if size == 0 { return }
  starts_agree(shop, other, was, now, size - 1)
  plans_agree(shop, other.items, was[size - 1], now[size - 1], shop.items.size)
}
