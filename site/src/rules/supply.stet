// Says what it means that what's wanted can be made from stock, and proves that a plan settles it.
import ./item { Item }
import ./plan { Counts, Plan, count, is_plan_after, is_plan_for, left_after, used_by, used_up }
import ./workshop { Workshop }

// Whether building the numbers in `built` leaves `wanted` on the shelves, from the stock that's
// left after `earlier` needs. This knows nothing of plans, and allows any way of working, so long
// as nothing is made out of thin air.
spec fn delivers(items: [Item], earlier: Counts, built: Counts, wanted: Counts) -> Bool {
  every item in items {
    left_after(earlier, item) + count(built, item.id) - used_up(items, built, item.id)
        >= count(wanted, item.id)
      and (not item.contents.is_empty() or count(built, item.id) == 0)
  }
}

pub spec fn can_supply(items: [Item], wanted: Counts) -> Bool {
  can_supply_after(items, Counts(), wanted)
}

pub spec fn can_supply_after(items: [Item], earlier: Counts, wanted: Counts) -> Bool {
  any built: Counts { delivers(items, earlier, built, wanted) }
}

// An item holds a plan up if it's short and can't be built. That's a part, or an assembly that has
// nothing listed in it yet.
pub fn holds_up(item: Item, plan: Plan) -> Bool {
  item.contents.is_empty() and count(plan.short, item.id) > 0
}

// A plan that nothing holds up can be carried out. If something does, no other way would work.
pub proof fn plan_decides(shop: Workshop, wanted: Counts, plan: Plan) {
  require is_plan_for(shop.items, wanted, plan)
  claim can_supply(shop.items, wanted) == not shop.items.any(item => holds_up(item, plan))

  plan_decides_after(shop, Counts(), wanted, plan)
}

pub proof fn plan_decides_after(shop: Workshop, earlier: Counts, wanted: Counts, plan: Plan) {
  require is_plan_after(shop.items, earlier, wanted, plan)
  claim can_supply_after(shop.items, earlier, wanted)
    == not shop.items.any(item => holds_up(item, plan))

  // The plan is itself a way of working.
  prove if not shop.items.any(item => holds_up(item, plan)) {
    delivers(shop.items, earlier, plan.short, wanted)
  }

  // Any other way builds at least as many, and so can't do without a part that the plan lacks.
  prove every built: Counts {
    if delivers(shop.items, earlier, built, wanted) {
      not shop.items.any(item => holds_up(item, plan))
    }
  } by {
    plan_builds_least(shop, earlier, wanted, plan, built, shop.items.size)
  }
}

// Any way of supplying what's wanted builds at least as many as the plan, of each of the first
// `size` items.
proof fn plan_builds_least(
  shop: Workshop,
  earlier: Counts,
  wanted: Counts,
  plan: Plan,
  built: Counts,
  size: Size,
) {
  require size <= shop.items.size
  require is_plan_after(shop.items, earlier, wanted, plan)
    and delivers(shop.items, earlier, built, wanted)
  claim every at in 0..size {
    count(plan.short, shop.items[at].id) <= count(built, shop.items[at].id)
  }

  if size == 0 { return }
  plan_builds_least(shop, earlier, wanted, plan, built, size - 1)
  id = shop.items[size - 1].id
  sum_le(shop.items, above => used_by(above, plan.short, id), above => used_by(above, built, id))
}
