// Works out how many of everything it takes to supply what's `wanted`, which may be one order, the
// whole book or some number of one product. Finished assemblies come off the shelves before the
// rest is broken down.
import ./item { Count, Id, Item, max_count }
import ./workshop { Workshop }

// A number for each item. One that's left out counts as 0.
pub type Counts = Map<Id, Count>

// Some item would be needed more than `max_count` times.
pub data TooMany {}

pub fn count(counts: Counts, id: Id) -> Count { counts.get(id) else 0 }

// `short` is what the shelves can't supply, and so has to be built or bought.
pub data Plan { needed: Counts, short: Counts }

pub fn Plan.from_shelf(self, id: Id) -> Int { count(@needed, id) - count(@short, id) }

// How many of the item `id` are used up in building the numbers in `built`.
pub spec fn used_up(items: [Item], built: Counts, id: Id) -> Int {
  items.sum(parent => used_by(parent, built, id))
}

pub spec fn used_by(parent: Item, built: Counts, id: Id) -> Int {
  count(built, parent.id) * (parent.contents.get(id) else 0)
}

// What's left of an item's stock, once `earlier` needs have been met as far as they can be.
pub fn left_after(earlier: Counts, item: Item) -> Count {
  max(item.stock - count(earlier, item.id), 0)
}

// An item is needed where it's wanted itself, and for the assemblies that have to be built. Those
// that come off the shelf add nothing. Its stock is set against that whole need, once.
pub spec fn is_plan_for(items: [Item], wanted: Counts, plan: Plan) -> Bool {
  every item in items {
    count(plan.needed, item.id) == count(wanted, item.id) + used_up(items, plan.short, item.id)
      and count(plan.short, item.id) == max(count(plan.needed, item.id) - item.stock, 0)
  }
}

// The same, with only the stock that's left after `earlier` needs.
pub spec fn is_plan_after(items: [Item], earlier: Counts, wanted: Counts, plan: Plan) -> Bool {
  every item in items {
    count(plan.needed, item.id) == count(wanted, item.id) + used_up(items, plan.short, item.id)
      and count(plan.short, item.id)
        == max(count(plan.needed, item.id) - left_after(earlier, item), 0)
  }
}

// Whether no item is needed more than `max_count` times, which is all that a Plan can hold.
pub spec fn is_countable(items: [Item], wanted: Counts) -> Bool {
  any plan: Plan { is_plan_for(items, wanted, plan) }
}

// Whether a plan provides for what's wanted, and perhaps for more besides, after `earlier` needs.
pub spec fn covers(items: [Item], earlier: Counts, wanted: Counts, plan: Plan) -> Bool {
  every item in items {
    count(plan.needed, item.id) >= count(wanted, item.id) + used_up(items, plan.short, item.id)
      and count(plan.short, item.id) >= count(plan.needed, item.id) - left_after(earlier, item)
  }
}

// Plans what's wanted, from all the stock.
pub fn plan_for(shop: Workshop, wanted: Counts) -> Plan {
  claim terminates
  claim never panics
  claim succeeds == is_countable(shop.items, wanted)
  claim if succeeds { is_plan_for(shop.items, wanted, result) }

  // If it's too large to count, so is anything larger.
  claim if fails {
    not any plan: Plan { covers(shop.items, Counts(), wanted, plan) }
  }

  // Nobody is sent to a shelf for more than it holds.
  claim if succeeds {
    every item in shop.items { 0 <= result.from_shelf(item.id) <= item.stock }
  }

  plan_after(shop, Counts(), wanted)
}

// Plans what's wanted, from the stock that's left after `earlier` needs.
pub fn plan_after(shop: Workshop, earlier: Counts, wanted: Counts) -> Plan {
  claim terminates
  claim if succeeds {
    is_plan_after(shop.items, earlier, wanted, result)
  } else {
    not any plan: Plan { covers(shop.items, earlier, wanted, plan) }
  }

  var needed = wanted, short = Counts()
  for at, item in shop.items {
    invariant every id: Id {
      count(needed, id) == count(wanted, id) + used_up(shop.items[..at], short, id)
    }

    invariant starts_a_plan(shop.items[..at], earlier, wanted, short)
    invariant every done in shop.items[..at] {
      count(short, done.id) == max(count(needed, done.id) - left_after(earlier, done), 0)
    }

    // Every assembly that uses this item is above it, so its need is complete by now.
    missing: Count = max(count(needed, item.id) - left_after(earlier, item), 0)
    spec before = short
    short[item.id] = missing

    // That doesn't change what the items above it use.
    prove every id: Id {
      used_up(shop.items[..at], short, id) == used_up(shop.items[..at], before, id)
    } by {
      sum_same(shop.items[..at], p => used_by(p, short, id), p => used_by(p, before, id))
    }

    prove starts_a_plan(shop.items[..at + 1], earlier, wanted, short)

    // If there's a plan at all, it has room for all that has been counted so far.
    prove every plan: Plan {
      if covers(shop.items, earlier, wanted, plan) {
        every inner in shop.items {
          count(wanted, inner.id) + used_up(shop.items[..at + 1], short, inner.id) <= max_count
        }
      }
    } by {
      a_start_fits(shop, earlier, wanted, plan, short, at + 1)
    }

    break_down(item, missing, edit needed)
  }

  Plan { needed, short }
}

// Adds the contents of `number` of an assembly to what's needed.
fn break_down(assembly: Item, number: Count, edit needed: Counts) {
  claim if fails {
    any id, quantity in assembly.contents { count(old needed, id) + number * quantity > max_count }
  }

  claim if succeeds {
    every id: Id {
      count(needed, id) == count(old needed, id) + number * (assembly.contents.get(id) else 0)
    }
  }

  for child, quantity in assembly.contents {
    needed[child] = Count.of(count(needed, child) + number * quantity) else fail TooMany {}
  }
}

// Whether `short` is right for the items at the `top` of a workshop's list.
spec fn starts_a_plan(top: [Item], earlier: Counts, wanted: Counts, short: Counts) -> Bool {
  every item in top {
    count(short, item.id)
      == max(count(wanted, item.id) + used_up(top, short, item.id) - left_after(earlier, item), 0)
  }
}

// The first `size` items call for no more of anything than the whole plan does.
proof fn a_start_fits(
  shop: Workshop,
  earlier: Counts,
  wanted: Counts,
  plan: Plan,
  short: Counts,
  size: Int,
) {
  require 0 <= size <= shop.items.size
  require covers(shop.items, earlier, wanted, plan)
    and starts_a_plan(shop.items[..size], earlier, wanted, short)
  claim every inner in shop.items {
    count(wanted, inner.id) + used_up(shop.items[..size], short, inner.id) <= max_count
  }

  a_start_builds_least(shop, earlier, wanted, plan, short, size, size)
  top = shop.items[..size]
  prove every inner in shop.items {
    used_up(top, short, inner.id) <= used_up(shop.items, plan.short, inner.id)
  } by {
    sum_le(top, p => used_by(p, short, inner.id), p => used_by(p, plan.short, inner.id))
  }
}

// A plan that covers what's wanted builds at least as many, of each of the first `done` items.
proof fn a_start_builds_least(
  shop: Workshop,
  earlier: Counts,
  wanted: Counts,
  plan: Plan,
  short: Counts,
  size: Int,
  done: Int,
) {
  require 0 <= done <= size <= shop.items.size
  require covers(shop.items, earlier, wanted, plan)
    and starts_a_plan(shop.items[..size], earlier, wanted, short)
  claim every at in 0..done {
    count(short, shop.items[at].id) <= count(plan.short, shop.items[at].id)
  }

  if done == 0 { return }
  a_start_builds_least(shop, earlier, wanted, plan, short, size, done - 1)
  id = shop.items[done - 1].id
  sum_le(shop.items[..size], p => used_by(p, short, id), p => used_by(p, plan.short, id))
  prove used_up(shop.items[size..], plan.short, id) == 0
}

// Ordering more never makes anything less needed.
pub proof fn a_plan_only_grows(
  shop: Workshop,
  earlier: Counts,
  wanted: Counts,
  plan: Plan,
  grown: Plan,
) {
  require is_plan_after(shop.items, earlier, wanted, plan)
    and covers(shop.items, earlier, wanted, grown)
  claim every item in shop.items { count(plan.needed, item.id) <= count(grown.needed, item.id) }

  a_start_builds_least(shop, earlier, wanted, grown, plan.short, shop.items.size, shop.items.size)
}
