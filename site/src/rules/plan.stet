// Works out how many of everything an order needs, taking finished assemblies off the shelves
// before breaking the rest down.
import ./item { Count, Id, Item, max_count }
import ./workshop { Workshop }

// A number for each item. One that's left out counts as 0.
pub type Counts = Map<Id, Count>

// Some item would be needed more than `max_count` times.
pub data TooMany {}

pub fn count(counts: Counts, id: Id) -> Count { counts.get(id) else 0 }

// `short` is what the shelves can't supply, and so has to be built or bought.
pub data Plan { needed: Counts, short: Counts }

pub fn Plan.from_shelf(self, id: Id) -> Int { count(@needed, id) - count(@short, id) }

// How many of the item `id` are used up in building the numbers in `built`.
pub spec fn used_up(items: [Item], built: Counts, id: Id) -> Int {
  items.sum(parent => used_by(parent, built, id))
}

pub spec fn used_by(parent: Item, built: Counts, id: Id) -> Int {
  count(built, parent.id) * (parent.contents.get(id) else 0)
}

// An item is needed for the order itself, and for the assemblies that have to be built. Those that
// come off the shelf add nothing. Its stock is set against that whole need, once.
pub spec fn is_plan_for(items: [Item], order: Counts, plan: Plan) -> Bool {
  every item in items {
    count(plan.needed, item.id) == count(order, item.id) + used_up(items, plan.short, item.id)
      and count(plan.short, item.id) == max(count(plan.needed, item.id) - item.stock, 0)
  }
}

pub fn plan_for(shop: Workshop, order: Counts) -> Plan {
  claim if succeeds { is_plan_for(shop.items, order, result) }

  // Nobody is sent to a shelf for more than it holds.
  claim if succeeds {
    every item in shop.items { 0 <= result.from_shelf(item.id) <= item.stock }
  }

  var needed = order, short = Counts()
  for at, item in shop.items {
    invariant every id: Id {
      count(needed, id) == count(order, id) + used_up(shop.items[..at], short, id)
    }

    invariant every done in shop.items[..at] {
      count(short, done.id) == max(count(needed, done.id) - done.stock, 0)
    }

    // Every assembly that uses this item is above it, so its need is complete by now.
    missing: Count = max(count(needed, item.id) - item.stock, 0)
    spec before = short
    short[item.id] = missing

    // That doesn't change what the items above it use.
    prove every id: Id {
      used_up(shop.items[..at], short, id) == used_up(shop.items[..at], before, id)
    } by {
      sum_same(shop.items[..at], p => used_by(p, short, id), p => used_by(p, before, id))
    }

    break_down(item, missing, edit needed)
  }

  Plan { needed, short }
}

// Adds the contents of `number` of an assembly to what's needed.
fn break_down(assembly: Item, number: Count, edit needed: Counts) {
  claim if succeeds {
    every id: Id {
      count(needed, id) == count(old needed, id) + number * (assembly.contents.get(id) else 0)
    }
  }

  for child, quantity in assembly.contents {
    needed[child] = Count.of(count(needed, child) + number * quantity) else fail TooMany {}
  }
}

// The products that the owner has put on the next order.
pub fn next_order(shop: Workshop) -> Counts {
  claim every item in shop.items { count(result, item.id) == item.ordered }

  Map.of(shop.items, item => (item.id, item.ordered))
}
