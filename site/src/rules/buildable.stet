// Finds how many of an assembly can be built from what's on the shelves, and what runs out.
import ./item { Count, Id, Item, max_count }
import ./plan { Counts, Plan, TooMany, count, is_countable, is_plan_for, plan_for }
import ./supply { can_supply, holds_up, plan_decides }
import ./workshop { Workshop }

// Whether there's any way to end up with `number` more of `product` than there are now.
spec fn can_make(items: [Item], product: Item, number: Int) -> Bool {
  any wanted: Counts {
    count(wanted, product.id) >= product.stock + number and can_supply(items, wanted)
  }
}

// Whether making `number` more of `product` needs at most `max_count` of everything.
spec fn can_count_more(items: [Item], product: Item, number: Int) -> Bool {
  0 <= product.stock + number <= max_count
    and is_countable(items, only(product.id, product.stock + number))
}

// Whether the stock lasts until one more would be too many to count.
spec fn outlasts_counting(items: [Item], product: Item) -> Bool {
  any number: Int {
    number >= 0
      and can_make(items, product, number)
      and not can_count_more(items, product, number + 1)
  }
}

// The items in `runs_out` last for `number` of a product, and are short for one more.
pub data Limit { key number: Int, runs_out: List<Item>, one_more: Plan }

pub fn Limit.missing(self, item: Item) -> Count { count(@one_more.short, item.id) }

// What's said to run out is just what a plan for one more is short of.
spec fn names_what_runs_out(items: [Item], product: Item, limit: Limit) -> Bool {
  0 <= product.stock + limit.number < max_count
    and is_plan_for(items, only(product.id, product.stock + limit.number + 1), limit.one_more)
    and limit.runs_out == items.filter(item => holds_up(item, limit.one_more))
}

// What a card calls short is just what the shelf lacks for one more, and is never 0.
pub proof fn the_shortage_is_exact(shop: Workshop, product: Item, limit: Limit) {
  require names_what_runs_out(shop.items, product, limit)
  claim every item in limit.runs_out {
    limit.missing(item) > 0
      and item.stock + limit.missing(item) == count(limit.one_more.needed, item.id)
  }
}

// Returns how many new ones of `product` can be built if nothing else is, and what stops the next.
pub fn buildable(shop: Workshop, product: Item) -> Limit {
  require is_in_workshop(shop, product)
  claim if fails { outlasts_counting(shop.items, product) }
  claim if succeeds { can_make(shop.items, product, result.number) }
  claim if succeeds { not can_make(shop.items, product, result.number + 1) }
  claim if succeeds { result.number >= 0 and not result.runs_out.is_empty() }

  claim if succeeds { names_what_runs_out(shop.items, product, result) }

  proof making_none_is_possible(shop, product, only(product.id, product.stock), only(product.id, 0))
  limit_of(shop, product, shop.items)
}

// Returns up to `most` limits: today's, then the one that would follow if what ran out were
// restocked, and so on.
pub fn limits(shop: Workshop, product: Item, most: Size) -> List<Limit> {
  require is_in_workshop(shop, product)
  claim if fails { outlasts_counting(shop.items, product) }
  claim terminates
  claim never panics
  claim if succeeds {
    result.first() is some(today)
      and can_make(shop.items, product, today.number)
      and not can_make(shop.items, product, today.number + 1)
      and names_what_runs_out(shop.items, product, today)
  }

  today = buildable(shop, product)
  inside = shop.within(product.id)
  var watched = shop.items.filter(item => inside.has(item.id) and item.contents.is_empty())
  var later = List<Limit>()
  while later.size + 1 < most {
    watched.retain(item => not holds_up(item, (later.last() else today).one_more))
    if watched.is_empty() { break }
    later.push(limit_of(shop, product, watched) catch TooMany(_) { break })
  }

  [today] + later
}

// Whether the workshop has this product, with the same stock.
fn is_in_workshop(shop: Workshop, product: Item) -> Bool {
  shop.items.any(item => item.id == product.id and item.stock == product.stock)
}

// Finds how far the `watched` items go, supposing that there's plenty of every other part.
fn limit_of(shop: Workshop, product: Item, watched: [Item]) -> Limit {
  claim if fails {
    any number: Size {
      (number == 0 or lasts(shop, product, number, watched))
        and not can_count_more(shop.items, product, number + 1)
    }
  }

  claim if succeeds {
    result.number == 0 or lasts(shop, product, result.number, watched)
  }

  claim if succeeds {
    identical(plan_more(shop, product, result.number + 1), some(result.one_more))
  }

  claim if succeeds {
    result.runs_out == watched.filter(item => holds_up(item, result.one_more))
  }

  claim if succeeds {
    0 <= result.number <= max_count and not result.runs_out.is_empty()
  }

  var enough = 0, too_many = 1
  while lasts(shop, product, too_many, watched) {
    // The guess doubles until the stock no longer lasts for it.
    invariant 0 <= enough < too_many and (enough == 0 or lasts(shop, product, enough, watched))

    (enough, too_many) = (too_many, too_many * 2)
  }

  while too_many - enough > 1 {
    // The stock lasts for `enough` and not for `too_many`, so the answer is where they meet.
    invariant 0 <= enough < too_many and (enough == 0 or lasts(shop, product, enough, watched))
    invariant not lasts(shop, product, too_many, watched)

    middle = (enough + too_many) / 2
    if lasts(shop, product, middle, watched) { enough = middle } else { too_many = middle }
  }

  one_more = plan_more(shop, product, too_many) else fail TooMany {}
  Limit { number: enough, runs_out: watched.filter(item => holds_up(item, one_more)), one_more }
}

// A guess that's too large to count is treated as too high, since the answer may be well below it.
fn lasts(shop: Workshop, product: Item, number: Size, watched: [Item]) -> Bool {
  claim never panics

  plan = plan_more(shop, product, number) else return false
  not watched.any(item => holds_up(item, plan))
}

// Plans `number` new ones, on top of those that are finished. It's none if that's too many to
// count.
fn plan_more(shop: Workshop, product: Item, number: Size) -> Plan? {
  claim never panics
  claim (result is none) == not can_count_more(shop.items, product, number)
  claim if result is some(plan) {
    0 <= product.stock + number <= max_count
      and is_plan_for(shop.items, only(product.id, product.stock + number), plan)
      and can_make(shop.items, product, number) == not shop.items.any(item => holds_up(item, plan))
  }

  wanted = only(product.id, try Count.of(product.stock + number))
  plan = plan_for(shop, wanted) catch TooMany(_) { return none }
  proof plan_decides(shop, wanted, plan)

  plan
}

fn only(id: Id, number: Count) -> Counts {
  claim every other: Id {
    count(result, other) == if other == id { number } else { 0 }
  }

  var counts = Counts()
  counts[id] = number
  counts
}

// Building nothing leaves the shelves as they are.
proof fn making_none_is_possible(shop: Workshop, product: Item, wanted: Counts, built: Counts) {
  require is_in_workshop(shop, product)
  require every id: Id {
    count(built, id) == 0 and count(wanted, id) == if id == product.id { product.stock } else { 0 }
  }

  claim can_make(shop.items, product, 0)
}
