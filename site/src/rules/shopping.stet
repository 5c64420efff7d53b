// Turns what a plan is short of into whole packs to buy.
import ./item { Count, Item, Money }
import ./plan { Counts, Plan, count, is_plan_for }
import ./supply { can_supply, holds_up, plan_decides }
import ./workshop { Workshop }

pub data Purchase { part: Item, short: Count, packs: Count }

pub fn Purchase.bought(self) -> Int { @packs * @part.pack_size }

pub fn Purchase.spare(self) -> Int {
  // Each piece in the packs is either needed or left over.
  claim @short + result == @packs * @part.pack_size

  @bought() - @short
}

pub fn Purchase.cost(self) -> Money? {
  claim (result is none) == (@part.pack_price is none)
  claim if result is some(cost) { cost.units == cents_for(self) }

  price: Money = try @part.pack_price
  price * @packs
}

spec fn cents_for(line: Purchase) -> Int {
  if line.part.pack_price is some(price) { price.units * line.packs } else { 0 }
}

pub fn shopping_list(shop: Workshop, plan: Plan) -> List<Purchase> {
  claim result.map(line => line.part)
    == shop.items.filter(item => item.kind == :part and count(plan.short, item.id) > 0)
  claim every line in result { line.short == count(plan.short, line.part.id) }

  // The packs are enough, and one fewer wouldn't be.
  claim every line in result {
    (line.packs - 1) * line.part.pack_size < line.short <= line.packs * line.part.pack_size
  }

  parts = shop.items.filter(item => item.kind == :part and count(plan.short, item.id) > 0)
  parts.map(part => purchase(part, count(plan.short, part.id)))
}

// Whoever buys the list isn't left short of any part that the plan needs.
pub proof fn the_list_is_enough(shop: Workshop, wanted: Counts, plan: Plan) {
  require is_plan_for(shop.items, wanted, plan)
  claim every part in shop.items {
    part.kind != :part
      or part.stock >= count(plan.needed, part.id)
      or any line in shopping_list(shop, plan) {
        line.part.id == part.id
          and part.stock + line.packs * part.pack_size >= count(plan.needed, part.id)
      }
  }
}

fn purchase(part: Item, short: Count) -> Purchase {
  Purchase { part, short, packs: short.ceil_div(part.pack_size) }
}

// Adds up the lines that have a price. It's none if that's more than a Money can hold.
pub fn total_cost(list: [Purchase]) -> Money? {
  claim if result is some(total) {
    total.units == list.sum(cents_for)
  } else {
    list.sum(cents_for) > Int.max_value()
  }

  var cents = 0
  for line in list {
    if line.cost() is some(cost) { cents = try cents.checked_add(cost.units) }
  }

  Money.units(cents)
}

// The assemblies that the plan has to build, but that have nothing listed in them. No shopping will
// make up for those.
pub fn empty_assemblies(shop: Workshop, plan: Plan) -> List<Item> {
  shop.items.filter(item => item.kind != :part and holds_up(item, plan))
}

// Whatever the shelves lack and nobody can build is on the list or in the warning, and nothing else
// is.
pub proof fn nothing_lacking_goes_unsaid(shop: Workshop, wanted: Counts, plan: Plan) {
  require is_plan_for(shop.items, wanted, plan)
  claim every item in shop.items {
    (item.contents.is_empty() and item.stock < count(plan.needed, item.id))
      == (shopping_list(shop, plan).any(line => line.part.id == item.id)
        or empty_assemblies(shop, plan).any(empty => empty.id == item.id))
  }
}

// The page says that the whole book can be made from stock if both of those lists are empty.
pub proof fn nothing_to_buy_means_ready(shop: Workshop, wanted: Counts, plan: Plan) {
  require is_plan_for(shop.items, wanted, plan)
  claim can_supply(shop.items, wanted)
    == (shopping_list(shop, plan).is_empty() and empty_assemblies(shop, plan).is_empty())

  plan_decides(shop, wanted, plan)
}
