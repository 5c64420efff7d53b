// What the rules make of the saved workshop.
import ./rules/book { Book, Standing, serve }
import ./rules/item { Id, Item }
import ./rules/outline { Demand, Outline, outline_of }
import ./rules/plan { Plan, next_order, plan_for }
import ./rules/shopping { Purchase, shopping_list }
import ./shopping_text { Line, lines_of }
import ./store

pub const max_rows = 5000

pub live served: Book = serve(store.shop)

// These two are none if there are too many pieces to count.
pub live unfolded: Outline? = some(
  outline_of(
    store.shop,
    Demand { products: Map.of(store.shop.products(), it => (it.id, it.ordered)), earlier: Map() },
    max_rows,
  )
) catch _ {
  none
}

pub live order_plan: Plan? = some(plan_for(store.shop, next_order(store.shop))) catch _ { none }

pub live purchases: List<Purchase> = @order_plan.map(it => shopping_list(store.shop, it)) else []
pub live unlisted: List<Item> = @order_plan.map(it => shopping.unlisted(store.shop, it)) else []
pub live lines: List<Line> = lines_of(@purchases)

// It's none for an order that there are too many pieces to count.
pub fn standing_of(order: Id) -> Standing? {
  @served.share_of(order).map(share => share.standing(store.shop))
}
