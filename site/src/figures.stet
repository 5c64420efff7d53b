// What the rules make of the saved workshop.
import ./rules/book { Book, Standing, serve }
import ./rules/item { Id, Item }
import ./rules/plan { Plan }
import ./rules/sections { Section, sections_of }
import ./rules/shopping { Purchase, shopping_list }
import ./shopping_text { Line, lines_of }
import ./store

pub const max_rows = 5000

pub live served: Book = serve(store.shop)

// These two are none if there are too many pieces to count.
pub live whole_plan: Plan? = @served.total

pub live unfolded: List<Section>? = if @whole_plan is none {
  none
} else {
  some(sections_of(store.shop, @served.shares, max_rows)) catch _ { none }
}

pub live is_cut_off = @unfolded is some(all) and all.any(section => section.outline.is_cut_off)
pub live purchases: List<Purchase> = @whole_plan.map(it => shopping_list(store.shop, it)) else []

pub live empty_assemblies: List<Item> =
  @whole_plan.map(it => shopping.empty_assemblies(store.shop, it)) else []

pub live lines: List<Line> = lines_of(@purchases, @served.shares)

// It's none for an order that there are too many pieces to count.
pub fn standing_of(order: Id) -> Standing? {
  @served.share_of(order).map(share => share.standing(store.shop))
}
