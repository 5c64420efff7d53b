// What the rules make of the saved workshop. Each is none if there are too many pieces to count.
import ./rules/outline { Outline, outline_of }
import ./store

pub const max_rows = 5000

pub live unfolded: Outline? = some(outline_of(store.shop, max_rows)) catch _ { none }
