// One thing that a workshop buys, builds or sells.
import json { Json }
import unicode

// Quantities multiply at every level, so a few slips of the finger could pass any integer. The page
// stops counting here, and says so.
pub const max_count = 999_999_999

pub type Id = Size
pub type Count = Int where 0 <= it <= max_count, "Enter a whole number from 0 to 999,999,999."
pub type Quantity = Int where 1 <= it <= max_count, "Enter a whole number from 1 to 999,999,999."
pub type Money = Decimal(2)
pub type Price = Money where 0 <= it <= 9_999_999, "Enter a price from 0 to 9,999,999."

// A product is an assembly that customers can order. A part is bought.
pub table Kind | label: Str {
  product      | "Product"
  assembly     | "Assembly"
  part         | "Part"
}

pub Kind is Json

pub data Item {
  key id: Id,
  name: Text,
  kind: Kind,
  // How many of each other item go directly into one of these.
  contents: Map<Id, Quantity> = Map(),
  stock: Count = 0,
  // What a part is counted in, such as "cm". It's empty for pieces.
  unit: Text = "",
  pack_size: Quantity = 1,
  pack_price: Price? = none,
  supplier: Text = "",
}

pub Item is Json

// A new value for one of an item's details.
pub type Change =
  | name(Text)
  | kind(Kind)
  | stock(Count)
  | unit(Text)
  | pack_size(Quantity)
  | pack_price(Price?)
  | supplier(Text)

pub fn Item.changed(self, change: Change) -> Item {
  claim result.id == @id and identical(result.contents, @contents)

  // The detail that's named gets its new value, and the others keep theirs.
  claim result.name == if change is :name(name) { unicode.trim(name) } else { @name[..] }
  claim result.kind == if change is :kind(kind) { kind } else { @kind }
  claim result.stock == if change is :stock(stock) { stock } else { @stock }
  claim result.unit == if change is :unit(unit) { unicode.trim(unit) } else { @unit[..] }
  claim result.pack_size == if change is :pack_size(size) { size } else { @pack_size }
  claim result.pack_price == if change is :pack_price(price) { price } else { @pack_price }
  claim result.supplier
    == if change is :supplier(name) { unicode.trim(name) } else { @supplier[..] }

  match change {
    :name(name) => Item { ..self, name: unicode.trim(name) }
    :kind(kind) => Item { ..self, kind }
    :stock(stock) => Item { ..self, stock }
    :unit(unit) => Item { ..self, unit: unicode.trim(unit) }
    :pack_size(pack_size) => Item { ..self, pack_size }
    :pack_price(pack_price) => Item { ..self, pack_price }
    :supplier(supplier) => Item { ..self, supplier: unicode.trim(supplier) }
  }
}
