// How the page writes its numbers.
import ./rules/item { Item }

pub const too_many = "Some item would be needed a billion times or more. Check the quantities."

// Writes a number of an item in its own unit, as in "1,200 cm".
pub fn amount(number: Int, item: Item) -> Text {
  if item.unit.is_empty() { number.with_commas() } else { "{number.with_commas()} {item.unit}" }
}
