// How the page writes its numbers and dates.
import time { Date }
import zone
import ./rules/item { Item, Money }

pub const too_many = "Some item would be needed a billion times or more. Check the quantities."

// Writes a number of an item in its own unit, as in "1,200 cm".
pub fn amount(number: Int, item: Item) -> Text { with_unit(number, item.unit) }

pub fn so_many(number: Int, item: Item) -> Text { "{item.name} × {amount(number, item)}" }

pub fn with_unit(number: Int, unit: Str) -> Text {
  if unit.is_empty() { number.with_commas() } else { "{number.with_commas()} {unit}" }
}

// Prices are in whatever currency the owner uses, so they have no sign.
pub fn money(cost: Money) -> Text {
  "{(cost.units / 100).with_commas()}.{(cost.units % 100).zero_pad(2)}"
}

expect money(1234.05) == "1,234.05"

// Writes a date as in "10 March 2099", which reads the same in every country.
pub fn date(day: Date) -> Text { zone.format("%-d %B %Y", day.start_of_day()) }
