// Reads what the page shows, for the page tests.
import test_tabs { BrowserTab, css }

// Each row of the outline: its name, what's needed, what comes off the shelf, and the rest.
pub fn outline_rows(tab: BrowserTab) -> List<Text> {
  (needed, taken) = (tab.texts(css(".branch .needed")), tab.texts(css(".branch .taken")))
  (names, rest) = (tab.texts(css(".branch .name")), tab.texts(css(".branch .rest")))
  List.filled_by(names.size, at => "{names[at]} | {needed[at]} | {taken[at]} | {rest[at]}")
}

// Each order on the Orders tab: its name, how it stands, and what it lacks.
pub fn order_lines(tab: BrowserTab) -> List<Text> {
  List.filled_by(tab.count(css(".order")), at => {
    tab.texts(css(".order:nth-child({at + 1}) :is(h3, .badges, .lacks)")).join(" | ")
  })
}

// What order_lines gives for the workshop four_orders.
pub const four_lines: List<Text> = [
  "Cafe | Ready",
  "Hotel | Ready",
  "School | Short | Lacks: Screw × 8, Shade × 1",
  "Fair | Short | Lacks: Screw × 8, Shade × 1",
]

// What each order on the Orders tab wants.
pub fn wants(tab: BrowserTab) -> List<Text> { tab.texts(css(".wants")) }

// Goes to the shopping list, and gives each line's cells.
pub fn shopping_rows(tab: BrowserTab) -> List<Text> {
  tab.click("Shopping list")
  cells = tab.texts(css("tr:has(.part) td:not(:has([type=checkbox]))"))
  cells.chunks(8).map(row => row.join(" | "))
}

pub fn summary_lines(tab: BrowserTab) -> List<Text> { tab.texts(css(".summary li")) }

// The total on a product's card.
pub fn card_total(tab: BrowserTab, product: Str) -> Text {
  tab.texts(css(".product[aria-label='{product}'] .on-order b")).join(" and ")
}

// The stock of Lamps, Arms, Shades and Screws. It looks at Shelves, and then goes to Orders.
pub fn shelves(tab: BrowserTab) -> List<Text> {
  tab.click("Shelves")
  stock = ["Lamp", "Arm", "Shade", "Screw"].map(name => tab.value("{name} on the shelf"))
  tab.click("Orders")
  stock
}

// Whether a warning says that an edit was saved over, and has the words `whose` in it.
pub fn tells_of_loss(tab: BrowserTab, whose: Str = "") -> Bool {
  tab.texts(css(".toast")).any(it => it.contains("wasn't kept") and it.contains(whose))
}
