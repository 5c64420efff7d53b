import ../example { lamp_workshop }
import ./shops { OrderSketches, Sketches, four_orders, from_sketches, with_orders }
import ./item

fn file_of(names: [Str]) -> Text {
  items = List.filled_by(names.size, at => item.Item { id: at, name: names[at], kind: :part })
  "\{\"items\":{json.encode(items)}}"
}

test "a file's names are held to the same rule as an edit's" {
  expect read_workshop(file_of(["Bolt", "Nut", "Écrou", "Ecrou"])).items.size == 4
  expect read_workshop(file_of([])).items.is_empty()
  expect read_workshop(file_of(["Bolt", "Bolt", ""])) fails BadFile.shared_name("Bolt")
  expect read_workshop(file_of(["Bolt", "Nut", " BOLT "])) fails BadFile.shared_name("BOLT")
  expect read_workshop(file_of(["Écrou", "e\u{301}crou"])) fails BadFile.shared_name(_)
  expect read_workshop(file_of(["Bolt", each("", " ", "\u{a0}\t")])) fails BadFile.blank_name
}

expect read_workshop(each("", "[]", `{"birds":[]}`)) fails BadFile.not_a_workshop

test "a saved file opens as the same workshop, in the same order" (
  sketches: Sketches,
  orders: OrderSketches,
) {
  shop = with_orders(from_sketches(sketches), orders)
  opened = read_workshop(json.encode(shop))
  expect opened == shop
  expect opened.items.map(it => it.contents.keys()) == shop.items.map(it => it.contents.keys())
}

test "a file is refused if any field is misspelled, so nothing in it is dropped" {
  text = json.encode(lamp_workshop())
  field = each(
    "items",
    "id",
    "name",
    "kind",
    "contents",
    "stock",
    "unit",
    "pack_size",
    "pack_price",
    "supplier",
    "orders",
    "wants",
    "stet_version",
  )

  expect read_workshop(text) succeeds
  expect read_workshop(text.replace("\"{field}\":", "\"{field}s\":")) fails BadFile.not_a_workshop
}

// The items of four_orders with 7 lamps ordered, as the page saved them before it had a book.
pub const old_file = `{"items":[`
  + `{"id":1,"name":"Lamp","kind":"product","contents":[[2,2],[3,1]],"stock":1,"ordered":7,`
  + `"unit":"","pack_size":1,"supplier":""},`
  + `{"id":2,"name":"Arm","kind":"assembly","contents":[[4,4]],"stock":3,"ordered":0,`
  + `"unit":"","pack_size":1,"supplier":""},`
  + `{"id":3,"name":"Shade","kind":"part","contents":[],"stock":4,"ordered":0,`
  + `"unit":"","pack_size":4,"supplier":""},`
  + `{"id":4,"name":"Screw","kind":"part","contents":[],"stock":20,"ordered":0,`
  + `"unit":"","pack_size":50,"supplier":""}]}`

test "an old file's order becomes one undated order, or none if it's for nothing" {
  opened = read_workshop(old_file)
  expect opened.items == four_orders().items
  expect opened.orders.map(it => (it.name, it.due, it.wants.size, it.quantity(1)))
    == [("Order", none, 1, 7)]
  expect read_workshop(json.encode(opened)) == opened
  expect read_workshop(old_file.replace(`"ordered":7`, `"ordered":0`)).orders.is_empty()
}

test "an old file keeps how its parts are bought" {
  buying = `"unit":"g","pack_size":50,"pack_price":4.90,"supplier":"Holt"`
  screw = read_workshop(old_file.replace(`"unit":"","pack_size":50,"supplier":""`, buying)).items[3]
  expect screw
    == item.Item { ..four_orders().items[3], unit: "g", pack_price: 4.90, supplier: "Holt" }
}

test "an old file that's damaged is still refused" {
  (was, now) = each(
    (`"ordered":7`, `"ordereds":7`),
    (`20,"ordered":0`, `20,"ordered":1`),
    ("[[4,4]]", "[[1,4]]"),
    ("[[4,4]]", "[[9,4]]"),
  )
  expect read_workshop(old_file.replace(was, now)) fails BadFile.not_a_workshop
}

test "a file with a damaged order is refused" {
  text = json.encode(four_orders())
  (was, now) = each(
    ("[[1,3]]", "[[4,3]]"),  // It wants a part.
    ("[[1,3]]", "[[2,3]]"),  // It wants an assembly.
    ("[[1,3]]", "[[9,3]]"),  // It wants an item that isn't there.
    ("[[1,3]]", "[[1,3],[1,4]]"),
    ("[[1,3]]", "[[1,-3]]"),
    ("[[1,3]]", "[[1,1000000000]]"),
    ("2099-03-01", "2099-02-30"),
    (`"due"`, `"dew"`),
    (`"id":3,"name":"Cafe"`, `"id":2,"name":"Cafe"`),
    (`"stock":1,`, `"stock":1,"ordered":7,`),
  )

  expect read_workshop(text.replace(was, now)) fails BadFile.not_a_workshop
}

test "in a file, an order's name may repeat but can't be blank, and it may want 0" {
  text = json.encode(four_orders())
  expect read_workshop(text.replace("Cafe", "Hotel")) succeeds
  expect read_workshop(text.replace("Cafe", " ")) fails BadFile.blank_order_name
  expect read_workshop(text.replace("[[1,3]]", "[[1,0]]")).orders[2].wants_nothing()
}
