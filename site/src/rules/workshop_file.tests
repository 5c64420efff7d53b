import ../example { lamp_workshop }
import ./shops { Sketches, from_sketches }
import ./item

fn file_of(names: [Str]) -> Text {
  items = List.filled_by(names.size, at => item.Item { id: at, name: names[at], kind: :part })
  "\{\"items\":{json.encode(items)}}"
}

test "a file's names are held to the same rule as an edit's" {
  expect read_workshop(file_of(["Bolt", "Nut", "Écrou", "Ecrou"])).items.size == 4
  expect read_workshop(file_of([])).items.is_empty()
  expect read_workshop(file_of(["Bolt", "Bolt", ""])) fails BadFile.shared_name("Bolt")
  expect read_workshop(file_of(["Bolt", "Nut", " BOLT "])) fails BadFile.shared_name("BOLT")
  expect read_workshop(file_of(["Écrou", "e\u{301}crou"])) fails BadFile.shared_name(_)
  expect read_workshop(file_of(["Bolt", each("", " ", "\u{a0}\t")])) fails BadFile.blank_name
}

expect read_workshop(each("", "[]", `{"birds":[]}`)) fails BadFile.not_a_workshop

test "a saved file opens as the same workshop, in the same order" (sketches: Sketches) {
  shop = from_sketches(sketches)
  opened = read_workshop(json.encode(shop))
  expect opened == shop
  expect opened.items.map(it => it.contents.keys()) == shop.items.map(it => it.contents.keys())
}

test "a file is refused if any field is misspelled, so nothing in it is dropped" {
  text = json.encode(lamp_workshop())
  field = each(
    "items",
    "id",
    "name",
    "kind",
    "contents",
    "stock",
    "ordered",
    "unit",
    "pack_size",
    "pack_price",
    "supplier",
  )

  expect read_workshop(text) succeeds
  expect read_workshop(text.replace("\"{field}\":", "\"{field}s\":")) fails BadFile.not_a_workshop
}
