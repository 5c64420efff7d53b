// Reads a workshop that was saved before there was a book, when each product held its own order.
part of workshop

data ItemV1 {
  key id: Id,
  name: Text,
  kind: Kind,
  contents: Map<Id, Quantity> = Map(),
  stock: Count = 0,
  ordered: Count = 0,
  unit: Text = "",
  pack_size: Quantity = 1,
  pack_price: Price? = none,
  supplier: Text = "",
}

pub ItemV1 is Json

type WorkshopV1 { items: List<ItemV1> }
  // allow(slow-guard): A small workshop has hundreds of items, and they come from its owner.
  claim every later in 0..@items.size {
    every earlier in 0..later { can_precede_v1(@items[earlier], @items[later]) }
  }
  claim every item in @items { is_sound_v1(item) }
  // allow(slow-guard): The list is short, as above.
  claim every item in @items {
    every id, _ in item.contents { @items.any(other => other.id == id) }
  }

pub WorkshopV1 is Json

fn can_precede_v1(earlier: ItemV1, later: ItemV1) -> Bool {
  earlier.id != later.id and not later.contents.has(earlier.id)
}

fn is_sound_v1(item: ItemV1) -> Bool {
  not item.contents.has(item.id)
    and (item.kind != :part or item.contents.is_empty())
    and (item.kind == :product or item.ordered == 0)
}

fn without_its_order(take was: ItemV1) -> Item {
  ItemV1 { id, name, kind, contents, stock, ordered: _, unit, pack_size, pack_price, supplier } =
    take was
  Item { id, name, kind, contents, stock, unit, pack_size, pack_price, supplier }
}

fn with_one_order(was: WorkshopV1) -> Workshop {
  claim identical(result.items, was.items.map(item => without_its_order(item)))
  claim result.orders.size == if was.items.any(item => item.ordered > 0) { 1 } else { 0 }
  claim every order in result.orders {
    order.name == "Order"
      and order.due is none
      and every item in was.items { order.quantity(item.id) == item.ordered }
  }

  wants = Map.of(was.items.filter(item => item.ordered > 0), item => (item.id, item.ordered))
  Workshop {
    items: was.items.map(item => without_its_order(item)),
    orders: if wants.is_empty() { [] } else { [Order { id: 1, name: "Order", wants }] },
  }
}
