// What one customer wants, and whose turn comes first.
import json { Json }
import time { Date }
import unicode
import ./item { Count, Id }

pub data Order {
  key id: Id,
  name: Text,
  due: Date? = none,
  // How many of each product it wants. One that's left out counts as 0.
  wants: Map<Id, Count> = Map(),
}

pub Order is Json

// A new value for one of an order's details.
pub type OrderChange = name(Text) | due(Date?) | quantity(product: Id, number: Count)

pub fn Order.quantity(self, product: Id) -> Count { @wants.get(product) else 0 }

pub fn Order.wants_nothing(self) -> Bool {
  claim result == every product: Id { @quantity(product) == 0 }

  @wants.all((_, number) => number == 0)
}

pub fn Order.is_late(self, today: Date) -> Bool { @due is some(due) and due < today }

pub fn Order.changed(self, change: OrderChange) -> Order {
  // The detail that's named gets its new value, and the others keep theirs.
  claim result.id == @id
  claim result.name == if change is :name(name) { unicode.trim(name) } else { @name[..] }
  claim result.due == if change is :due(due) { due } else { @due }
  claim every id: Id {
    result.quantity(id) == match change {
      :quantity(product, number) if product == id => number
      else => @quantity(id)
    }
  }

  var order = copy self
  match change {
    :name(name) => order.name = unicode.trim(name)
    :due(due) => order.due = due
    :quantity(product, 0) => order.wants.retain((id, _) => id != product)
    :quantity(product, number) => order.wants[product] = number
  }

  order
}

// How many of a product these orders want in all.
pub fn on_order(orders: [Order], product: Id) -> Int {
  orders.sum(order => order.quantity(product))
}

pub spec fn is_due_before(a: Order, b: Order) -> Bool {
  a.due is some(first) and if b.due is some(second) { first < second }
}

pub spec fn is_ahead(orders: [Order], a: Order, b: Order) -> Bool {
  is_due_before(a, b) or (a.due == b.due and appears_before(orders, a, b))
}

// The earliest due date comes first, and undated orders last. Ties stay as they are.
pub fn in_turn(orders: [Order]) -> List<Order> {
  claim never panics
  claim is_permutation(result, orders)
  claim every later in 0..result.size {
    every earlier in 0..later { is_ahead(orders, result[earlier], result[later]) }
  }

  orders.sorted_by(order => if order.due is some(due) {
    Int(due.day_number())
  } else {
    Int.max_value()
  })
}
