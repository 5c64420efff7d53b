// Each edit that the owner can make, and what the page says of it.
//
// An edit is a closure, which is given the newest workshop, even one that this window hasn't drawn.
// So whatever an edit or its message needs to know of what's saved, it works out in that closure.
import widgets/toasts
import ./history { save_as_step }
import ./rules/edit_terms { are_well_named, have_names }
import ./rules/item { Change, Count, Id, Kind, Quantity }
import ./rules/movements { Delivery, Unsendable, after_receiving, after_sending }
import ./rules/order { OrderChange }
import ./rules/plan { Counts }
import ./rules/workshop { Refusal, Workshop }
import ./store { Saved }
import ./warnings { warn }

// This is for an edit whose form shows the refusal.
fn edit_or_fail<R: Owned, E>(make_change: pure fn(edit Workshop) -> R fails E) -> R fails E {
  save_as_step(saved => make_change(edit saved.workshop))
}

// This is for the others. It warns of a refusal, and then returns none.
fn edit_or_warn<R: Owned, E>(
  make_change: pure fn(edit Workshop) -> R fails Refusal | E,
) -> ignorable R? fails E {
  some(edit_or_fail(make_change)) catch Refusal(refusal) {
    warn(refusal.message)
    none
  }
}

pub fn replace_with(workshop: Workshop) {
  proved require are_well_named(workshop.items) and have_names(workshop.orders)

  save_as_step(saved => saved = Saved { workshop })
}

pub fn load_example() { save_as_step(saved => saved = store.the_example()) }

pub fn keep_example() { save_as_step(saved => saved.is_example = false) }

pub fn add_product(name: Str) -> Id { edit_or_fail(it => it.add(name, :product)) }

pub fn add_inside(parent: Id, name: Str, kind: Kind, quantity: Quantity) {
  edit_or_fail(it => it.add_inside(parent, name, kind, quantity))
}

pub fn set_quantity(parent: Id, child: Id, quantity: Quantity) {
  edit_or_warn(it => it.nest(parent, child, quantity))
}

pub fn take_out(parent: Id, child: Id) { edit_or_warn(it => it.take_out(parent, child)) }

pub fn change(id: Id, detail: Change) {
  orders = edit_or_warn(it => {
    wanting = orders_wanting(it, id)
    it.change(id, detail)
    wanting
  }) else return

  if detail is :kind(kind) and kind != :product and orders > 0 {
    warn_of_orders("{store.shop.item(id).name} is no longer a product", orders)
  }
}

pub fn delete(id: Id) {
  name = copy (store.shop.find(id)?.name else return)
  orders = edit_or_warn(it => {
    wanting = orders_wanting(it, id)
    it.delete(id)
    wanting
  }) else return

  if orders > 0 { return warn_of_orders("{name} is deleted", orders) }
  toasts.show("{name} is deleted. Undo brings it back.")
}

fn orders_wanting(shop: Workshop, product: Id) -> Int {
  shop.orders.count(order => order.quantity(product) > 0)
}

fn warn_of_orders(news: Str, orders: Int) {
  off = "so it's off {orders.with_noun("order", "orders")}"
  warn("{news}, {off}. Undo brings it back.")
}

pub fn add_order(name: Str) -> Id { edit_or_fail(it => it.add_order(name)) }

pub fn change_order(id: Id, detail: OrderChange) { edit_or_warn(it => it.change_order(id, detail)) }

pub fn delete_order(id: Id) {
  name = copy (store.shop.find_order(id)?.name else return)
  if edit_or_warn(it => it.delete_order(id)) is none { return }
  toasts.show("The order “{name}” is deleted. Undo brings it back.")
}

pub fn step_stock(id: Id, distance: Int) {
  edit_or_warn(it => {
    stock = it.find(id)?.stock else fail Refusal.gone
    it.change(id, :stock(moved(stock, distance)))
  })
}

pub fn step_order(id: Id, product: Id, distance: Int) {
  edit_or_warn(it => {
    wanted = it.find_order(id)?.quantity(product) else fail Refusal.order_gone
    it.change_order(id, :quantity(product, moved(wanted, distance)))
  })
}

// A press of + or − moves the count that's saved, which may not be the one that was drawn.
fn moved(count: Count, distance: Int) -> Count {
  Count.of(count + distance) else fail Refusal.changed_elsewhere
}

pub fn receive(deliveries: [Delivery]) {
  seen = copy store.shop
  move_stock(seen, "The packs are on the shelves.", it => after_receiving(it, deliveries))
}

// It fails if the numbers can't go, so that the owner can put them right.
pub fn send_order(seen: Workshop, id: Id, going: Counts) {
  move_stock(seen, "What was sent is off the shelves.", it => after_sending(it, id, going))
}

// Stock is moved on the strength of what the owner has `seen`, so that has to be what's saved.
fn move_stock(
  seen: Workshop,
  done: Str,
  move: pure fn(Workshop) -> Workshop fails Refusal | Unsendable,
) {
  outcome = edit_or_warn(it => {
    if it != seen { fail Refusal.changed_elsewhere }
    it = move(it)
  })

  if outcome is not none { toasts.show(done, kind: :success) }
}
