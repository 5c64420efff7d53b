// The workshop that's saved in this browser.
import json { Json }
import storage
import extra/undo
import widgets/toasts
import ./example
import ./rules/edit_terms { are_well_named, have_names }
import ./rules/item { Change, Id, Kind, Quantity }
import ./rules/movements { Delivery, Unsendable, after_receiving, after_sending }
import ./rules/order { OrderChange }
import ./rules/plan { Counts }
import ./rules/workshop { Refusal, Workshop }
import ./warnings { warn }

data Saved { workshop: Workshop, is_example: Bool = false }
Saved is Json { is_saved = true }

fn the_example() -> Saved {
  Saved { workshop: example.lamp_workshop(), is_example: true }
}

var history = undo.History<Saved>.new(max_steps: 200)

// When another tab saves, the history goes, or Undo would erase that tab's work.
live slot = storage.slot(
  "nested-parts-list",
  the_example(),
  area: :unsent,
  on.outside_change: @history.clear(),
)

pub live shop = @slot.value.workshop
pub live is_example = @slot.value.is_example
pub live is_unreadable = @slot.is_unreadable
pub live can_undo = @history.can_undo()
pub live can_redo = @history.can_redo()

// Whether the workshop is the example as it comes, and so holds none of the owner's work.
pub fn is_untouched() -> Bool {
  @slot.read_again()
  @shop == example.lamp_workshop()
}

// These two replace all that's saved, so they first look for a save that this tab has missed.
pub fn undo_edit() {
  @slot.read_again()
  var saved = copy @slot.value
  if @history.undo(edit saved) { @slot.set(saved) }
}

pub fn redo_edit() {
  @slot.read_again()
  var saved = copy @slot.value
  if @history.redo(edit saved) { @slot.set(saved) }
}

// Every edit goes through here, and is one step to undo. One that's refused changes nothing.
fn save<R: Owned, E>(make_change: pure fn(edit Saved) -> R fails E) -> R fails E {
  (before, answer) = @slot.change(saved => {
    was = copy saved
    (was, make_change(edit saved))
  })

  if before != @slot.value { @history.record(before) }
  answer
}

pub fn replace_with(workshop: Workshop) {
  proved require are_well_named(workshop.items) and have_names(workshop.orders)

  save(saved => saved = Saved { workshop })
}

pub fn load_example() { save(saved => saved = the_example()) }

pub fn keep_example() { save(saved => saved.is_example = false) }

fn edit_shop<R: Owned>(make_change: pure fn(edit Workshop) -> R fails Refusal) -> R {
  save(saved => make_change(edit saved.workshop))
}

fn explain(refusal: Refusal) { warn(refusal.message) }

fn orders_wanting(product: Id) -> Int { @shop.orders.count(order => order.quantity(product) > 0) }

fn warn_of_orders(news: Str, orders: Int) {
  off = "so it's off {orders.with_noun("order", "orders")}"
  warn("{news}, {off}. Undo brings it back.")
}

pub fn change(id: Id, detail: Change) {
  // The warning has to count orders that another tab has just entered.
  if detail is :kind(_) { @slot.read_again() }
  orders = orders_wanting(id)
  edit_shop(it => it.change(id, detail)) catch refusal { return explain(refusal) }
  if detail is :kind(kind) and kind != :product and orders > 0 {
    warn_of_orders("{@shop.item(id).name} is no longer a product", orders)
  }
}

pub fn add_product(name: Str) -> Id { edit_shop(it => it.add(name, :product)) }

pub fn add_inside(parent: Id, name: Str, kind: Kind, quantity: Quantity) {
  edit_shop(it => it.add_inside(parent, name, kind, quantity))
}

pub fn set_quantity(parent: Id, child: Id, quantity: Quantity) {
  edit_shop(it => it.nest(parent, child, quantity)) catch refusal { explain(refusal) }
}

pub fn take_out(parent: Id, child: Id) {
  edit_shop(it => it.take_out(parent, child)) catch refusal { explain(refusal) }
}

pub fn delete(id: Id) {
  name = copy (@shop.find(id)?.name else return)
  @slot.read_again()
  orders = orders_wanting(id)
  edit_shop(it => it.delete(id)) catch refusal { return explain(refusal) }
  if orders > 0 { return warn_of_orders("{name} is deleted", orders) }
  toasts.show("{name} is deleted. Undo brings it back.")
}

pub fn add_order(name: Str) -> Id { edit_shop(it => it.add_order(name)) }

pub fn change_order(id: Id, detail: OrderChange) {
  edit_shop(it => it.change_order(id, detail)) catch refusal { explain(refusal) }
}

pub fn delete_order(id: Id) {
  name = copy (@shop.find_order(id)?.name else return)
  edit_shop(it => it.delete_order(id)) catch refusal { return explain(refusal) }
  toasts.show("The order “{name}” is deleted. Undo brings it back.")
}

// Stock is moved on the strength of what the owner has `seen`, so that has to be what's saved.
fn move_stock(
  seen: Workshop,
  done: Str,
  move: pure fn(Workshop) -> Workshop fails Refusal | Unsendable,
) {
  save(saved => {
    if saved.workshop != seen { fail Refusal.changed_elsewhere }
    saved.workshop = move(saved.workshop)
  }) catch Refusal(refusal) {
    return explain(refusal)
  }

  toasts.show(done, kind: :success)
}

pub fn receive(deliveries: [Delivery]) {
  move_stock(copy @shop, "The packs are on the shelves.", it => after_receiving(it, deliveries))
}

// It fails if the numbers can't go, so that the owner can put them right.
pub fn send_order(seen: Workshop, id: Id, going: Counts) {
  move_stock(seen, "What was sent is off the shelves.", it => after_sending(it, id, going))
}
