// The workshop that's saved in this browser.
import json { Json }
import storage
import extra/undo
import widgets/toasts
import ./example
import ./lost_edits
import ./rules/edit_terms { are_well_named, have_names }
import ./rules/item { Change, Count, Id, Kind, Quantity }
import ./rules/movements { Delivery, Unsendable, after_receiving, after_sending }
import ./rules/order { OrderChange }
import ./rules/plan { Counts }
import ./rules/stamps { Stamp, stamped }
import ./rules/workshop { Refusal, Workshop }
import ./warnings { warn }

data Saved { workshop: Workshop, is_example: Bool = false, stamps: List<Stamp> = [] }
Saved is Json { is_saved = true }

fn the_example() -> Saved {
  Saved { workshop: example.lamp_workshop(), is_example: true }
}

var history = undo.History<Saved>.new(max_steps: 200)

live slot = storage.slot(
  "nested-parts-list",
  the_example(),
  area: :unsent,
  shows_notice: false,
  on.outside_change: take_in_outside_change(),
)

// A receipt comes after its save, and may be the first sign that this window saved over that.
live receipts = storage.watch(lost_edits.receipt_prefix, on.outside_change: catch_up())

task look_on_opening { catch_up() }

// When another tab saves, the history goes, or Undo would erase that tab's work.
fn take_in_outside_change() {
  @history.clear()
  look_for_losses()
}

fn catch_up() {
  @slot.read_again()
  look_for_losses()
}

// After a failed save, the slot has this window's workshop and not the one that's saved.
fn look_for_losses() {
  if not @slot.has_failed { lost_edits.look_for_losses(@slot.value.stamps) }
}

pub live shop = @slot.value.workshop
pub live is_example = @slot.value.is_example
pub live is_unreadable = @slot.is_unreadable
pub live is_unsaved = @slot.has_failed
pub live can_undo = @history.can_undo()
pub live can_redo = @history.can_redo()

// Whether the workshop is the example as it comes, and so holds none of the owner's work.
pub fn is_untouched() -> Bool {
  @slot.read_again()
  @shop == example.lamp_workshop()
}

// These two replace all that's saved, so they first look for a save that this tab has missed.
pub fn undo_edit() {
  @slot.read_again()
  var saved = copy @slot.value
  if @history.undo(edit saved) { write(it => it = copy saved) }
}

pub fn redo_edit() {
  @slot.read_again()
  var saved = copy @slot.value
  if @history.redo(edit saved) { write(it => it = copy saved) }
}

// Every save goes through here, and is stamped. It also returns what was saved before. It reads
// first, so that a loss is found before this window's new stamp can hide it.
fn write<R: Owned, E>(make_change: pure fn(edit Saved) -> R fails E) -> ignorable (Saved, R)
    fails E {
  @slot.read_again()
  window = copy lost_edits.this_window
  (before, answer) = @slot.change(saved => {
    was = copy saved
    made = make_change(edit saved)
    saved.stamps = copy was.stamps
    if saved != was { saved.stamps = stamped(was.stamps, window) }
    (was, made)
  })

  if not @slot.has_failed { lost_edits.note_save(@slot.value.stamps) }
  (before, answer)
}

// Every edit goes through here, and is one step to undo. One that's refused changes nothing.
fn save<R: Owned, E>(make_change: pure fn(edit Saved) -> R fails E) -> R fails E {
  (before, answer) = write(make_change)
  if before != @slot.value { @history.record(before) }
  answer
}

pub fn replace_with(workshop: Workshop) {
  proved require are_well_named(workshop.items) and have_names(workshop.orders)

  save(saved => saved = Saved { workshop })
}

pub fn load_example() { save(saved => saved = the_example()) }

pub fn keep_example() { save(saved => saved.is_example = false) }

fn edit_shop<R: Owned>(make_change: pure fn(edit Workshop) -> R fails Refusal) -> R {
  save(saved => make_change(edit saved.workshop))
}

fn explain(refusal: Refusal) { warn(refusal.message) }

fn orders_wanting(product: Id) -> Int { @shop.orders.count(order => order.quantity(product) > 0) }

fn warn_of_orders(news: Str, orders: Int) {
  off = "so it's off {orders.with_noun("order", "orders")}"
  warn("{news}, {off}. Undo brings it back.")
}

pub fn change(id: Id, detail: Change) {
  // The warning has to count orders that another tab has just entered.
  if detail is :kind(_) { @slot.read_again() }
  orders = orders_wanting(id)
  edit_shop(it => it.change(id, detail)) catch refusal { return explain(refusal) }
  if detail is :kind(kind) and kind != :product and orders > 0 {
    warn_of_orders("{@shop.item(id).name} is no longer a product", orders)
  }
}

// A press of + or − moves the count that's saved, which may not be the one that was drawn.
fn moved(count: Count, distance: Int) -> Count {
  Count.of(count + distance) else fail Refusal.changed_elsewhere
}

pub fn step_stock(id: Id, distance: Int) {
  edit_shop(it => {
    stock = it.find(id)?.stock else fail Refusal.gone
    it.change(id, :stock(moved(stock, distance)))
  }) catch refusal {
    explain(refusal)
  }
}

pub fn step_order(id: Id, product: Id, distance: Int) {
  edit_shop(it => {
    wanted = it.find_order(id)?.quantity(product) else fail Refusal.order_gone
    it.change_order(id, :quantity(product, moved(wanted, distance)))
  }) catch refusal {
    explain(refusal)
  }
}

pub fn add_product(name: Str) -> Id { edit_shop(it => it.add(name, :product)) }

pub fn add_inside(parent: Id, name: Str, kind: Kind, quantity: Quantity) {
  edit_shop(it => it.add_inside(parent, name, kind, quantity))
}

pub fn set_quantity(parent: Id, child: Id, quantity: Quantity) {
  edit_shop(it => it.nest(parent, child, quantity)) catch refusal { explain(refusal) }
}

pub fn take_out(parent: Id, child: Id) {
  edit_shop(it => it.take_out(parent, child)) catch refusal { explain(refusal) }
}

pub fn delete(id: Id) {
  name = copy (@shop.find(id)?.name else return)
  @slot.read_again()
  orders = orders_wanting(id)
  edit_shop(it => it.delete(id)) catch refusal { return explain(refusal) }
  if orders > 0 { return warn_of_orders("{name} is deleted", orders) }
  toasts.show("{name} is deleted. Undo brings it back.")
}

pub fn add_order(name: Str) -> Id { edit_shop(it => it.add_order(name)) }

pub fn change_order(id: Id, detail: OrderChange) {
  edit_shop(it => it.change_order(id, detail)) catch refusal { explain(refusal) }
}

pub fn delete_order(id: Id) {
  name = copy (@shop.find_order(id)?.name else return)
  edit_shop(it => it.delete_order(id)) catch refusal { return explain(refusal) }
  toasts.show("The order “{name}” is deleted. Undo brings it back.")
}

// Stock is moved on the strength of what the owner has `seen`, so that has to be what's saved.
fn move_stock(
  seen: Workshop,
  done: Str,
  move: pure fn(Workshop) -> Workshop fails Refusal | Unsendable,
) {
  save(saved => {
    if saved.workshop != seen { fail Refusal.changed_elsewhere }
    saved.workshop = move(saved.workshop)
  }) catch Refusal(refusal) {
    return explain(refusal)
  }

  toasts.show(done, kind: :success)
}

pub fn receive(deliveries: [Delivery]) {
  move_stock(copy @shop, "The packs are on the shelves.", it => after_receiving(it, deliveries))
}

// It fails if the numbers can't go, so that the owner can put them right.
pub fn send_order(seen: Workshop, id: Id, going: Counts) {
  move_stock(seen, "What was sent is off the shelves.", it => after_sending(it, id, going))
}
