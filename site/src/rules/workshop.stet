// Everything that the owner has entered, and the edits that keep it in shape.
import json { Json }
import unicode
import ./edit_terms {
  are_well_named, can_nest, differs_in_quantity, has_assembly, has_item, has_order, has_product,
  have_names, holds_its_contents, is_taken_off, is_added, is_called, is_free, is_inside, is_nested,
  is_new_inside, is_within, nothing_is_within,
}
import ./item { Change, Count, Id, Item, Kind, Price, Quantity }
import ./order { Order, OrderChange }

part workshop_v1

pub table Refusal    | message: Str {
  gone               | "That item has been deleted."
  order_gone         | "That order has been sent or deleted."
  not_a_product      | "Only products can be ordered."
  blank_name         | "Give it a name."
  name_taken         | "Something else already has that name."
  already_inside     | "That's in it already. Change its quantity instead."
  inside_itself      | "An assembly can't go inside itself, or inside anything that it's made of."
  part_with_contents | "A part is bought whole, so it can't have anything inside it."
  too_much_stock     | "That would put a billion or more on one shelf."
  not_counted        | "That order isn't counted, so it can't be sent."
  changed_elsewhere  | "Another tab has changed the workshop. Check it, and try again."
}

// Each item is listed once, and above everything that goes into it. So nothing is inside itself at
// any depth, and one pass down the list meets every assembly before its contents. The orders are
// listed as they were added.
pub type Workshop { pub readonly items: List<Item>, pub readonly orders: List<Order> = [] }
  // allow(slow-guard): A small workshop has hundreds of items, and they come from its owner.
  claim every later in 0..@items.size {
    every earlier in 0..later { can_precede(@items[earlier], @items[later]) }
  }
  claim every item in @items { is_sound(item) }
  // Whatever an assembly calls for is in the list too.
  // allow(slow-guard): The list is short, as above.
  claim every item in @items {
    every id, _ in item.contents { @items.any(other => other.id == id) }
  }
  // Each order has an id of its own, and wants only products that are listed.
  // allow(slow-guard): The book is short too.
  claim every later in 0..@orders.size {
    every earlier in 0..later { @orders[earlier].id != @orders[later].id }
  }
  // allow(slow-guard): Both lists are short, as above.
  claim every order in @orders {
    every id, _ in order.wants { @items.any(item => item.id == id and item.kind == :product) }
  }
  // No edit brings in a blank or a shared name.
  claim every method {
    if are_well_named(old @items) { are_well_named(@items) }
  }
  claim every method {
    if have_names(old @orders) { have_names(@orders) }
  }

pub Workshop is Json {
  is_saved = true
  version = 2
  fn upgrade(take old: WorkshopV1) -> Workshop { with_one_order(old) }
}

fn can_precede(earlier: Item, later: Item) -> Bool {
  earlier.id != later.id and not later.contents.has(earlier.id)
}

fn is_sound(item: Item) -> Bool {
  not item.contents.has(item.id) and (item.kind != :part or item.contents.is_empty())
}

pub fn Workshop.new() -> Workshop { Workshop { items: [] } }

pub fn Workshop.find(self, id: Id) -> read Item? { @items.first_where(item => item.id == id) }

// This is for an id that came from this workshop, such as one among an assembly's contents.
pub fn Workshop.item(self, id: Id) -> read Item { @find(id) else panic("item {id} isn't listed") }

// Finds an item by its name, whatever the case and the spaces around it.
pub fn Workshop.named(self, name: Str) -> read Item? {
  claim if result is some(item) {
    is_among(item, @items) and is_called(item, name)
  } else {
    every item in @items { not is_called(item, name) }
  }

  wanted = unicode.name_key(name)
  @items.first_where(item => unicode.name_key(item.name) == wanted)
}

// The products, in the order that they were entered.
pub fn Workshop.products(self) -> List<Item> {
  claim every item in result { item.kind == :product and is_among(item, @items) }
  claim every item in @items { item.kind != :product or is_among(item, result) }
  claim every later in 0..result.size {
    every earlier in 0..later { result[earlier].id < result[later].id }
  }

  @items.filter(item => item.kind == :product).sorted_by(item => item.id)
}

fn Workshop.position(self, id: Id) -> Size {
  @items.find_where(item => item.id == id) else fail Refusal.gone
}

fn Workshop.check_name(self, name: Str, owner: Id) {
  claim succeeds == is_free(name, @items, owner)

  if unicode.trim(name).is_empty() { fail Refusal.blank_name }
  wanted = unicode.name_key(name)
  if @items.any(other => other.id != owner and unicode.name_key(other.name) == wanted) {
    fail Refusal.name_taken
  }
}

// Ids count up, and start again from 0 if a file has used the largest.
fn unused_id(used: [Id]) -> Id {
  claim not used.has(result)

  var id: Id = Id.of((used.max() else 0) + 1) else 0
  while used.has(id) { id += 1 }
  id
}

pub fn Workshop.add(edit self, name: Str, kind: Kind) -> Id {
  claim never panics except [unused_id]
  claim identical(@orders, old @orders)
  claim if fails { identical(self, old self) }
  claim succeeds == is_free(unicode.trim(name), old @items, none)
  claim if succeeds { is_added(old @items, @items, result, name, kind) }

  id = unused_id(@items.map(item => item.id))
  @check_name(unicode.trim(name), id)
  @items.push(Item { id, name: unicode.trim(name), kind })
  id
}

pub fn Workshop.change(edit self, id: Id, change: Change) {
  claim never panics
  claim if fails { identical(self, old self) }
  claim if succeeds {
    @items.size == old @items.size and every at, was in old @items {
      identical(@items[at], if was.id == id { was.changed(change) } else { was })
    }
  }

  // What stops being a product leaves every order.
  claim if succeeds and change is :kind(kind) and kind != :product {
    is_taken_off(old @orders, @orders, id)
  } else {
    identical(@orders, old @orders)
  }

  // It's refused just for an item that's gone, a name that isn't free, or a part with contents.
  claim if succeeds { has_item(old @items, id) }
  claim every was in old @items {
    if was.id == id {
      fails == match change {
        :name(name) => not is_free(unicode.trim(name), old @items, id)
        :kind(:part) => not was.contents.is_empty()
        else => false
      }
    }
  }

  at = @position(id)
  if change is :name(name) { @check_name(unicode.trim(name), id) }
  changed = @items[at].changed(change)
  if changed.kind == :part and not changed.contents.is_empty() { fail Refusal.part_with_contents }
  if change is :kind(kind) and kind != :product { @orders = without_product(@orders, id) }
  @items[at] = changed
}

// Returns the item itself, and everything that's inside it at any depth.
pub fn Workshop.within(self, id: Id) -> Set<Id> {
  claim result.has(id) and holds_its_contents(result, @items)
  claim every inner in result { is_within(@items, id, inner) }

  var found = Set.of([id])
  for at, item in @items {
    invariant found.has(id) and holds_its_contents(found, @items[..at])
    invariant every seen in found { is_within(@items, id, seen) }

    if not found.has(item.id) { continue }
    prove every inner, _ in item.contents { is_within(@items, id, inner) }
    spec before = found
    for inner, _ in item.contents {
      invariant every seen: Id {
        found.has(seen) == (before.has(seen) or (item.contents.has(seen) and not _rest.has(seen)))
      }

      found.add(inner)
    }

    // Only its contents were added, and none of those is above it.
    prove every above in @items[..at] { not item.contents.has(above.id) }
  }

  found
}

// Puts `quantity` of `child` in each `parent`, in place of however many it had.
pub fn Workshop.nest(edit self, parent: Id, child: Id, quantity: Quantity) {
  claim never panics
  claim identical(@orders, old @orders)
  claim if fails { identical(self, old self) }
  claim succeeds == can_nest(old @items, parent, child)

  // The items may be listed in another order, but only that one quantity changes.
  claim if succeeds { is_nested(old @items, @items, parent, child, quantity) }

  _ = @position(child)
  if @items[@position(parent)].kind == :part { fail Refusal.part_with_contents }
  moving = @within(child)
  if moving.has(parent) { fail Refusal.inside_itself }

  // The child and all that's in it move to the end, which is below the parent.
  var (above, below) = @split(moving)
  at = above.find_where(item => item.id == parent) else panic("the parent doesn't move")
  above[at].contents[child] = quantity
  prove is_nested(@items, above + below, parent, child, quantity)

  // Nothing new is called for, and nothing is lost.
  prove every now in above + below {
    every id, _ in now.contents { has_item(@items, id) }
  }

  prove every id: Id {
    if has_item(@items, id) { has_item(above + below, id) }
  }

  proof contents_are_listed(@items, above + below)
  @items = above + below
}

proof fn contents_are_listed(before: [Item], after: [Item]) {
  require every now in after {
    every id, _ in now.contents { has_item(before, id) }
  }

  require every id: Id {
    if has_item(before, id) { has_item(after, id) }
  }

  claim every now in after {
    every id, _ in now.contents { after.any(other => other.id == id) }
  }
}

spec fn is_top_down(items: [Item]) -> Bool {
  every later in 0..items.size {
    every earlier in 0..later { can_precede(items[earlier], items[later]) }
  }
}

// Returns the items that stay and those that are `moving`, each in their present order.
fn Workshop.split(self, moving: Set<Id>) -> (List<Item>, List<Item>) {
  claim is_top_down(result.0) and is_top_down(result.1)
  claim result.0.size + result.1.size == @items.size
  claim every item in result.0 { not moving.has(item.id) and is_among(item, @items) }
  claim every item in result.1 { moving.has(item.id) and is_among(item, @items) }
  claim every item in @items { is_among(item, result.0) or is_among(item, result.1) }

  var staying = List<Item>(), moved = List<Item>()
  for at, item in @items {
    invariant every done in staying { not moving.has(done.id) and is_among(done, @items[..at]) }
    invariant every done in moved { moving.has(done.id) and is_among(done, @items[..at]) }

    if moving.has(item.id) { moved.push(item) } else { staying.push(item) }
  }

  (staying, moved)
}

spec fn is_among(item: Item, items: [Item]) -> Bool {
  any other in items { identical(other, item) }
}

// Nests the item that has this name. If there's none, it first adds one of the kind given.
pub fn Workshop.add_inside(edit self, parent: Id, name: Str, kind: Kind, quantity: Quantity) {
  claim never panics except [unused_id]
  claim identical(@orders, old @orders)
  claim if fails { identical(self, old self) }
  claim if (old self).named(name) is some(child) {
    succeeds
        == (can_nest(old @items, parent, child.id) and not is_inside(old @items, parent, child.id))
      and if succeeds { is_nested(old @items, @items, parent, child.id, quantity) }
  } else {
    succeeds == (has_assembly(old @items, parent) and is_free(unicode.trim(name), old @items, none))
      and if succeeds {
        is_new_inside(old @items, @items, parent, name, kind, quantity)
      }
  }

  child = @named(name)?.id else return @nest_new(parent, name, kind, quantity)
  if @items[@position(parent)].contents.has(child) { fail Refusal.already_inside }
  @nest(parent, child, quantity)
}

fn Workshop.nest_new(edit self, parent: Id, name: Str, kind: Kind, quantity: Quantity) {
  claim identical(@orders, old @orders)
  claim if fails { identical(self, old self) }
  claim succeeds
    == (has_assembly(old @items, parent) and is_free(unicode.trim(name), old @items, none))
  claim if succeeds {
    is_new_inside(old @items, @items, parent, name, kind, quantity)
  }

  if @items[@position(parent)].kind == :part { fail Refusal.part_with_contents }
  child = @add(name, kind)

  // Nothing is inside a new item, so it can't make a loop and be refused after it's been added.
  prove child != parent and has_item(@items, child) and has_assembly(@items, parent)
  proof nothing_is_within(@items, child, parent)
  @nest(parent, child, quantity)
}

// Takes `child` out of one assembly. It stays on the shelves, and in any others.
pub fn Workshop.take_out(edit self, parent: Id, child: Id) {
  claim never panics
  claim identical(@orders, old @orders)
  claim if fails { identical(self, old self) }
  claim succeeds == has_item(old @items, parent)
  claim @items.size == old @items.size and every at, was in old @items {
    if was.id == parent {
      differs_in_quantity(was, @items[at], child, none)
    } else {
      identical(@items[at], was)
    }
  }

  at = @position(parent)
  @items[at].contents.retain((id, _) => id != child)
}

// Deletes an item, and takes it out of every assembly and order. What was inside it stays on the
// shelves.
pub fn Workshop.delete(edit self, id: Id) {
  claim never panics
  claim if fails { identical(self, old self) }
  claim succeeds == has_item(old @items, id)
  claim if succeeds {
    @items.size == old @items.size - 1 and every was in old @items {
      was.id == id or any now in @items { differs_in_quantity(was, now, id, none) }
    }
  }

  claim if succeeds { is_taken_off(old @orders, @orders, id) }

  at = @position(id)
  @orders = without_product(@orders, id)
  for edit item in @items { item.contents.retain((inner, _) => inner != id) }
  _ = @items.remove(at)
}

fn without_product(orders: [Order], product: Id) -> List<Order> {
  claim is_taken_off(orders, result, product)

  orders.map(order => order.changed(:quantity(product, 0)))
}

pub fn Workshop.find_order(self, id: Id) -> read Order? {
  @orders.first_where(order => order.id == id)
}

fn Workshop.order_position(self, id: Id) -> Size {
  @orders.find_where(order => order.id == id) else fail Refusal.order_gone
}

// A new order is undated, and wants nothing.
pub fn Workshop.add_order(edit self, name: Str) -> Id {
  claim never panics except [unused_id]
  claim identical(@items, old @items)
  claim if fails { identical(self, old self) }
  claim fails == unicode.trim(name).is_empty()
  claim if succeeds {
    @orders.size == old @orders.size + 1
      and identical(@orders[..old @orders.size], old @orders)
      and @orders[old @orders.size] == Order { id: result, name: unicode.trim(name) }
  }

  if unicode.trim(name).is_empty() { fail Refusal.blank_name }
  id = unused_id(@orders.map(order => order.id))
  @orders.push(Order { id, name: unicode.trim(name) })
  id
}

pub fn Workshop.change_order(edit self, id: Id, change: OrderChange) {
  claim never panics
  claim identical(@items, old @items)
  claim if fails { identical(self, old self) }
  claim if succeeds {
    @orders.size == old @orders.size and every at, was in old @orders {
      identical(@orders[at], if was.id == id { was.changed(change) } else { was })
    }
  }

  // However much is on order, it's refused just for these.
  claim succeeds
    == (has_order(old @orders, id) and match change {
      :name(name) => not unicode.trim(name).is_empty()
      :due(_) => true
      :quantity(product, _) => has_product(@items, product)
    })

  at = @order_position(id)
  if change is :name(name) and unicode.trim(name).is_empty() { fail Refusal.blank_name }
  if change is :quantity(product, _) and @items[@position(product)].kind != :product {
    fail Refusal.not_a_product
  }

  @orders[at] = @orders[at].changed(change)
}

// No stock moves.
pub fn Workshop.delete_order(edit self, id: Id) {
  claim never panics
  claim identical(@items, old @items)
  claim if fails { identical(self, old self) }
  claim succeeds == has_order(old @orders, id)
  claim every at, was in old @orders {
    if was.id == id { identical(@orders, (old @orders).without(at)) }
  }

  _ = @orders.remove(@order_position(id))
}
