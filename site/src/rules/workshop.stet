// Everything that the owner has entered, and the edits that keep it in shape.
import json { Json }
import unicode
import ./item { Change, Id, Item, Kind, Quantity }

pub table Refusal    | message: Str {
  gone               | "That item has been deleted."
  blank_name         | "Give it a name."
  name_taken         | "Something else already has that name."
  already_inside     | "That's in it already. Change its quantity instead."
  inside_itself      | "An assembly can't go inside itself, or inside anything that it's made of."
  part_with_contents | "A part is bought whole, so it can't have anything inside it."
  too_much_stock     | "That would put a billion or more on one shelf."
  order_is_short     | "The shelves don't have enough for this order."
}

// Each item is listed once, and above everything that goes into it. So nothing is inside itself at
// any depth, and one pass down the list meets every assembly before its contents.
pub type Workshop { pub readonly items: List<Item> }
  // allow(slow-guard): A small workshop has hundreds of items, and they come from its owner.
  claim every later in 0..@items.size {
    every earlier in 0..later { can_precede(@items[earlier], @items[later]) }
  }
  claim every item in @items { is_sound(item) }
  // Whatever an assembly calls for is in the list too.
  // allow(slow-guard): The list is short, as above.
  claim every item in @items {
    every id, _ in item.contents { @items.any(other => other.id == id) }
  }

pub Workshop is Json

fn can_precede(earlier: Item, later: Item) -> Bool {
  earlier.id != later.id and not later.contents.has(earlier.id)
}

fn is_sound(item: Item) -> Bool {
  not item.contents.has(item.id)
    and (item.kind != :part or item.contents.is_empty())
    and (item.kind == :product or item.ordered == 0)
}

pub fn Workshop.new() -> Workshop { Workshop { items: [] } }

pub fn Workshop.find(self, id: Id) -> read Item? { @items.first_where(item => item.id == id) }

// This is for an id that came from this workshop, such as one among an assembly's contents.
pub fn Workshop.item(self, id: Id) -> read Item { @find(id) else panic("item {id} isn't listed") }

// Finds an item by its name, whatever the case and the spaces around it.
pub fn Workshop.named(self, name: Str) -> read Item? {
  wanted = unicode.name_key(name)
  @items.first_where(item => unicode.name_key(item.name) == wanted)
}

// The products, in the order that they were entered.
pub fn Workshop.products(self) -> List<Item> {
  @items.filter(item => item.kind == :product).sorted_by(item => item.id)
}

fn Workshop.position(self, id: Id) -> Size {
  @items.find_where(item => item.id == id) else fail Refusal.gone
}

fn Workshop.check_name(self, name: Str, owner: Id) {
  if unicode.trim(name).is_empty() { fail Refusal.blank_name }
  if @named(name) is some(other) and other.id != owner { fail Refusal.name_taken }
}

pub fn Workshop.add(edit self, name: Str, kind: Kind) -> Id {
  claim if fails { identical(self, old self) }

  id: Id = (@items.map(item => item.id).max() else 0) + 1
  @check_name(name, id)
  @items.push(Item { id, name: unicode.trim(name), kind })
  id
}

pub fn Workshop.change(edit self, id: Id, change: Change) {
  claim if fails { identical(self, old self) }

  at = @position(id)
  if change is :name(name) { @check_name(name, id) }
  changed = @items[at].changed(change)
  if changed.kind == :part and not changed.contents.is_empty() { fail Refusal.part_with_contents }
  @items[at] = changed
}

// Returns the item itself, and everything that's inside it at any depth.
pub fn Workshop.within(self, id: Id) -> Set<Id> {
  claim result.has(id)
  claim every item in @items {
    if result.has(item.id) {
      every inner, _ in item.contents { result.has(inner) }
    }
  }

  var found = Set.of([id])
  for item in @items {
    if not found.has(item.id) { continue }
    for inner, _ in item.contents { found.add(inner) }
  }

  found
}

// Puts `quantity` of `child` in each `parent`, in place of however many it had.
pub fn Workshop.nest(edit self, parent: Id, child: Id, quantity: Quantity) {
  claim if fails { identical(self, old self) }

  _ = @position(child)
  if @items[@position(parent)].kind == :part { fail Refusal.part_with_contents }
  moving = @within(child)
  if moving.has(parent) { fail Refusal.inside_itself }

  // The child and all that's in it move to the end, which is below the parent.
  var (above, below) = @split(moving)
  at = above.find_where(item => item.id == parent) else panic("the parent doesn't move")
  above[at].contents[child] = quantity
  @items = above + below
}

spec fn is_top_down(items: [Item]) -> Bool {
  every later in 0..items.size {
    every earlier in 0..later { can_precede(items[earlier], items[later]) }
  }
}

// Returns the items that stay and those that are `moving`, each in their present order.
fn Workshop.split(self, moving: Set<Id>) -> (List<Item>, List<Item>) {
  claim is_top_down(result.0) and is_top_down(result.1)
  claim every item in result.0 { not moving.has(item.id) and is_among(item, @items) }
  claim every item in result.1 { moving.has(item.id) and is_among(item, @items) }
  claim every item in @items { is_among(item, result.0) or is_among(item, result.1) }

  var staying = List<Item>(), moved = List<Item>()
  for at, item in @items {
    invariant every done in staying { not moving.has(done.id) and is_among(done, @items[..at]) }
    invariant every done in moved { moving.has(done.id) and is_among(done, @items[..at]) }

    if moving.has(item.id) { moved.push(item) } else { staying.push(item) }
  }

  (staying, moved)
}

spec fn is_among(item: Item, items: [Item]) -> Bool {
  any other in items { identical(other, item) }
}

// Nests the item that has this name. If there's none, it first adds one of the kind given.
pub fn Workshop.add_inside(edit self, parent: Id, name: Str, kind: Kind, quantity: Quantity) {
  assembly = copy @items[@position(parent)]
  if assembly.kind == :part { fail Refusal.part_with_contents }
  child = @named(name)?.id else @add(name, kind)
  if assembly.contents.has(child) { fail Refusal.already_inside }
  @nest(parent, child, quantity)
}

// Takes `child` out of one assembly. It stays on the shelves, and in any others.
pub fn Workshop.take_out(edit self, parent: Id, child: Id) {
  at = @position(parent)
  @items[at].contents.retain((id, _) => id != child)
}

// Deletes an item, and takes it out of every assembly. What was inside it stays on the shelves.
pub fn Workshop.delete(edit self, id: Id) {
  at = @position(id)
  for edit item in @items { item.contents.retain((inner, _) => inner != id) }
  _ = @items.remove(at)
}
