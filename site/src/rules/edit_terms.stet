// Says when each edit is allowed and what it does, for the claims in workshop.stet. None of this
// runs, and it shares no code with the edits.
import unicode
import ./item { Id, Item, Kind, Quantity }
import ./order { Order }

pub spec fn has_item(items: [Item], id: Id) -> Bool {
  any item in items { item.id == id }
}

pub spec fn has_assembly(items: [Item], id: Id) -> Bool {
  any item in items { item.id == id and item.kind != :part }
}

pub spec fn has_product(items: [Item], id: Id) -> Bool {
  any item in items { item.id == id and item.kind == :product }
}

pub spec fn has_order(orders: [Order], id: Id) -> Bool {
  any order in orders { order.id == id }
}

pub spec fn have_names(orders: [Order]) -> Bool {
  every order in orders { not unicode.trim(order.name).is_empty() }
}

// Whether no order wants `product` any more, and they're otherwise as they were.
pub spec fn is_taken_off(before: [Order], after: [Order], product: Id) -> Bool {
  after.size == before.size and every at, was in before {
    identical(after[at], Order { ..was, wants: after[at].wants }) and every id: Id {
      after[at].wants.get(id) == if id == product { none } else { was.wants.get(id) }
    }
  }
}

pub spec fn is_inside(items: [Item], parent: Id, child: Id) -> Bool {
  any item in items { item.id == parent and item.contents.has(child) }
}

// Whether `inner` is `outer`, or is inside it at any depth. Then there's no way to gather `outer`,
// its contents, their contents and so on, and leave `inner` out.
pub spec fn is_within(items: [Item], outer: Id, inner: Id) -> Bool {
  every group: Set<Id> {
    if group.has(outer) and holds_its_contents(group, items) { group.has(inner) }
  }
}

pub spec fn holds_its_contents(group: Set<Id>, items: [Item]) -> Bool {
  every item in items {
    if group.has(item.id) {
      every inner, _ in item.contents { group.has(inner) }
    }
  }
}

pub spec fn can_nest(items: [Item], parent: Id, child: Id) -> Bool {
  has_item(items, child) and has_assembly(items, parent) and not is_within(items, child, parent)
}

pub spec fn is_called(item: Item, name: Str) -> Bool {
  unicode.name_key(item.name) == unicode.name_key(name)
}

// No name is blank, and no two differ only in case or in the spaces around them.
pub spec fn are_well_named(items: [Item]) -> Bool {
  (every item in items { not unicode.trim(item.name).is_empty() }) and every a in items {
    every b in items {
      a.id == b.id or unicode.name_key(a.name) != unicode.name_key(b.name)
    }
  }
}

// Whether `name` isn't blank, and no item but its `owner` has it.
pub spec fn is_free(name: Str, items: [Item], owner: Id?) -> Bool {
  not unicode.trim(name).is_empty()
    and every item in items { item.id == owner or not is_called(item, name) }
}

pub spec fn is_added(before: [Item], after: [Item], id: Id, name: Str, kind: Kind) -> Bool {
  after.size == before.size + 1
    and identical(after[..before.size], before)
    and after[before.size] == Item { id, name: unicode.trim(name), kind }
}

// Whether `now` has `quantity` of `child` in it, and is otherwise as it was.
pub spec fn differs_in_quantity(was: Item, now: Item, child: Id, quantity: Quantity?) -> Bool {
  identical(now, Item { ..was, contents: now.contents }) and every id: Id {
    now.contents.get(id) == if id == child { quantity } else { was.contents.get(id) }
  }
}

pub spec fn is_nested(
  before: [Item],
  after: [Item],
  parent: Id,
  child: Id,
  quantity: Quantity,
) -> Bool {
  after.size == before.size and every was in before {
    any now in after {
      if was.id == parent {
        differs_in_quantity(was, now, child, quantity)
      } else {
        identical(now, was)
      }
    }
  }
}

pub spec fn is_new_inside(
  before: [Item],
  after: [Item],
  parent: Id,
  name: Str,
  kind: Kind,
  quantity: Quantity,
) -> Bool {
  any added: List<Item> {
    any child: Id {
      is_added(before, added, child, name, kind)
        and is_nested(added, after, parent, child, quantity)
    }
  }
}

pub proof fn nothing_is_within(items: [Item], empty: Id, other: Id) {
  require other != empty and every item in items { item.id != empty or item.contents.is_empty() }
  claim not is_within(items, empty, other)

  alone = only(empty)
  prove every id: Id { alone.has(id) == (id == empty) }
}

fn only(id: Id) -> Set<Id> {
  var group = Set<Id>()
  group.add(id)
  group
}
