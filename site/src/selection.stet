// Which item is open in the editor.
import ./rules/item { Id, Item }
import ./store

var id: Id? = none

// The outline's row that it was opened from, if any. An item may have many.
pub var row: Text? = none

pub live item: Item? = if @id is some(id) { store.shop.find(id) } else { none }

pub fn open(wanted: Id, from_row: Text? = none) { (@id, @row) = (wanted, from_row) }

pub fn close() { (@id, @row) = (none, none) }

// A deleted item's id may be given to a new one, which shouldn't open by itself.
task forget_deleted {
  run while @id is not none and @item is none

  close()
}
