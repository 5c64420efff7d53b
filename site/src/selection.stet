// Which item or order is open in the editor.
import ./rules/item { Id, Item }
import ./rules/order { Order }
import ./store

pub type Subject = item(Id) | order(Id)

var subject: Subject? = none

// The outline's row that it was opened from, if any. An item may have many.
pub var row: Text? = none

pub live item: Item? = if @subject is some(:item(id)) { store.shop.find(id) } else { none }
pub live order: Order? = if @subject is some(:order(id)) { store.shop.find_order(id) } else { none }
pub live is_open = @item is not none or @order is not none

pub fn open(wanted: Subject, from_row: Text? = none) { (@subject, @row) = (wanted, from_row) }

pub fn close() { (@subject, @row) = (none, none) }

// A deleted one's id may be given to a new one, which shouldn't open by itself.
task forget_deleted {
  run while @subject is not none and not @is_open

  close()
}
