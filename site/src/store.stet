// The workshop that's saved in this browser.
import json { Json }
import storage
import widgets/toasts
import ./example
import ./rules/item { Change, Id, Kind, Quantity }
import ./rules/workshop { Refusal, Workshop }

data Saved { workshop: Workshop }
Saved is Json

live slot =
  storage.slot("nested-parts-list", Saved { workshop: example.lamp_workshop() }, area: :unsent)

pub live shop = @slot.value.workshop

// Every edit goes through here.
fn edit_shop<R: Owned>(make_change: pure fn(edit Workshop) -> R fails Refusal) -> R {
  @slot.change(saved => make_change(edit saved.workshop))
}

fn explain(refusal: Refusal) { toasts.show(refusal.message, kind: :warning) }

pub fn change(id: Id, detail: Change) {
  edit_shop(it => it.change(id, detail)) catch refusal { explain(refusal) }
}

// One is ordered to begin with, so that the outline has something to multiply.
pub fn add_product(name: Str) -> Id {
  edit_shop(it => {
    id = it.add(name, :product)
    it.change(id, :ordered(1))
    id
  })
}

pub fn add_inside(parent: Id, name: Str, kind: Kind, quantity: Quantity) {
  edit_shop(it => it.add_inside(parent, name, kind, quantity))
}

pub fn set_quantity(parent: Id, child: Id, quantity: Quantity) {
  edit_shop(it => it.nest(parent, child, quantity)) catch refusal { explain(refusal) }
}

pub fn take_out(parent: Id, child: Id) {
  edit_shop(it => it.take_out(parent, child)) catch refusal { explain(refusal) }
}
