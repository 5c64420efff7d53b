// The workshop that's saved in this browser.
import json { Json }
import storage
import widgets/toasts
import ./example
import ./rules/item { Change, Id }
import ./rules/workshop { Refusal, Workshop }

data Saved { workshop: Workshop }
Saved is Json

live slot =
  storage.slot("nested-parts-list", Saved { workshop: example.lamp_workshop() }, area: :unsent)

pub live shop = @slot.value.workshop

// Every edit goes through here.
fn edit_shop(make_change: pure fn(edit Workshop) fails Refusal) {
  @slot.change(saved => make_change(edit saved.workshop))
}

fn explain(refusal: Refusal) { toasts.show(refusal.message, kind: :warning) }

pub fn change(id: Id, detail: Change) {
  edit_shop(it => it.change(id, detail)) catch refusal { explain(refusal) }
}
