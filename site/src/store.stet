// The workshop that's saved in this browser.
import json { Json }
import storage
import ./example
import ./rules/workshop { Workshop }

data Saved { workshop: Workshop }
Saved is Json

live slot =
  storage.slot("nested-parts-list", Saved { workshop: example.lamp_workshop() }, area: :unsent)

pub live shop = @slot.value.workshop
