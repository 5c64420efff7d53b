// Replaces the workshop with an empty one or the example, if the owner agrees.
import widgets/dialog
import ../rules/workshop { Workshop }
import ../selection
import ../store

pub action ask(with_example: Bool) {
  skip if running

  detail = "Undo brings it back only until you leave the page. To keep it, save it to a file first."
  if not await dialog.confirm("Replace this workshop?", detail, accept: "Replace") { return }
  selection.close()
  if with_example { store.load_example() } else { store.replace_with(Workshop()) }
}
