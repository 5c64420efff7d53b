// Replaces the workshop with an empty one or the example, if the owner agrees.
import widgets/dialog
import ../edits
import ../rules/workshop { Workshop }
import ../selection

pub action ask(with_example: Bool) {
  skip if running

  detail = "Undo brings it back only until you leave the page. To keep it, save it to a file first."
  if not await dialog.confirm("Replace this workshop?", detail, accept: "Replace") { return }
  selection.close()
  if with_example { edits.load_example() } else { edits.replace_with(Workshop()) }
}
