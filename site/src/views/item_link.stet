import ../rules/item { Id }
import ../selection

// An item's name, which opens it in the editor.
pub view ItemLink(id: Id, name: Str) {
  <button type="button" class="plain item-link" on.click={selection.open(:item(id))}>{name}</button>
}
