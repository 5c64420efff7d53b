// The buttons that act on the whole workshop.
import icons { Icon }
import ../store

pub view Toolbar() {
  <button
    class="ghost icon"
    aria-label="Undo"
    data-tip="Undo"
    disabled={not store.can_undo}
    on.click={store.undo_edit()}
  >
    <Icon name={icons.undo_2}/>
  </button>
  <button
    class="ghost icon"
    aria-label="Redo"
    data-tip="Redo"
    disabled={not store.can_redo}
    on.click={store.redo_edit()}
  >
    <Icon name={icons.redo_2}/>
  </button>
}
