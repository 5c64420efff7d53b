// What the item's editor and the order's have in common.
import icons { Icon }
import ../selection
import ../steady

// Its children are a block of `.fields`, and then sections, which get a line between them.
pub view EditorFrame(title: Str, icon: view(), children: view(), ...div) {
  <div class="editor" data-steady={steady.mark(:editor)} ...>
    <header>
      icon()
      // The outline keeps the focus, so that its keys go on working.
      <h2 tabindex="-1" autofocus={selection.row is none}>{title}</h2>
      <button class="ghost icon small" aria-label="Close the editor" on.click={selection.close()}>
        <Icon name={icons.x}/>
      </button>
    </header>
    children()
  </div>
}

pub view DeleteButton(label: Str, ...button) {
  <button class="ghost small delete" ...><Icon name={icons.trash_2}/>{label}</button>
}
