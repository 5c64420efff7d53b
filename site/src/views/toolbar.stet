// The buttons that act on the whole workshop.
import browser
import icons { Icon }
import json
import uploads
import widgets/dialog
import widgets/menus { Menu, MenuItem }
import ../edits
import ../history
import ../rules/workshop_file { BadFile, read_workshop }
import ../selection
import ../store
import ../warnings { warn }
import ./start_over

pub view Toolbar() {
  <button
    class="ghost icon"
    aria-label="Undo"
    data-tip="Undo"
    disabled={not history.can_undo}
    on.click={history.go(:undo)}
  >
    <Icon name={icons.undo_2}/>
  </button>
  <button
    class="ghost icon"
    aria-label="Redo"
    data-tip="Redo"
    disabled={not history.can_redo}
    on.click={history.go(:redo)}
  >
    <Icon name={icons.redo_2}/>
  </button>
  <WorkshopMenu/>
}

view WorkshopMenu() {
  var is_opening = false

  <Menu class="ghost" aria-label="Workshop">
    view label() {
      <Icon name={icons.folder_open}/><span class="wide-only">"Workshop"</span>
    }
    <MenuItem on.click={save_to_file()}>"Save to a file"</MenuItem>
    <MenuItem on.click={@is_opening = true}>"Open a file…"</MenuItem>
    <MenuItem on.click={start_over.ask(with_example: false)}>"Start an empty one…"</MenuItem>
    <MenuItem on.click={start_over.ask(with_example: true)}>"Load the example…"</MenuItem>
  </Menu>
  if @is_opening { <OpenDialog on.close={@is_opening = false}/> }
  <dialog.ConfirmDialog/>
}

pub fn save_to_file() {
  text = json.encode(store.shop)
  Files.download(File([text], "workshop.json"))

  // A browser may hold names that a file can't.
  _ = read_workshop(text) catch problem {
    warning = "{describe(problem)}, so it won't open. Mend the name, and save again."
    warn(warning, duration: 0s)
  }
}

fn describe(problem: BadFile) -> Text {
  match problem {
    :not_a_workshop => "That isn't a workshop saved by this page"
    :blank_name => "An item in that file has no name"
    :blank_order_name => "An order in that file has no name"
    :shared_name(name) => "Two items in that file are named “{name}”"
  }
}

view OpenDialog(on.close) {
  var problem: BadFile? = none

  action open(files: List<File>) {
    restart if running

    file = files.first() else return
    text = await Files.read_text(file)
    workshop = read_workshop(text else "") catch bad {
      @problem = bad
      return
    }

    selection.close()
    edits.replace_with(workshop)
    await on.close()
  }

  <dialog.Dialog aria-label="Open a file" on.close={on.close()}>
    <div class="stack">
      <h2>"Open a saved workshop"</h2>
      <uploads.DropZone class="empty" on.files={open(value)}>
        <p>"Drop its file here. It replaces the workshop that's open now."</p>
        <uploads.FileButton accept=".json" multiple={false} on.files={open(value)}>
          "Choose a file"
        </uploads.FileButton>
      </uploads.DropZone>
      if @problem is some(problem) {
        <p class="alert danger" role="alert">"{describe(problem)}, so nothing was changed."</p>
      }
      <div class="row"><button class="end" on.click={on.close()}>"Cancel"</button></div>
    </div>
  </dialog.Dialog>
}
