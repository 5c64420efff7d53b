import ../edits
import ../rules/workshop { Workshop }
import ../store
import ./start_over

fn start_my_own() {
  if store.is_untouched() {
    edits.replace_with(Workshop())
  } else {
    start_over.ask(with_example: false)
  }
}

pub view Notices() {
  if store.is_unreadable {
    <p class="alert warning">
      "What was saved in this browser can't be read, so the example is shown. If you saved your "
      "workshop to a file, you can open that from the Workshop menu."
    </p>
  }

  if store.is_example {
    <div class="welcome">
      <p>
        <b>"This is an example workshop. "</b>
        "Change an order, or pick a row of the outline to edit it, and everything is recounted."
      </p>
      <button class="small" on.click={start_my_own()}>"Start my own"</button>
      <button class="ghost small" on.click={edits.keep_example()}>"Keep this one"</button>
    </div>
  }
}
