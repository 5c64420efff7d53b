// The buttons that add a product or an order. Each asks for a name, and then opens the editor.
import icons { Icon }
import widgets/dialog
import ../edits
import ../selection

pub table Addition | label: Str | question: Str {
  product          | "Product"  | "What do you make?"
  order            | "Order"    | "Who is it for?"
}

pub view NewButton(adds: Addition) {
  var is_asking = false

  <button class="primary small" on.click={@is_asking = true}>
    <Icon name={icons.plus}/>"New {adds.name}"
  </button>
  if @is_asking { <NameDialog adds={adds} on.close={@is_asking = false}/> }
}

view NameDialog(adds: Addition, on.close) {
  var name = ""
  var problem = ""

  fn create() {
    added: selection.Subject = match adds {
      :product => :item(edits.add_product(@name))
      :order => :order(edits.add_order(@name))
    } catch refusal {
      @problem = refusal.message
      return
    }

    on.close()
    selection.open(added)
  }

  <dialog.Dialog aria-label="Name the {adds.name}" on.close={on.close()}>
    <form on.submit={create()}>
      <h2>{adds.question}</h2>
      <label>
        "{adds.label} name"
        <input autofocus value={edit @name} on.input={@problem = ""}/>
      </label>
      if not @problem.is_empty() { <small class="danger" role="alert">{@problem}</small> }
      <footer>
        <button type="button" on.click={on.close()}>"Cancel"</button>
        <button class="primary">"Create"</button>
      </footer>
    </form>
  </dialog.Dialog>
}
