import icons { Icon }
import widgets/dialog
import ../selection
import ../store

pub view NewProduct() {
  var is_asking = false

  <button class="primary small" on.click={@is_asking = true}>
    <Icon name={icons.plus}/>"New product"
  </button>
  if @is_asking { <NameDialog on.close={@is_asking = false}/> }
}

view NameDialog(on.close) {
  var name = ""
  var problem = ""

  fn create() {
    id = store.add_product(@name) catch refusal {
      @problem = refusal.message
      return
    }

    on.close()
    selection.open(id)
  }

  <dialog.Dialog aria-label="Name the product" on.close={on.close()}>
    <form on.submit={create()}>
      <h2>"What do you make?"</h2>
      <label>
        "Product name"
        <input autofocus value={edit @name} on.input={@problem = ""}/>
      </label>
      if not @problem.is_empty() { <small class="danger" role="alert">{@problem}</small> }
      <footer>
        <button type="button" on.click={on.close()}>"Cancel"</button>
        <button class="primary">"Create"</button>
      </footer>
    </form>
  </dialog.Dialog>
}
