// Everything about one order.
import browser
import icons { Icon }
import time { Date }
import ../edits
import ../figures
import ../rules/order { Order }
import ../store
import ../warnings { warn }
import ./editor_frame { DeleteButton, EditorFrame }
import ./order_status { Badges, Lacks }
import ./stepper { Stepper }
import ./too_many { TooManyWarning }

pub view OrderEditor(order: Order) {
  <EditorFrame class="order-editor" title={order.name}>
    view icon() { <Icon name={icons.clipboard_list}/> }
    <div class="fields">
      <label>
        "Name" <input value={order.name} on.change={edits.change_order(order.id, :name(value))}/>
      </label>
      <DueDate due={order.due} on.change={edits.change_order(order.id, :due(value))}/>
    </div>
    <Quantities order={order}/>
    <section>
      <div class="row">
        <Badges order={order}/>
        <DeleteButton
          class="end"
          label="Delete this order"
          on.click={edits.delete_order(order.id)}
        />
      </div>
      <Lacks order={order.id}/>
      if figures.whole_plan is none { <TooManyWarning/> }
    </section>
  </EditorFrame>
}

// A date that's picked is saved at once. One that's typed waits for Enter or for the focus to
// leave, since it passes through the years 2, 20 and 209 on its way to 2099.
view DueDate(due: Date?, on.change: Date?) {
  // The field is filled by hand. A tied one is put back to the last real date that was in it, which
  // may be one that the typing only passed through.
  var field: HTMLInputElement? = none
  var before_typing = due
  var is_typing = false

  // A lone 0 shows in the field, but the browser counts it as nothing.
  var ends_in_zero = false

  task follow_the_order {
    restart on due, @field

    if not @is_typing { show_due() }
  }

  fn show_due() {
    input = @field else return
    input.value = due.map(date => "{date}") else ""
    @before_typing = due
  }

  fn note_key(key: Str) {
    @is_typing = key != "Enter"
    if key is "0" | "Backspace" | "Delete" { @ends_in_zero = key == "0" }
  }

  // An impossible or half-done date has no text, just as an empty field has none.
  fn finish() {
    input = @field else return
    typed = Date.parse(input.value)
    is_whole = if typed is some(date) {
      date.year >= 1000 or typed == @before_typing
    } else {
      input.validity.valid and not @ends_in_zero
    }

    (@is_typing, @ends_in_zero) = (false, false)
    if not is_whole { warn("That isn't a date, so the due date wasn't changed.") }
    if is_whole and typed != @before_typing { on.change(typed) } else { show_due() }
  }

  <label>
    "Due date"
    <input
      type="date"
      max="9999-12-31"
      on.mount={@field = element}
      on.keydown={note_key(event.key)}
      on.keydown.enter={finish()}
      on.pointerdown={@is_typing = false}
      on.change={if not @is_typing { finish() }}
      on.blur={finish()}
    />
  </label>
}

view Quantities(order: Order) {
  live products = store.shop.products()

  <section>
    <h3 class="eyebrow">"It wants"</h3>
    if @products.is_empty() {
      <p class="muted">"Add a product, and it can be ordered here."</p>
    }
    for product in @products {
      <div class="wanted">
        <span>{product.name}</span>
        <Stepper
          label="{product.name} ordered"
          number={order.quantity(product.id)}
          on.change={edits.change_order(order.id, :quantity(product.id, value))}
          on.step={edits.step_order(order.id, product.id, value)}
        />
      </div>
    }
  </section>
}
