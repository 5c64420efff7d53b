// Everything about one order.
import icons { Icon }
import time { Date }
import ../figures
import ../rules/order { Order }
import ../selection
import ../store
import ../warnings { warn }
import ../wording
import ./order_status { Badges, Lacks }
import ./stepper { Stepper }

pub view OrderEditor(order: Order) {
  <div class="editor">
    <header>
      <Icon name={icons.clipboard_list}/>
      // The outline keeps the focus, so that its keys go on working.
      <h2 tabindex="-1" autofocus={selection.row is none}>{order.name}</h2>
      <button class="ghost icon small" aria-label="Close the editor" on.click={selection.close()}>
        <Icon name={icons.x}/>
      </button>
    </header>
    <div class="fields">
      <label>
        "Name" <input value={order.name} on.change={store.change_order(order.id, :name(value))}/>
      </label>
      <DueDate due={order.due} on.change={store.change_order(order.id, :due(value))}/>
    </div>
    <Quantities order={order}/>
    <section>
      <div class="row">
        <Badges order={order}/>
        <button class="ghost small end delete" on.click={store.delete_order(order.id)}>
          <Icon name={icons.trash_2}/>"Delete this order"
        </button>
      </div>
      <Lacks order={order.id}/>
      if figures.whole_plan is none { <p class="alert warning">{wording.too_many}</p> }
    </section>
  </div>
}

// A date that's picked is saved at once. One that's typed waits for Enter or for the focus to
// leave, since it passes through the years 2, 20 and 209 on its way to 2099.
view DueDate(due: Date?, on.change: Date?) {
  var entered = due
  var is_typing = false

  task follow_the_order {
    restart on due

    @entered = due
  }

  // If what's typed is impossible or half done, its text is empty, and `entered` is out of date.
  fn finish(text: Str) {
    @is_typing = false
    if @entered == due { return }
    if Date.parse(text) == @entered { return on.change(@entered) }
    warn("That isn't a date, so the due date wasn't changed.")
    @entered = due
  }

  <label>
    "Due date"
    <input
      type="date"
      max="9999-12-31"
      value={@entered}
      on.keydown={@is_typing = event.key != "Enter"}
      on.keydown.enter={finish(value)}
      on.pointerdown={@is_typing = false}
      on.change={
        @entered = value
        if not @is_typing { on.change(value) }
      }
      on.blur={finish(value)}
    />
  </label>
}

view Quantities(order: Order) {
  live products = store.shop.products()

  <section>
    <h3 class="eyebrow">"It wants"</h3>
    if @products.is_empty() {
      <p class="muted">"Add a product, and it can be ordered here."</p>
    }
    for product in @products {
      <div class="wanted">
        <span>{product.name}</span>
        <Stepper
          label="{product.name} ordered"
          number={order.quantity(product.id)}
          on.change={store.change_order(order.id, :quantity(product.id, value))}
        />
      </div>
    }
  </section>
}
