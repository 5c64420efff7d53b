// Everything about one order.
import icons { Icon }
import ../edits
import ../figures
import ../rules/order { Order }
import ../store
import ./due_date { DueDate }
import ./editor_frame { DeleteButton, EditorFrame }
import ./order_status { Badges, Lacks }
import ./stepper { Stepper }
import ./too_many { TooManyWarning }

pub view OrderEditor(order: Order) {
  <EditorFrame class="order-editor" title={order.name}>
    view icon() { <Icon name={icons.clipboard_list}/> }
    <div class="fields">
      <label>
        "Name" <input value={order.name} on.change={edits.change_order(order.id, :name(value))}/>
      </label>
      <DueDate due={order.due} on.change={edits.change_order(order.id, :due(value))}/>
    </div>
    <Quantities order={order}/>
    <section>
      <div class="row">
        <Badges order={order}/>
        <DeleteButton
          class="end"
          label="Delete this order"
          on.click={edits.delete_order(order.id)}
        />
      </div>
      <Lacks order={order.id}/>
      if figures.whole_plan is none { <TooManyWarning/> }
    </section>
  </EditorFrame>
}

view Quantities(order: Order) {
  live products = store.shop.products()

  <section>
    <h3 class="eyebrow">"It wants"</h3>
    if @products.is_empty() {
      <p class="muted">"Add a product, and it can be ordered here."</p>
    }
    for product in @products {
      <div class="wanted">
        <span>{product.name}</span>
        <Stepper
          label="{product.name} ordered"
          number={order.quantity(product.id)}
          on.change={edits.change_order(order.id, :quantity(product.id, value))}
          on.step={edits.step_order(order.id, product.id, value)}
        />
      </div>
    }
  </section>
}
