// The book of orders, in turn.
import icons { Icon }
import ../figures
import ../rules/item { Item }
import ../rules/order { Order, in_turn }
import ../selection
import ../store
import ../wording { so_many }
import ./new_buttons { NewButton }
import ./order_status { Badges, Lacks }
import ./send_dialog { SendDialog }
import ./too_many { TooManyWarning }

pub view OrdersTab() {
  live products = store.shop.products()

  <div class="orders">
    <header>
      <p class="muted">"The earliest due date comes first. Each gets what those above it leave."</p>
      <NewButton adds={:order}/>
    </header>
    if figures.whole_plan is none { <TooManyWarning/> }
    if store.shop.orders.is_empty() {
      <p class="empty">"There are no orders. Add one to see what it needs."</p>
    }

    <ol>
      for order in in_turn(store.shop.orders) { <Entry order={order} products={@products}/> }
    </ol>
    <SendDialog/>
  </div>
}

view Entry(order: Order, products: [Item]) {
  <li class="order">
    <div class="about">
      <div class="title">
        <h3>{order.name}</h3>
        <Badges order={order}/>
        <small class="muted due">
          if order.due is some(due) { "Due {wording.date(due)}" } else { "No due date" }
        </small>
      </div>
      if not order.wants_nothing() {
        <p class="wants">{wants_of(order, products)}</p>
      }

      <Lacks order={order.id}/>
    </div>
    <div class="row">
      <button
        class="small"
        aria-label="Edit {order.name}"
        on.click={selection.open(:order(order.id))}
      >
        <Icon name={icons.pencil}/>"Edit"
      </button>
      <button
        class="small"
        aria-label="Send {order.name}…"
        disabled={figures.standing_of(order.id) is none | some(:wants_nothing)}
        on.click={send_dialog.send(order.id)}
      >
        <Icon name={icons.truck}/>"Send…"
      </button>
    </div>
  </li>
}

fn wants_of(order: Order, products: [Item]) -> Text {
  wanted = products.filter(product => order.quantity(product.id) > 0)
  wanted.map(product => so_many(order.quantity(product.id), product)).join(", ")
}
