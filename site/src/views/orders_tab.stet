// The book of orders, in turn.
import icons { Icon }
import ../rules/item { Item }
import ../rules/order { Order, in_turn }
import ../selection
import ../store
import ../wording { so_many }
import ./new_buttons { NewButton }
import ./order_status { Badges, Lacks }

pub view OrdersTab() {
  live products = store.shop.products()

  <div class="orders">
    <header>
      <p class="muted">"The earliest due date comes first. Each gets what those above it leave."</p>
      <NewButton adds={:order}/>
    </header>
    if store.shop.orders.is_empty() {
      <p class="empty">"There are no orders. Add one to see what it needs."</p>
    }

    <ol>
      for order in in_turn(store.shop.orders) { <Entry order={order} products={@products}/> }
    </ol>
  </div>
}

view Entry(order: Order, products: [Item]) {
  wanted = products.filter(product => order.quantity(product.id) > 0)

  <li class="order">
    <div class="about">
      <div class="title">
        <h3>{order.name}</h3>
        <Badges order={order}/>
        <small class="muted due">
          if order.due is some(due) { "Due {wording.date(due)}" } else { "No due date" }
        </small>
      </div>
      if not wanted.is_empty() {
        <p class="wants">{wanted.map(it => so_many(order.quantity(it.id), it)).join(", ")}</p>
      }

      <Lacks order={order.id}/>
    </div>
    <div class="row">
      <button
        class="small"
        aria-label="Edit {order.name}"
        on.click={selection.open(:order(order.id))}
      >
        <Icon name={icons.pencil}/>"Edit"
      </button>
    </div>
  </li>
}
