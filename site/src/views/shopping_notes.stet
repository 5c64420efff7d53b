// The totals and messages that the shopping list and its summary share.
import ../figures
import ../rules/shopping { Purchase, total_cost }
import ../shopping_text { empty_assemblies_warning }
import ../store
import ../wording
import ./too_many { TooManyWarning }

pub view Total() {
  <p class="total">
    if figures.lines.all(line => line.cost is none) {
      <small class="muted">"Give these parts prices to see a total."</small>
    } else {
      "Total "
      <Sum purchases={figures.purchases}/>
    }
  </p>
}

pub view Sum(purchases: [Purchase]) {
  unpriced = purchases.count(purchase => purchase.cost() is none)

  if unpriced == purchases.size {
    <span class="muted">"no price"</span>
  } else if total_cost(purchases) is some(cost) {
    <strong>{wording.money(cost)}</strong>
    if unpriced > 0 {
      <small class="muted">" plus {unpriced} with no price"</small>
    }
  } else {
    <span class="muted">"too large to add up"</span>
  }
}

pub view EmptyAssembliesWarning() {
  if empty_assemblies_warning(figures.empty_assemblies) is some(warning) {
    <p class="alert warning">{warning}</p>
  }
}

pub view NothingToBuy() {
  if figures.whole_plan is none {
    <TooManyWarning/>
  } else if store.shop.orders.all(order => order.wants_nothing()) {
    <p class="empty">
      "Nothing is ordered. Put a product on an order, under Orders, to see what it needs."
    </p>
  } else if figures.empty_assemblies.is_empty() {
    <p class="alert success">
      "There's nothing to buy. Everything on order can be made from stock."
    </p>
  }
}
