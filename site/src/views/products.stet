// A card for each product, with how many are ordered and how many can be built.
import ../rules/item { Item }
import ../rules/order { on_order }
import ../store
import ./capacity { Capacity }
import ./item_link { ItemLink }
import ./new_buttons { NewButton }

// With more products than this, the charts are left to the editor, to keep the lists in sight.
const max_charts = 4

pub view Products() {
  live products = store.shop.products()
  live is_compact = @products.size > max_charts

  <section class="products" aria-labelledby="products-heading">
    <header>
      <h2 id="products-heading">"Products"</h2>
      <p class="muted">
        if @products.size > 1 { "Each is counted as if it had the shelves to itself." }
      </p>
      <NewButton adds={:product}/>
    </header>
    if @products.is_empty() { <FirstSteps/> }
    <div class="cards" class.compact={@is_compact}>
      for product in @products {
        <ProductCard product={product} has_chart={not @is_compact}/>
      }
    </div>
  </section>
}

view ProductCard(product: Item, has_chart: Bool) {
  <article class="panel product" aria-label={product.name}>
    <div class="title">
      <div>
        <h3><ItemLink id={product.id} name={product.name}/></h3>
        <small class="muted finished">"{product.stock.with_commas()} already built"</small>
      </div>
      <p class="on-order">
        <b>{on_order(store.shop.orders, product.id).with_commas()}</b>" on order"
      </p>
    </div>
    <Capacity id={product.id} has_chart={has_chart}/>
  </article>
}

view FirstSteps() {
  <ol class="panel steps">
    <li><b>"Add the first thing that you make"</b>" with New product."</li>
    <li>
      <b>"List what goes into it."</b>" An assembly is entered once, and can be reused anywhere."
    </li>
    <li>
      <b>"Count the shelves and add your orders,"</b>" and see what you can build and what to buy."
    </li>
  </ol>
}
