import icons { Icon }
import widgets/toasts
import ./views/outline_tab { OutlineTab }
import ./views/products { Products }

view Page() {
  <div class="page">
    <header class="top dark">
      <h1><Icon name={icons.list_tree}/>"Nested Parts List"</h1>
    </header>
    <main>
      <Products/>
      <section class="panel"><OutlineTab/></section>
    </main>
    <toasts.ToastList/>
  </div>
}
