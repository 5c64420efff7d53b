import icons { Icon }
import ./views/outline_tab { OutlineTab }

view Page() {
  <div class="page">
    <header class="top dark">
      <h1><Icon name={icons.list_tree}/>"Nested Parts List"</h1>
    </header>
    <main>
      <section class="panel"><OutlineTab/></section>
    </main>
  </div>
}
