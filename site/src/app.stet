import icons { Icon }
import widgets/tabs
import widgets/toasts
import ./views/outline_tab { OutlineTab }
import ./views/products { Products }
import ./views/shelves_tab { ShelvesTab }
import ./views/shopping_tab { ShoppingTab }
import ./views/side { Side }

table Tab  | label: Str {
  outline  | "Outline"
  shelves  | "Shelves"
  shopping | "Shopping list"
}

var shown_tab = Tab.outline

view Page() {
  <div class="page">
    <header class="top dark">
      <h1><Icon name={icons.list_tree}/>"Nested Parts List"</h1>
    </header>
    <main>
      <Products/>
      <div class="bench">
        <Lists/>
        <Side shows_summary={@shown_tab != :shopping}/>
      </div>
    </main>
    <toasts.ToastList/>
  </div>
}

view Lists() {
  <section class="panel lists">
    <tabs.Tabs
      id="lists"
      aria-label="Lists"
      items={Tab.all}
      selected={@shown_tab}
      on.select={@shown_tab = value}
    >
      view label(tab) { {tab.label} }
    </tabs.Tabs>
    <tabs.Panel id="lists">
      match @shown_tab {
        :outline => <OutlineTab/>
        :shelves => <ShelvesTab/>
        :shopping => <ShoppingTab/>
      }
    </tabs.Panel>
  </section>
}
