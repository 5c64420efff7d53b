import icons { Icon }
import widgets/dialog
import widgets/shortcuts { Command }
import widgets/tabs
import widgets/toasts
import widgets/tooltips
import ./edits
import ./history
import ./rules/workshop_file { read_workshop }
import ./steady
import ./store
import ./typing
import ./views/notices { Notices }
import ./views/orders_tab { OrdersTab }
import ./views/outline_tab { OutlineTab }
import ./views/products { Products }
import ./views/send_dialog
import ./views/shelves_tab { ShelvesTab }
import ./views/shopping_tab { ShoppingTab }
import ./views/side { Side }
import ./views/toolbar { Toolbar }
import ./views/unsaved { UnsavedNotice }

// The owner's workshop is only replaced if they've said yes, or have chosen a file in its place.
claim before edits.load_example() { dialog.confirm returned true }

claim before edits.replace_with(_) {
  dialog.confirm returned true or read_workshop returned _ or store.is_untouched returned true
}

// Nor is anything sent but the numbers that they've said yes to.
claim before edits.send_order(_, _, going) { send_dialog.wait_for_yes returned some(going) }

table Tab  | label: Str {
  outline  | "Outline"
  orders   | "Orders"
  shelves  | "Shelves"
  shopping | "Shopping list"
}

const commands: List<Command<history.Direction>> = [
  Command { id: :undo, label: "Undo", keys: "mod+z" },
  Command { id: :redo, label: "Redo", keys: "mod+shift+z" },
]

var keys = shortcuts.Listener()
var shown_tab = Tab.outline

fn hear(key: KeyEvent) {
  direction = @keys.press(key, commands) else return
  history.go(direction)
}

view Page() {
  <div
    class="page"
    data-steady={steady.mark(:page)}
    on.mount={typing.finish_on_leaving()}
    on.keydown={hear(event)}
  >
    <header class="top">
      <h1><Icon name={icons.list_tree}/>"Nested Parts List"</h1>
      <Toolbar/>
    </header>
    <main>
      <Notices/>
      <Products/>
      <div
        class="bench"
        data-steady={steady.mark(:bench)}
        on.mount={steady.let_go_at_other_clicks()}
      >
        <Lists/>
        <Side shows_summary={@shown_tab != :shopping}/>
      </div>
    </main>
    <UnsavedNotice/>
    <toasts.ToastList/>
    <tooltips.Tooltips/>
  </div>
}

view Lists() {
  <section class="panel lists">
    <tabs.Tabs
      id="lists"
      aria-label="Lists"
      items={Tab.all}
      selected={@shown_tab}
      on.select={@shown_tab = value}
    >
      view label(tab) { {tab.label} }
    </tabs.Tabs>
    <tabs.Panel id="lists">
      match @shown_tab {
        :outline => <OutlineTab/>
        :orders => <OrdersTab/>
        :shelves => <ShelvesTab/>
        :shopping => <ShoppingTab/>
      }
    </tabs.Panel>
  </section>
}
