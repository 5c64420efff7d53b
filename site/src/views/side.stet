// The editor stands beside the lists if there's room, and otherwise slides over them.
import widgets/dialog
import ../selection
import ../steady
import ../typing
import ./editor { Editor }
import ./order_editor { OrderEditor }
import ./summary { Summary }

const wide_screen = "(min-width: 60rem)"

pub view Side(shows_summary: Bool) {
  var is_wide = Window.matches_media(wide_screen)

  task follow_the_window {
    loop {
      await Window.wait_for(["resize"])
      if @is_wide == Window.matches_media(wide_screen) { continue }
      typing.finish()
      await next_draw()
      @is_wide = Window.matches_media(wide_screen)
    }
  }

  if selection.is_open {
    if @is_wide {
      <aside class="panel" aria-label="Editor" data-steady={steady.mark(:side_panel)}>
        <OpenEditor/>
      </aside>
    } else {
      <dialog.Sheet
        side={:bottom}
        aria-label="Editor"
        data-steady={steady.mark(:sheet)}
        on.close={selection.close()}
      >
        <OpenEditor/>
      </dialog.Sheet>
    }
  } else if @is_wide and shows_summary {
    <aside class="panel" aria-label="Summary"><Summary/></aside>
  }
}

view OpenEditor() {
  if selection.item is some(item) { <Editor key={item.id} item={item}/> }
  if selection.order is some(order) { <OrderEditor key={order.id} order={order}/> }
}
