// Says that what's shown isn't saved, for as long as that's so.
import ../steady
import ../store
import ./toolbar { save_to_file }

// A stepper that begins within this many pixels of the window's foot would be under the notice.
const reach = 96.0

// The bar is moved into any dialog that opens, so it needs a parent that comes and goes with it.
pub view UnsavedNotice() {
  if store.is_unsaved { <div><Bar/></div> }
}

view Bar() {
  var lift = 0.0

  // It waits above a stepper that it would cover, since the next press may be on its way.
  task keep_clear_of_the_stepper {
    top = steady.stepper_top() else return
    room = F64(Window.size().1) - top
    if room <= 0.0 or room > reach { return }
    @lift = room
    while steady.stepper_top() is some(now) and (now - top).abs() < 1.0 { await sleep(200ms) }
    @lift = 0.0
  }

  <div
    class="unsaved"
    popover="manual"
    role="alert"
    style.bottom="{@lift}px"
    on.mount={Window.show_above_modals(element)}
  >
    <p>"Your changes couldn't be saved on this device."</p>
    <button type="button" class="small" on.click={save_to_file()}>"Save to a file now"</button>
  </div>
}
