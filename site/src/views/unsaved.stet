// Says that what's shown isn't saved, for as long as that's so.
import ../steady
import ../store
import ./toolbar { save_to_file }

// In pixels, the bar's height is style.css's --unsaved-height of 3.75rem, and a stepper's is
// stepper.css's 1.9rem and its border, with a little to spare. A test compares both with the page.
const bar_height = 60.0
const stepper_height = 36.0

// A stepper that begins within this many pixels of the window's foot would be under the notice.
const reach = bar_height + stepper_height

// The bar is moved into any dialog that opens, so it needs a parent that comes and goes with it.
pub view UnsavedNotice() {
  if store.is_unsaved { <div><Bar/></div> }
}

view Bar() {
  var lift = 0.0

  // It waits above a stepper that it would cover, since the next press may be on its way.
  task keep_clear_of_the_stepper {
    top = steady.stepper_top() else return
    room = F64(Window.size().1) - top
    if room <= 0.0 or room > reach { return }
    @lift = room
    while steady.stepper_top() is some(now) and (now - top).abs() < 1.0 { await sleep(200ms) }
    @lift = 0.0
  }

  <div
    class="unsaved"
    popover="manual"
    role="alert"
    style.bottom="{@lift}px"
    on.mount={Window.show_above_modals(element)}
  >
    <p>"Your changes couldn't be saved on this device."</p>
    <button type="button" class="small" on.click={save_to_file()}>"Save to a file now"</button>
  </div>
}
