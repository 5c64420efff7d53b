// Keeps the stepper that's being pressed in one place on the screen. A press can change the height
// of the cards above it, of the rows around it, and of the editor that it's in.
import browser
import ./store

var stepper: HTMLElement? = none

// Blank room under the cards, for when the page can't scroll any further up.
var gap = 0.0

pub fn hold(aimed_at: HTMLElement) { @stepper = aimed_at }

pub fn stepper_top() -> F64? { @stepper.map(top_of) }

// It waits for a whole click, since letting go at the press would move what's being pressed.
pub fn let_go_at_other_clicks() {
  window.on_resize(_ => let_go())
  document.on_click(click => {
    if click.target?.as<browser.Element>()?.closest(".stepper") is none { let_go() }
  }, capture: true)
}

fn let_go() {
  (@stepper, @gap) = (none, 0.0)
  for box in document.query_selector_all(".bench, .editor, dialog") {
    style = box.as<HTMLElement>()?.style else continue
    for property in ["margin-top", "min-height", "max-height"] {
      style.set_property(property, none)
    }
  }
}

task make_up_for_each_edit {
  restart on store.shop

  held = @stepper else return
  bench = around(held, ".bench") else return
  keep_room(held, bench)

  // The side panel sticks to the window, so it doesn't show how far the page has moved.
  mark = if around(held, "aside") is none { held } else { bench }
  (was, mark_was) = (top_of(held), top_of(mark))
  await next_draw()
  if held.is_connected and top_of(held) != was { move_up(bench, top_of(mark) - mark_was) }
}

// A box that shrinks takes back its scrolling, and a sheet grows from the bottom of the window.
fn keep_room(held: HTMLElement, bench: HTMLElement) {
  if around(held, "dialog") is some(sheet) { sheet.style.max_height = "{height_of(sheet)}px" }
  if around(held, ".editor") is some(editor) {
    editor.style.min_height = "{max(height_of(editor), F64(editor.scroll_height))}px"
  }

  bench.style.min_height = "{height_of(bench)}px"
}

// Moves the bench up the screen, or down it if `distance` is negative.
fn move_up(bench: HTMLElement, distance: F64) {
  offset = window.scroll_y - @gap + distance
  scroll = max(offset.ceil(), 0.0)
  @gap = scroll - offset
  bench.style.margin_top = "{@gap}px"

  page = around(bench, ".page") else return
  lacking = scroll + F64(window.inner_height) - height_of(page)
  if scroll > 0.0 and lacking > 0.0 { bench.style.min_height = "{height_of(bench) + lacking}px" }
  window.scroll_to(top: scroll, behavior: :instant)
}

fn around(inner: HTMLElement, selector: Str) -> HTMLElement? {
  inner.closest(selector)?.as<HTMLElement>()
}

fn top_of(box: HTMLElement) -> F64 { box.get_bounding_client_rect().y }

fn height_of(box: HTMLElement) -> F64 { box.get_bounding_client_rect().height }
