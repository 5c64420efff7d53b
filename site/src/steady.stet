// Keeps the stepper that's being pressed in one place on the screen. A press can change the height
// of the cards above it, of the rows around it, and of the editor that it's in.
import browser
import ./store

// The elements that this file finds. A view marks its own, as in
// `data-steady={steady.mark(:page)}`.
pub type Landmark =
  | page        // All that scrolls with the window.
  | bench       // All that's under the cards, which holds every stepper.
  | side_panel  // What holds the editor on a wide screen.
  | sheet       // What holds it on a narrow one.
  | editor
  | stepper

pub fn mark(landmark: Landmark) -> Str { landmark.name }

// The styles that this file sets on those, until it lets go.
table Style  | property: Literal {
  margin_top | "margin-top"
  min_height | "min-height"
  max_height | "max-height"
}

var stepper: HTMLElement? = none

// Blank room under the cards, for when the page can't scroll any further up.
var gap = 0.0

pub fn hold(aimed_at: HTMLElement) { @stepper = aimed_at }

pub fn stepper_top() -> F64? { @stepper.map(top_of) }

// It waits for a whole click, since letting go at the press would move what's being pressed.
pub fn let_go_at_other_clicks() {
  window.on_resize(_ => let_go())
  document.on_click(click => {
    if click.target?.as<browser.Element>()?.closest(selector_for(:stepper)) is none { let_go() }
  }, capture: true)
}

// Steppers are passed over, since they're never styled and there may be thousands.
fn let_go() {
  (@stepper, @gap) = (none, 0.0)
  for box in document.query_selector_all("[data-steady]:not({selector_for(:stepper)})") {
    styles = box.as<HTMLElement>()?.style else continue
    for style in Style.all { styles.set_property(style.property, none) }
  }
}

task make_up_for_each_edit {
  restart on store.shop

  held = @stepper else return
  bench = around(held, :bench) else return
  keep_room(held, bench)

  // The side panel sticks to the window, so it doesn't show how far the page has moved.
  watched = if around(held, :side_panel) is none { held } else { bench }
  (held_was, watched_was) = (top_of(held), top_of(watched))
  await next_draw()
  if held.is_connected and top_of(held) != held_was {
    move_back(bench, top_of(watched) - watched_was)
  }
}

// A box that shrinks takes back its scrolling, and a sheet grows from the bottom of the window.
fn keep_room(held: HTMLElement, bench: HTMLElement) {
  if around(held, :sheet) is some(sheet) { set(sheet, :max_height, height_of(sheet)) }
  if around(held, :editor) is some(editor) {
    set(editor, :min_height, max(height_of(editor), F64(editor.scroll_height)))
  }

  set(bench, :min_height, height_of(bench))
}

// Undoes a `drift` down the screen, or up it if that's negative.
fn move_back(bench: HTMLElement, drift: F64) {
  // Scrolling raises the bench and the gap lowers it, so this is how far it has to be raised in
  // all.
  raised = window.scroll_y - @gap + drift

  // A window scrolls by whole pixels, and not past its top. The gap takes back what's too much.
  scroll = max(raised.ceil(), 0.0)
  @gap = scroll - raised
  set(bench, :margin_top, @gap)

  // Nor does it scroll past the end of the page, so the bench grows until the page is long enough.
  page = around(bench, :page) else return
  lacking = scroll + F64(window.inner_height) - height_of(page)
  if scroll > 0.0 and lacking > 0.0 { set(bench, :min_height, height_of(bench) + lacking) }
  window.scroll_to(top: scroll, behavior: :instant)
}

fn set(box: HTMLElement, style: Style, pixels: F64) {
  box.style.set_property(style.property, "{pixels}px")
}

fn selector_for(landmark: Landmark) -> Text { "[data-steady={mark(landmark)}]" }

fn around(inner: HTMLElement, landmark: Landmark) -> HTMLElement? {
  inner.closest(selector_for(landmark))?.as<HTMLElement>()
}

fn top_of(box: HTMLElement) -> F64 { box.get_bounding_client_rect().y }

fn height_of(box: HTMLElement) -> F64 { box.get_bounding_client_rect().height }
