// A field is saved when the focus leaves it, which doesn't happen if the field or the page goes.
import browser

// Saves what's been typed, and leaves the focus where it is.
pub fn finish() {
  field = document.active_element else return
  field.blur()
  field.focus(prevent_scroll: true)
}

// A phone may discard a hidden page without telling it.
pub fn finish_on_leaving() {
  window.on_beforeunload(_ => finish())
  document.on_visibilitychange(_ => finish())
}

// Selects what's in the field that has the focus, so that typing replaces it.
pub fn select_all() {
  field = document.active_element?.as<HTMLInputElement>() else return
  field.select()
}
