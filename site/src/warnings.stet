// Warnings that don't pile up when a mistake is repeated.
import widgets/toasts

// A toast can be dismissed, or held by the pointer, so only the page knows which are still there.
pub fn warn(text: Str, duration: Duration = 5s) {
  showing = Window.find(".toast[data-kind=warning]", "")
  if showing.any(((shown, _)) => shown.strip_suffix("×")?.trim() == text) { return }
  toasts.show(text, kind: :warning, duration: duration)
}
