// The field for an order's due date. A date that's picked is saved at once. One that's typed waits
// for Enter or for the focus to leave, since it passes through the years 2, 20 and 209 on its way
// to 2099.
import browser
import time { Date }
import ../warnings { warn }

// A lone 0 shows in the field, but the browser counts it as nothing. So until an entry is finished,
// its state says whether a 0 has been typed and not erased.
type State =
  // The field follows the order, and a change to it is a pick.
  | at_rest
  // The field is left alone, and its changes aren't saved yet.
  | typing(has_zero: Bool)
  // Enter or the pointer has broken off any typing, so the field acts as it does at rest.
  | paused(has_zero: Bool)

fn State.has_zero(self) -> Bool { self is :typing(true) | :paused(true) }

fn State.after_key(self, key: Str) -> State {
  match key {
    "Enter" => :paused(@has_zero())
    "0" => :typing(true)
    "Backspace" | "Delete" => :typing(false)
    else => :typing(@has_zero())
  }
}

pub view DueDate(due: Date?, on.change: Date?) {
  var state = State.at_rest

  // The field is filled by hand. A tied one is put back to the last real date that was in it, which
  // may be one that the typing only passed through.
  var field: HTMLInputElement? = none

  // It's `due`, unless another window has changed that during the typing.
  var filled_with = due

  task follow_the_order {
    restart on due, @field

    if @state is not :typing(_) { fill() }
  }

  fn fill() {
    input = @field else return
    input.value = due.map(date => "{date}") else ""
    @filled_with = due
  }

  // An impossible or half-done date has no text, just as an empty field has none.
  fn finish() {
    input = @field else return
    typed = Date.parse(input.value)
    is_whole = if typed is some(date) {
      date.year >= 1000 or typed == @filled_with
    } else {
      input.validity.valid and not @state.has_zero()
    }

    @state = :at_rest
    if not is_whole { warn("That isn't a date, so the due date wasn't changed.") }
    if is_whole and typed != @filled_with { on.change(typed) } else { fill() }
  }

  <label>
    "Due date"
    <input
      type="date"
      max="9999-12-31"
      on.mount={@field = element}
      on.keydown={@state = @state.after_key(event.key)}
      on.keydown.enter={finish()}
      on.pointerdown={@state = :paused(@state.has_zero())}
      on.change={if @state is not :typing(_) { finish() }}
      on.blur={finish()}
    />
  </label>
}
