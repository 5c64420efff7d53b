import browser
import icons { Icon }
import ../rules/item { Count, max_count }
import ../steady
import ../warnings { warn }

// A count to type, or to move by one.
pub view Stepper(label: Str, number: Count, on.change: Count, on.step: Int) {
  // It's none for text that isn't a count, of which the field's own notice says only "This isn't
  // valid."
  var entered: Count? = number

  task follow_the_number {
    restart on number

    @entered = number
  }

  fn finish() {
    if @entered is some(next) { return on.change(next) }
    warn("Enter a whole number from 0 to {max_count.with_commas()}.")
    @entered = number
  }

  <span
    class="stepper"
    data-steady={steady.mark(:stepper)}
    on.mount={element.on_pointerenter(_ => steady.hold(element))}
  >
    <button
      type="button"
      class="ghost icon small"
      aria-label="{label}, one fewer"
      tabindex="-1"
      disabled={number == 0}
      on.click={on.step(-1)}
    >
      <Icon name={icons.minus}/>
    </button>
    <input
      class.long={@entered is some(count) and count > 999_999}
      inputmode="numeric"
      aria-label={label}
      value={edit @entered}
      on.change={finish()}
    />
    <button
      type="button"
      class="ghost icon small"
      aria-label="{label}, one more"
      tabindex="-1"
      disabled={number == max_count}
      on.click={on.step(1)}
    >
      <Icon name={icons.plus}/>
    </button>
  </span>
}
