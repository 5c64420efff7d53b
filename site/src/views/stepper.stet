import icons { Icon }
import ../rules/item { Count, max_count }

// A count to type, or to move by one.
pub view Stepper(label: Str, number: Count, on.change: Count) {
  fn step(distance: Int) {
    if Count.of(number + distance) is some(next) { on.change(next) }
  }

  <span class="stepper">
    <button
      type="button"
      class="ghost icon small"
      aria-label="{label}, one fewer"
      tabindex="-1"
      disabled={number == 0}
      on.click={step(-1)}
    >
      <Icon name={icons.minus}/>
    </button>
    <input inputmode="numeric" aria-label={label} value={number} on.change={on.change(value)}/>
    <button
      type="button"
      class="ghost icon small"
      aria-label="{label}, one more"
      tabindex="-1"
      disabled={number == max_count}
      on.click={step(1)}
    >
      <Icon name={icons.plus}/>
    </button>
  </span>
}
