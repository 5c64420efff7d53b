// How many of an assembly can be built today, and a chart of what runs out.
import ../rules/buildable { Limit, limits }
import ../rules/item { Id }
import ../rules/workshop { Workshop }
import ../store
import ../wording { amount }

const bars_shown = 3
const names_shown = 3

fn limits_for(shop: Workshop, id: Id, most: Size) -> List<Limit> {
  item = shop.find(id) else return []
  limits(shop, item, most) catch _ { [] }
}

// A card has room for only a few names on each bar, so the editor gives them in full.
pub view Capacity(id: Id, has_chart: Bool = true, is_in_full: Bool = false) {
  live found = limits_for(store.shop, id, if has_chart { bars_shown } else { 1 })

  <div class="capacity">
    if store.shop.find(id) is some(item) and item.contents.is_empty() {
      <p class="muted">"Nothing is listed inside it yet, so none can be built."</p>
    } else if @found.first() is some(today) and @found.last() is some(farthest) {
      <p class="buildable" class.nothing={today.number == 0}>
        <strong>{today.number.with_commas()}</strong>
        <span>" can be built today"</span>
      </p>
      <p class="first-out">
        "Runs out first: "
        <b>{names(today)}</b>
        if today.runs_out is [item] { " ({amount(today.missing(item), item)} short for the next)" }
      </p>
      if has_chart {
        <ol aria-label="How far the scarcest parts go">
          for limit in @found {
            <LimitBar limit={limit} scale={max(farthest.number, 1)} is_in_full={is_in_full}/>
          }
        </ol>
      }
    } else {
      <p class="muted">{wording.too_many}</p>
    }
  </div>
}

fn names(limit: Limit) -> Text {
  all = limit.runs_out.map(item => item.name)
  if all.size <= names_shown { return all.join(", ") }
  "{all[..names_shown].join(", ")} and {all.size - names_shown} more"
}

view LimitBar(limit: Limit, scale: Int, is_in_full: Bool) {
  all_names = limit.runs_out.map(item => item.name).join(", ")

  <li class="limit">
    <span class="names" class.in-full={is_in_full} title={all_names}>
      if is_in_full { {all_names} } else { {names(limit)} }
    </span>
    <span class="track">
      <span class="fill" style.width="{limit.number * 100 / scale}%"></span>
    </span>
    <span class="lasts">" enough for {limit.number.with_commas()}"</span>
  </li>
}
