// Whether an order is ready, and if it isn't, why not.
import locale
import ../figures
import ../rules/item { Id }
import ../rules/order { Order }
import ../rules/plan { count }
import ../store
import ../today
import ../wording { so_many }

pub view Badges(order: Order) {
  live standing = figures.standing_of(order.id)

  <span class="badges">
    if today.date is some(day) and order.is_late(day) {
      <span class="badge danger">"Late"</span>" "
    }
    match @standing {
      some(:ready) => <span class="badge success">"Ready"</span>
      some(:short) => <span class="badge warning">"Short"</span>
      none if not order.wants_nothing() => <span class="badge">"Not counted"</span>
      else => <span class="badge">"Wants nothing"</span>
    }
  </span>
}

// Lists the parts that an order lacks, or else the empty assemblies that it does.
fn lacks_of(order: Id, are_parts: Bool) -> List<Text> {
  share = figures.served.share_of(order) else return []
  var items = share.lacking(store.shop).filter(item => (item.kind == :part) == are_parts)
  locale.sort_by(edit items, item => item.name)
  items.map(item => so_many(count(share.plan.short, item.id), item))
}

pub view Lacks(order: Id) {
  live parts = lacks_of(order, true)
  live unlisted = lacks_of(order, false)

  <LackList heading="Lacks" lacks={@parts}/>
  <LackList heading="Held up, since nothing is listed inside" lacks={@unlisted}/>
}

view LackList(heading: Str, lacks: [Text]) {
  if lacks.is_empty() { return }

  <p class="lacks">
    <b>"{heading}:"</b>
    for at, lack in lacks key at {
      " "
      <span>
        {if at + 1 < lacks.size { "{lack}," } else { lack }}
      </span>
    }
  </p>
}
