// Whether an order is ready, and if it isn't, why not.
import locale
import ../figures
import ../rules/item { Id, Item }
import ../rules/order { Order }
import ../rules/plan { Plan, count }
import ../store
import ../today
import ../wording { so_many }

pub view Badges(order: Order) {
  live standing = figures.standing_of(order.id)

  <span class="badges">
    if today.date is some(day) and order.is_late(day) {
      <span class="badge danger">"Late"</span>" "
    }
    match @standing {
      some(:ready) => <span class="badge success">"Ready"</span>
      some(:short) => <span class="badge warning">"Short"</span>
      none if not order.wants_nothing() => <span class="badge">"Not counted"</span>
      else => <span class="badge">"Wants nothing"</span>
    }
  </span>
}

// The parts that a plan lacks, and the empty assemblies that it does, in words.
pub data Shortages { parts: List<Text> = [], empty_assemblies: List<Text> = [] }

pub fn shortages_of(take lacking: List<Item>, plan: Plan) -> Shortages {
  locale.sort_by(edit lacking, item => item.name)
  var found = Shortages {}
  for item in lacking {
    words = so_many(count(plan.short, item.id), item)
    if item.kind == :part { found.parts.push(words) } else { found.empty_assemblies.push(words) }
  }

  found
}

pub view Lacks(order: Id) {
  live shortages = if figures.served.share_of(order) is some(share) {
    shortages_of(share.lacking(store.shop), share.plan)
  } else {
    Shortages {}
  }

  <ShortageLists shortages={@shortages}/>
}

pub view ShortageLists(shortages: Shortages) {
  <LackList heading="Lacks" lacks={shortages.parts}/>
  <LackList heading="Held up, since nothing is listed inside" lacks={shortages.empty_assemblies}/>
}

view LackList(heading: Str, lacks: [Text]) {
  if lacks.is_empty() { return }

  <p class="lacks">
    <b>"{heading}:"</b>
    for at, lack in lacks key at {
      " "
      <span>
        {if at + 1 < lacks.size { "{lack}," } else { lack }}
      </span>
    }
  </p>
}
