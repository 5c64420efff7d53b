// Which assemblies an item goes into, and which branches its stock is promised to.
import ../figures
import ../rules/item { Id, Item }
import ../rules/sections { Section }
import ../rules/workshop { Workshop }
import ../store
import ../wording { amount }
import ./item_link { ItemLink }

data Share { key position: Int, branch: Text, needed: Int, from_shelf: Int }

fn shares_of(id: Id, unfolded: [Section], shop: Workshop) -> List<Share> {
  var shares = List<Share>()
  for section in unfolded {
    order = section.order else continue
    for row in section.outline.rows {
      if row.item != id or row.needed == 0 { continue }
      above = if row.link is some(link) { section.outline.path(link.parent) } else { [] }
      branch = ([copy order.name] + above.map(it => shop.item(it).name)).join(" › ")
      position = shares.size
      shares.push(Share { position, branch, needed: row.needed, from_shelf: row.from_shelf })
    }
  }

  shares
}

pub view Uses(item: Item) {
  live parents = store.shop.items.filter(it => it.contents.has(item.id)).sorted_by(it => it.id)
  live shares = figures.unfolded.map(it => shares_of(item.id, it, store.shop)) else []

  if not @parents.is_empty() {
    <section>
      <h3 class="eyebrow">"Used in"</h3>
      <ul class="parents">
        for parent in @parents { <li><ItemLink id={parent.id} name={parent.name}/></li> }
      </ul>
      if not @shares.is_empty() { <Shares item={item} shares={@shares}/> }
    </section>
  }
}

view Shares(item: Item, shares: [Share]) {
  <h3 class="eyebrow">"Where the stock goes"</h3>
  <ul class="shares">
    for share in shares {
      <li>
        <span>"{share.branch} "</span>
        <b class.from-shelf={share.from_shelf == share.needed}>
          "gets {share.from_shelf.with_commas()} of {amount(share.needed, item)}"
        </b>
      </li>
    }
  </ul>
  if figures.is_cut_off {
    <small class="muted">"Branches past the end of the outline aren't listed."</small>
  }
}
