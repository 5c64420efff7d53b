// Which assemblies an item goes into, and which branches its stock is promised to.
import ../figures
import ../rules/item { Id, Item }
import ../rules/sections { Section }
import ../rules/workshop { Workshop }
import ../store
import ../wording { amount }
import ./item_link { ItemLink }

// One row of the outline that needs the item, with the names on the way down to it.
data Branch { key position: Int, path: Text, needed: Int, from_shelf: Int }

fn branches_needing(id: Id, unfolded: [Section], shop: Workshop) -> List<Branch> {
  var branches = List<Branch>()
  for section in unfolded {
    order = section.order else continue
    for row in section.outline.rows {
      if row.item != id or row.needed == 0 { continue }
      above = if row.link is some(link) { section.outline.path(link.parent) } else { [] }
      path = ([copy order.name] + above.map(it => shop.item(it).name)).join(" › ")
      position = branches.size
      branches.push(Branch { position, path, needed: row.needed, from_shelf: row.from_shelf })
    }
  }

  branches
}

pub view Uses(item: Item) {
  live parents = store.shop.items.filter(it => it.contents.has(item.id)).sorted_by(it => it.id)
  live branches = figures.unfolded.map(it => branches_needing(item.id, it, store.shop)) else []

  if not @parents.is_empty() {
    <section>
      <h3 class="eyebrow">"Used in"</h3>
      <ul class="parents">
        for parent in @parents { <li><ItemLink id={parent.id} name={parent.name}/></li> }
      </ul>
      if not @branches.is_empty() { <Branches item={item} branches={@branches}/> }
    </section>
  }
}

view Branches(item: Item, branches: [Branch]) {
  <h3 class="eyebrow">"Where the stock goes"</h3>
  <ul class="shares">
    for branch in branches {
      <li>
        <span>"{branch.path} "</span>
        <b class.from-shelf={branch.from_shelf == branch.needed}>
          "gets {branch.from_shelf.with_commas()} of {amount(branch.needed, item)}"
        </b>
      </li>
    }
  </ul>
  if figures.is_cut_off {
    <small class="muted">"Branches past the end of the outline aren't listed."</small>
  }
}
