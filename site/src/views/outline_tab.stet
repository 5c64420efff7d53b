// The outline, with what each branch needs and where that comes from.
import extra/tree_view
import extra/viewers/trees
import ../figures
import ../rules/outline { Outline, Row }
import ../rules/workshop { Workshop }
import ../selection
import ../store
import ../wording { amount }
import ./kind_icon { KindIcon }
import ./remainder { Remainder }

pub view OutlineTab() {
  if store.shop.products().is_empty() {
    <p class="empty">"Each product unfolds here into its assemblies and parts."</p>
  } else if figures.unfolded is some(unfolded) {
    <OutlineTree unfolded={unfolded}/>
  } else {
    <p class="alert warning">{wording.too_many}</p>
  }
}

view OutlineTree(unfolded: Outline) {
  live branches = as_tree(unfolded, store.shop)
  live tree = tree_view.tree(
    @branches,
    selected: selection.row,
    selects_branches: true,
    on.select: select(value),
  )

  fn select(id: Str) {
    position = trees.find(@branches, id) else return
    selection.open(:item(unfolded.rows[position].item), from_row: id)
  }

  <div class="outline">
    <div class="headings eyebrow" aria-hidden="true">
      <span class="name">"Item"</span>
      <span class="bar-room"></span>
      <span class="figure">"Needed"</span>
      <span class="figure">"From shelf"</span>
      <span class="rest">"The rest"</span>
    </div>
    <tree_view.Rows tree={@tree} label="Products and their contents">
      view row(it) {
        <tree_view.TreeRow tree={@tree} row={it}>
          if unfolded.rows.get(it.position) is some(row) { <Branch row={row}/> }
        </tree_view.TreeRow>
      }
    </tree_view.Rows>
    if unfolded.is_cut_off {
      <p class="alert">
        "Only the first {figures.max_rows.with_commas()} rows are shown. The totals count them all."
      </p>
    }
  </div>
}

// A row is known by its path, so that it stays open or closed while others come and go.
fn row_id(unfolded: Outline, position: Size) -> Text {
  unfolded.path(position).map(id => "{id}").join("/")
}

fn as_tree(unfolded: Outline, shop: Workshop) -> trees.Tree {
  trees.from_records(
    List.filled_by(unfolded.rows.size, position => Size(position)),
    position => trees.Item {
      id: row_id(unfolded, position),
      label: shop.item(unfolded.rows[position].item).name,
      starts_open: true,
    },
    position => unfolded.rows[position].link.map(link => row_id(unfolded, link.parent)),
  )
}

view Branch(row: Row) {
  item = store.shop.find(row.item) else return
  is_bought = item.kind == :part

  <span class="branch is-{item.kind.name}" class.idle={row.needed == 0}>
    <span class="name">
      <KindIcon kind={item.kind}/>
      <span class="words" class.chosen={selection.item?.id == item.id}>{item.name}</span>
      if row.link is some(link) {
        <span class="times">" × {amount(link.quantity, item)}"</span>
      }
    </span>
    <span class="bar bar-room" aria-hidden="true">
      <span class="from-shelf" style.flex-grow={row.from_shelf}></span>
      <span
        class={if is_bought { "to-buy" } else { "to-build" }}
        style.flex-grow={row.short()}
      ></span>
    </span>
    <span class="sr-only">", needed: "</span>
    <span class="figure needed">{row.needed.with_commas()}</span>
    <span class="sr-only">", from the shelf: "</span>
    <span class="figure taken" class.from-shelf={row.from_shelf > 0}>
      {row.from_shelf.with_commas()}
    </span>
    <span class="sr-only">", "</span>
    <span class="rest"><Remainder item={item} needed={row.needed} short={row.short()}/></span>
  </span>
}
